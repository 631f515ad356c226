// One timer, and what a pulse or a tap does to its cycle.

part proofs/timer

// The longest period, delay or run. A few of these have to add up within an Int.
pub const max_tick = 1_000_000_000_000_000_000

// A tick that a player can be at.
pub type Tick = Int where 0 <= it <= max_tick

// A tick to go up to. One below 0 has passed before anything starts, so it acts just as 0 does.
pub type Until = Int where it <= max_tick

// A tap's strength is a percentage of the shift that a pulse would get.
pub const plain_strength = 100
pub const max_strength = 1000

// A row of a timer's table. It covers the phases from `from_phase` up to the next row's, or to the
// end of the cycle. A positive shift advances the cycle by that many ticks, and a negative one
// holds it back.
pub data Response { from_phase: Int, shift: Int }

// A timer's phase grows by one each tick. When it reaches the period, the timer fires and the phase
// goes back to 0. `phase` is where it stands at tick 0.
pub data Timer { period: Int, phase: Int = 0, responses: List<Response> = [] }

// `bad_response` holds the position of the row.
pub type TimerProblem = bad_period | bad_phase | bad_response(Int)

pub TimerProblem is Shown {
  fn text(self) -> Text {
    match self {
      :bad_period => "its period must be from 1 to {max_tick}"
      :bad_phase => "its phase must be at least 0 and less than its period"
      :bad_response(row) => "response {row} must start inside the cycle, after any row before it"
    }
  }
}

internal fn Timer.problem(self) -> TimerProblem? {
  claim (result is none) == @is_valid()

  if not 1 <= @period <= max_tick { return :bad_period }
  if not 0 <= @phase < @period { return :bad_phase }
  for row, response in @responses {
    is_in_order = row == 0 or @responses[row - 1].from_phase < response.from_phase
    if not is_in_order or not 0 <= response.from_phase < @period { return :bad_response(row) }
  }

  none
}

// Returns the phase after one pulse. If that's the whole period, the timer has been triggered.
internal fn Timer.after_pulse(self, phase: Int) -> Int {
  require 0 <= phase < @period
  claim 0 <= result <= @period
  claim if @is_valid() { result == @after_pulse_spec(phase) }

  shift = @shift_at(phase) else return phase
  phase + shift.clamp(-phase, @period - phase)
}

// Returns the phase after one tap.
internal fn Timer.after_tap(self, phase: Int, strength: Int) -> Int {
  require 0 <= phase < @period
  claim 0 <= result <= @period
  claim if @is_valid() { result == @after_tap_spec(phase, strength) }

  shift = @shift_at(phase) else return phase

  // The product may not fit in an Int, and a soft tap can bring a huge shift inside the cycle.
  scaled = i128(shift) * strength / plain_strength
  phase + Int(scaled.clamp(-phase, @period - phase))
}

// Returns the phase after several taps in one tick, in the order of the list.
internal fn Timer.after_taps(self, phase: Int, strengths: [Int]) -> Int {
  require 0 <= phase <= @period
  claim 0 <= result <= @period
  claim if @is_valid() { result == @after_taps_spec(phase, strengths) }

  var reached = phase
  for strength in strengths {
    if reached < @period { reached = @after_tap(reached, strength) }
  }

  reached
}

// Returns the phase that's as far through a cycle of another period, rounded down.
internal fn Timer.after_retune(self, phase: Int, period: Int) -> Int {
  require 0 <= phase < @period, period > 0
  claim result == @after_retune_spec(phase, period)

  phase.mul_div(period, @period, :floor) else never
}

// Returns the shift of the row that covers a phase, or none before the first row.
inline fn Timer.shift_at(self, phase: Int) -> Int? {
  rows_begun = @responses.partition_point(response => response.from_phase <= phase)
  if rows_begun == 0 { return none }
  @responses[rows_begun - 1].shift
}

pub spec fn Timer.is_valid(self) -> Bool {
  0 <= @phase < @period <= max_tick
    and (every response in @responses { 0 <= response.from_phase < @period })
    and every row in 1..@responses.size {
      @responses[row - 1].from_phase < @responses[row].from_phase
    }
}

// A pulse adds the shift of the last row that has begun, and stops at the ends of the cycle.
pub spec fn Timer.after_pulse_spec(self, phase: Int) -> Int {
  opaque

  claim if 0 <= @period { 0 <= result <= @period }

  row = @responses.last_where(response => response.from_phase <= phase)
  min(max(phase + (row?.shift else 0), 0), @period)
}

// A tap does the same with a percentage of that shift, rounded toward zero.
pub spec fn Timer.after_tap_spec(self, phase: Int, strength: Int) -> Int {
  opaque

  claim if 0 <= @period { 0 <= result <= @period }

  row = @responses.last_where(response => response.from_phase <= phase)
  min(max(phase + (row?.shift else 0) * strength / 100, 0), @period)
}

// A retune keeps a timer's place in its cycle, rounded down.
pub spec fn Timer.after_retune_spec(self, phase: Int, period: Int) -> Int {
  opaque

  require @period > 0
  claim if 0 <= phase < @period and period > 0 { 0 <= result < period }
  claim if period == @period { result == phase }

  phase * period / @period
}

// Pulses that arrive together apply one after another, until the timer reaches its period. The code
// has no such function, since `Cycles.receive` takes them one at a time.
pub spec fn Timer.after_pulses_spec(self, phase: Int, count: Int) -> Int {
  decreases count
  claim if 0 <= phase <= @period { 0 <= result <= @period }
  claim if phase == @period { result == @period }

  if count <= 0 { return phase }
  before = @after_pulses_spec(phase, count - 1)
  if before == @period { before } else { @after_pulse_spec(before) }
}

// Taps that share a tick do the same, in the order of the list.
pub spec fn Timer.after_taps_spec(self, phase: Int, strengths: [Int]) -> Int {
  decreases strengths.size
  claim if 0 <= phase <= @period { 0 <= result <= @period }

  strength = strengths.last() else return phase
  before = @after_taps_spec(phase, strengths[..strengths.size - 1])
  if before == @period { before } else { @after_tap_spec(before, strength) }
}

// Some taps of strength 100 move a timer just as that many pulses do.
pub proof fn plain_taps_are_pulses(timer: Timer, phase: Int, strengths: [Int]) {
  require every strength in strengths { strength == 100 }
  decreases strengths.size
  claim timer.after_taps_spec(phase, strengths) == timer.after_pulses_spec(phase, strengths.size)

  if strengths.size > 0 {
    plain_taps_are_pulses(timer, phase, strengths[..strengths.size - 1])
  }
}

// A tap of strength 0 moves nothing. Hitting harder never moves a timer less, or the other way.
pub proof fn harder_taps_go_further(timer: Timer, phase: Int, softer: Int, harder: Int) {
  require 0 <= phase < timer.period, 0 <= softer <= harder

  spec near = timer.after_tap_spec(phase, softer)
  spec far = timer.after_tap_spec(phase, harder)
  claim timer.after_tap_spec(phase, 0) == phase
  claim 0 <= far <= near <= phase or phase <= near <= far <= timer.period
}
