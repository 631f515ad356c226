// The cues that a player has accepted and hasn't played yet.

import ./cue {
  Action, Cue, CueProblem, Refusal, are_welcome, clash, has_cue, is_cued, last_cue, none_clash,
  one_more_cue, retuning, taps,
}
import ./network { Network }
import ./timer { Timer, plain_strength }

// Whether a timer's cues for one tick stop it, start it or leave it as it is.
internal type Switch = stop | start | unchanged

// All of one timer's cues for one tick.
internal data Plan {
  // Its new period and table.
  retuned: Timer? = none,
  switch: Switch = :unchanged,
  is_struck: Bool = false,
  // The strengths of its taps, in the order that they were given.
  taps: List<Int> = [],
}

fn Plan.clash(self, action: Action) -> CueProblem? {
  match action {
    :retune(period, responses)
      if @retuned is some(timer) and timer != Timer { period, responses } => :clashing_retunes
    :stop if @switch is :start => :stop_and_start
    :start if @switch is :stop => :stop_and_start
    else => none
  }
}

fn Plan.add(edit self, cue: Cue, given: ProofOnly<List<Cue>>) {
  proved require @stands_for(given, cue.timer, cue.tick) and cue.action.is_valid()
  proved require every other in given { not clash(cue, other) }
  claim @stands_for(given + [cue], cue.timer, cue.tick)

  proof one_more_cue(given, cue, cue.timer, cue.tick)
  match cue.action {
    :tap => @taps.push(plain_strength)
    :tap_with(strength) => @taps.push(strength)
    :strike => @is_struck = true
    :retune(period, responses) => @retuned = Timer { period, responses }
    :stop => @switch = :stop
    :start => @switch = :start
  }
}

internal type Sheet {
  // The key is the tick, and then the timer.
  plans: Map<(Int, Int), Plan> = Map(),
  // The same keys, with the earliest first. A SortedMap would do both jobs, but it may panic.
  queue: Heap<(Int, Int)> = Heap(),
  // The most plans that it has held since it last gave memory back.
  peak: Size = 0,
  // The latest tick of any cue that it has accepted, or 0.
  pub readonly last_tick: Int = 0,
  // All the cues that it has accepted, even those that it has forgotten. Only proofs have this.
  pub readonly given: ProofOnly<List<Cue>> = proof_only([]),
}
  claim is_heap(@queue.items(), is_earlier)
  claim every key: (Int, Int) { @queue.items().count_of(key) == Int(@plans.has(key)) }
  claim @last_tick == last_cue(@given) and none_clash(@given)
  claim every timer: Int {
    every tick: Int {
      if @plans.get((tick, timer)) is some(plan) {
        is_cued(@given, timer, tick) and plan.stands_for(@given, timer, tick)
      }
    }
  }

internal fn Sheet.new() -> Sheet {
  claim result.given == [] and result.next_tick() is none

  Sheet {}
}

internal fn Sheet.next_tick(self) -> Int? {
  claim if result is some(next) {
    any cue in @given { cue.tick == next and @is_waiting(cue.timer, next) }
  }

  claim every timer: Int {
    every tick: Int {
      if @is_waiting(timer, tick) { result is some(next) and next <= tick }
    }
  }

  (try @queue.peek()).0
}

// Counts the plans that are waiting.
internal fn Sheet.size(self) -> Int {
  claim result > 0 or @next_tick() is none

  @plans.size
}

// Keeps all of the cues, or none of them.
internal fn Sheet.add_all(edit self, network: Network, now: Int, cues: [Cue]) fails Refusal {
  proved require @is_at(network, now)
  claim succeeds == are_welcome(network, now, old @given, cues)
  claim if succeeds { @given == old @given + cues and @is_at(network, now) }
  claim if fails { identical(self, old self) }
  claim if fails refusal { refusal.is_fair(network, now, @given, cues) }

  // Trying them on a copy of this sheet would cost more, the more cues were waiting.
  var checked = Sheet()
  for position, cue in cues {
    invariant checked.given == cues[..position] and checked.is_at(network, now)
    invariant are_welcome(network, now, @given, cues[..position])

    mistake = cue.problem(network, now) else @clash(cue) else checked.clash(cue)
    if mistake is some(problem) { fail Refusal { position, cue, problem } }
    checked.add(cue)
  }

  for position, cue in cues {
    invariant @given == old @given + cues[..position] and @is_at(network, now)

    @add(cue)
  }
}

fn Sheet.clash(self, cue: Cue) -> CueProblem? {
  proved require @remembers(cue)
    and cue.action.is_valid()
    and every other in @given { other.action.is_valid() }
  claim (result is none) == every other in @given { not clash(cue, other) }

  (try @plans.get((cue.tick, cue.timer))).clash(cue.action)
}

fn Sheet.add(edit self, cue: Cue) {
  proved require @remembers(cue)
    and cue.action.is_valid()
    and every other in @given { not clash(cue, other) }
  claim @given == old @given + [cue]
  claim every timer: Int {
    every tick: Int {
      @is_waiting(timer, tick) == ((old self).is_waiting(timer, tick) or cue.is_for(timer, tick))
    }
  }

  key = (cue.tick, cue.timer)
  if not @plans.has(key) { @queue.push(key, is_earlier) }
  @plans.get_or_insert(key, Plan {}).add(cue, @given)
  @peak = max(@peak, @plans.size)
  @last_tick = max(@last_tick, cue.tick)
  @given = proof_only(@given + [cue])
  prove every timer: Int {
    every tick: Int {
      if @plans.get((tick, timer)) is some(kept) {
        is_cued(@given, timer, tick) and kept.stands_for(@given, timer, tick)
      }
    }
  } by {
    one_more_cue(old @given, cue, timer, tick)
  }
}

// Removes one of the plans for the next tick, and returns it with its timer.
internal fn Sheet.take_next(edit self) -> (Int, Plan) {
  require @next_tick() is not none
  claim identical(@given, old @given) and @size() < (old self).size()
  claim (old self).next_tick() is some(next)
    and (old self).is_waiting(result.0, next)
    and result.1.stands_for(@given, result.0, next)
  claim every timer: Int {
    every tick: Int {
      @is_waiting(timer, tick)
        == ((old self).is_waiting(timer, tick)
          and not (timer == result.0 and (old self).next_tick() == tick))
    }
  }

  key = @queue.pop(is_earlier) else never
  plan = @plans.swap_remove(key) else never

  // Otherwise a player, and each copy of it, would keep the room for a long list that's been
  // played.
  if @plans.size < @peak / 4 {
    @plans.shrink_to_fit()
    @queue.shrink_to_fit()
    @peak = @plans.size
  }

  (key.1, plan)
}

fn is_earlier(a: (Int, Int), b: (Int, Int)) -> Bool { a.0 < b.0 }

// It has just the cues for the ticks after `now`, so it has forgotten those that have been played.
internal spec fn Sheet.is_at(self, network: Network, now: Int) -> Bool {
  every cue in @given {
    cue.is_valid(network) and @is_waiting(cue.timer, cue.tick) == (cue.tick > now)
  }
}

internal spec fn Sheet.is_waiting(self, timer: Int, tick: Int) -> Bool {
  opaque

  claim if result { is_cued(@given, timer, tick) }

  @plans.get((tick, timer)) is not none
}

// It still has any others that were given for the cue's timer and tick.
spec fn Sheet.remembers(self, cue: Cue) -> Bool {
  @is_waiting(cue.timer, cue.tick) == is_cued(@given, cue.timer, cue.tick)
}

internal spec fn Plan.stands_for(self, cues: [Cue], timer: Int, tick: Int) -> Bool {
  @retuned == retuning(cues, timer, tick)
    and (@switch is :stop) == has_cue(cues, timer, tick, :stop)
    and (@switch is :start) == has_cue(cues, timer, tick, :start)
    and @is_struck == has_cue(cues, timer, tick, :strike)
    and @taps == taps(cues, timer, tick)
}
