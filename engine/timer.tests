import /tests/helpers { with_rows }

test "a row lasts until the next, and phases before the first are deaf" {
  timer = with_rows(10, [(2, -1), (5, 0), (7, 2)])
  expect List.filled_by(10, phase => timer.after_pulse(phase)) == [0, 1, 1, 2, 3, 5, 6, 9, 10, 10]
}

test "the largest shifts stop at the ends of the cycle" {
  phase = each(0..10)
  expect with_rows(10, [(0, Int.max_value())]).after_pulse(phase) == 10
  expect with_rows(10, [(0, Int.min_value())]).after_pulse(phase) == 0
}

test "a tap's shift is scaled by its strength, and rounded toward zero" {
  strengths = [0, 33, 34, 50, 100, 133, 134, 1000]
  expect strengths.map(strength => with_rows(10, [(0, 3)]).after_tap(5, strength))
    == [5, 5, 6, 6, 8, 8, 9, 10]
  expect strengths.map(strength => with_rows(10, [(0, -3)]).after_tap(5, strength))
    == [5, 5, 4, 4, 2, 2, 1, 0]
  expect with_rows(10, [(6, 3)]).after_tap(5, max_strength) == 5
}

test "a tap is exact for the largest shifts" {
  forward = Timer {
    period: max_tick,
    responses: [Response { from_phase: 0, shift: Int.max_value() }],
  }

  expect forward.after_tap(1, 0) == 1
  expect forward.after_tap(1, 10) == 1 + 922_337_203_685_477_580
  expect forward.after_tap(1, each(11, max_strength)) == max_tick

  back = Timer { period: max_tick, responses: [Response { from_phase: 0, shift: Int.min_value() }] }
  expect back.after_tap(max_tick - 1, 7) == max_tick - 1 - 645_636_042_579_834_306
  expect back.after_tap(max_tick - 1, each(11, max_strength)) == 0
}

test "a period or a phase that's out of range is a problem" {
  expect Timer { period: each(-1, 0, max_tick + 1) }.problem() == :bad_period
  expect Timer { period: 4, phase: each(-1, 4) }.problem() == :bad_phase
  expect Timer { period: each(1, max_tick) }.problem() is none
}

test "rows have to rise, and stay inside the cycle" {
  expect with_rows(10, [(0, 1), (9, 1)]).problem() is none
  expect with_rows(10, [(-1, 1)]).problem() == :bad_response(0)
  expect with_rows(10, [(3, 1), (each(2, 3, 10), 1)]).problem() == :bad_response(1)
}
