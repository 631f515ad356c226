test "an agenda agrees with a plain list" (first: u8, rest: List<u8>, changes: List<(u8, u8)>) {
  var ticks = ([first] + rest).map(tick => Int(tick)), agenda = Agenda(ticks)
  expect agenda.earliest_tick() == ticks.min()
  for (pick, tick) in changes {
    timer = Int(pick) % ticks.size
    ticks[timer] = tick
    agenda.reschedule(timer, tick)
    expect List.filled_by(ticks.size, index => agenda.tick_of(index)) == ticks
    expect agenda.earliest_tick() == ticks.min()
    expect ticks[agenda.earliest_timer()] == ticks.min()
  }
}
