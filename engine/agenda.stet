// The tick at which each timer is due to fire. Every pulse may move one, so they're kept in a
// tournament tree, which takes a change in place, where a heap would pile up stale entries.

// The second half of `nodes` has the timers' ticks. Each node before that, apart from the unused
// first, has the earlier of its two children's.
internal type Agenda { nodes: List<Int> }
  claim @nodes.size >= 2 and @nodes.size % 2 == 0
  claim every node in 1..@nodes.size / 2 { holds_earlier_child(@nodes, node) }

internal fn Agenda.new(ticks: [Int]) -> Agenda {
  require ticks.size > 0
  claim result.ticks() == ticks

  var nodes = List.filled(ticks.size, 0)
  nodes.extend(ticks)
  for node in reverse 1..ticks.size { nodes[node] = min(nodes[2 * node], nodes[2 * node + 1]) }

  Agenda { nodes }
}

internal fn Agenda.tick_of(self, timer: Int) -> Int {
  require 0 <= timer < @nodes.size / 2
  claim result == @ticks()[timer]

  @nodes[@nodes.size / 2 + timer]
}

internal fn Agenda.earliest_tick(self) -> Int {
  claim every tick in @ticks() { result <= tick }
  claim @ticks().has(result) by { prove @ticks()[@earliest_timer()] == result }

  prove every node in 1..@nodes.size { @nodes[1] <= @nodes[node] }

  @nodes[1]
}

// Returns one of the timers that are due at the earliest tick.
internal fn Agenda.earliest_timer(self) -> Int {
  claim 0 <= result < @ticks().size and @ticks()[result] == @nodes[1]
  claim terminates
  claim never panics

  var node = 1
  while node < @nodes.size / 2 {
    decreases @nodes.size - node

    node = if @nodes[2 * node] == @nodes[node] { 2 * node } else { 2 * node + 1 }
  }

  node - @nodes.size / 2
}

internal fn Agenda.reschedule(edit self, timer: Int, tick: Int) {
  require 0 <= timer < @nodes.size / 2
  claim @ticks() == (old self).ticks().with_item_at(timer, tick)

  leaf = @nodes.size / 2 + timer
  @nodes[leaf] = tick
  var node = leaf / 2
  while node >= 1 {
    invariant every other in 1..@nodes.size / 2 {
      other == node or holds_earlier_child(@nodes, other)
    }

    decreases node

    earlier = min(@nodes[2 * node], @nodes[2 * node + 1])
    if @nodes[node] == earlier { break }
    @nodes[node] = earlier
    node /= 2
  }
}

// Each timer's tick.
internal spec fn Agenda.ticks(self) -> [Int] { @nodes[@nodes.size / 2..] }

spec fn holds_earlier_child(nodes: [Int], node: Int) -> Bool {
  0 <= node < nodes.size / 2 and nodes[node] == min(nodes[2 * node], nodes[2 * node + 1])
}
