// Why two lists of cues do the same to a timer, whatever their order and whatever comes later.

part of cue

internal proof fn one_more_cue(cues: [Cue], cue: Cue, timer: Int, tick: Int) {
  spec more = cues + [cue]
  spec is_its = cue.is_for(timer, tick)
  claim is_cued(more, timer, tick) == (is_cued(cues, timer, tick) or is_its)
  claim every action: Action {
    has_cue(more, timer, tick, action)
      == (has_cue(cues, timer, tick, action) or (is_its and cue.action == action))
  }

  claim taps(more, timer, tick)
    == taps(cues, timer, tick)
      + if is_its and cue.action.is_tap() { [cue.action.strength()] } else { [] }
  claim if is_its and cue.action is :retune(period, responses) and cue.action.is_valid() {
    retuning(more, timer, tick) == Timer { period, responses }
  } else {
    retuning(more, timer, tick) == retuning(cues, timer, tick)
  }
}

// There's only one way to put the same strengths in order.
internal proof fn sorted_taps_agree(strengths: [Int], sorted: [Int]) {
  require is_permutation(sorted, strengths), never_get_harder(sorted)
  claim hardest_first(strengths) == sorted

  permutation_sorted(hardest_first(strengths), sorted, (a, b) => a > b)
}

internal proof fn later_cues_are_alike(cues: [Cue], more: [Cue], timer: Int, tick: Int) {
  require every cue in more { cue.tick > tick }
  decreases more.size
  claim cue_alike(cues, cues + more, timer, tick)

  if more.last() is some(last) {
    rest = more[..more.size - 1]
    later_cues_are_alike(cues, rest, timer, tick)
  }
}

internal proof fn shuffled_cues_are_alike(a: [Cue], b: [Cue], timer: Int, tick: Int) {
  require is_permutation(a, b), none_clash(a)
  claim cue_alike(a, b, timer, tick)

  prove every action: Action {
    has_cue(a, timer, tick, action) == has_cue(b, timer, tick, action)
  }

  permutation_filter(a, b, cue => cue.is_for(timer, tick) and cue.action.is_tap())
  permutation_map(
    a.filter(cue => cue.is_for(timer, tick) and cue.action.is_tap()),
    b.filter(cue => cue.is_for(timer, tick) and cue.action.is_tap()),
    cue => cue.action.strength(),
  )
  prove is_permutation(taps(a, timer, tick), taps(b, timer, tick))
  sorted_taps_agree(taps(a, timer, tick), hardest_first(taps(b, timer, tick)))
}

internal proof fn spelled_out_taps_are_alike(a: [Cue], b: [Cue], timer: Int, tick: Int) {
  require spells_out_taps(a, b)
  decreases a.size
  claim cue_alike(a, b, timer, tick) and taps(a, timer, tick) == taps(b, timer, tick)

  if a.size > 0 {
    last = a.size - 1
    spelled_out_taps_are_alike(a[..last], b[..last], timer, tick)
    one_more_cue(a[..last], a[last], timer, tick)
    one_more_cue(b[..last], b[last], timer, tick)
  }
}
