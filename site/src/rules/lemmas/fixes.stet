// For winter.stet: a change passes the check on both of two plans that stand alike in winter, or on
// neither.
part of fixes

// Whether each tree that loses its leaves could be planted, as it can on any plan that's accepted.
pub spec fn has_sound_trees(plan: Plan) -> Bool {
  every _, part in plan.parts {
    if part.shape.loses_leaves() { is_well_sized(part.shape) }
  }
}

proof fn still_has_all(a: Plan, b: Plan, change: Change, new_a: Plan, new_b: Plan) {
  require has_all_in_winter(a, b), is_made(a, change, new_a), is_made(b, change, new_b)

  claim has_all_in_winter(new_a, new_b)
}

proof fn same_buildable(a: Plan, b: Plan) {
  require stand_alike(a, b), has_sound_trees(b), every id, _ in a.parts { is_buildable(a, id, 0) }

  claim every id, _ in b.parts { is_buildable(b, id, 0) }

  same_houses(a, b)
}

// Whether every call that checking this change makes returns.
pub spec fn is_checked(plan: Plan, listed: [Pair], pair: Pair, change: Change) -> Bool {
  check(plan, listed, pair, change) returns _
    and changed(plan, change) returns _
    and is_traced(changed(plan, change))
}

pub spec fn has_same_pairs(a: [Pair], b: [Pair]) -> Bool {
  every pair: Pair { a.has(pair) == b.has(pair) }
}

pub proof fn passes_on_both(
  a: Plan,
  b: Plan,
  in_a: [Pair],
  in_b: [Pair],
  pair: Pair,
  change: Change,
) {
  require stand_alike(a, b), has_sound_trees(b), has_same_pairs(in_a, in_b)
  require is_checked(a, in_a, pair, change), is_checked(b, in_b, pair, change)

  claim if check(a, in_a, pair, change) is not none { check(b, in_b, pair, change) is not none }

  (new_a, new_b) = (changed(a, change), changed(b, change))
  if check(a, in_a, pair, change) is not none {
    prove passes(a, in_a, pair, change)
    still_has_all(a, b, change, new_a, new_b)
    still_has_all(b, a, change, new_b, new_a)
    same_houses(a, b)
    if change is :shift(id, along) and a.shape(id) is some(:window(window)) {
      usable_on_both(a, b, window, along)
    }

    prove change.is_allowed(b)
    same_spoiling(a, b, change)
    same_buildable(new_a, new_b)
    same_survey(new_a, new_b)
    prove passes(b, in_b, pair, change)
  }
}

pub proof fn same_smallest(
  a: Plan,
  b: Plan,
  in_a: [Pair],
  in_b: [Pair],
  pair: Pair,
  proposals: [Proposal],
) {
  require stand_alike(a, b), has_sound_trees(a), has_sound_trees(b), has_same_pairs(in_a, in_b)
  require every it in proposals {
    is_checked(a, in_a, pair, it.change) and is_checked(b, in_b, pair, it.change)
  }

  require smallest(a, in_a, pair, proposals) returns _, smallest(b, in_b, pair, proposals) returns _

  claim if smallest(a, in_a, pair, proposals) is some((fix, size)) {
    smallest(b, in_b, pair, proposals) is some((other, other_size))
      and other.change == fix.change
      and other_size == size
  }

  prove every it in proposals {
    (check(a, in_a, pair, it.change) is none) == (check(b, in_b, pair, it.change) is none)
  } by {
    passes_on_both(a, b, in_a, in_b, pair, it.change)
    passes_on_both(b, a, in_b, in_a, pair, it.change)
  }
}
