// A change passes the check on both of two plans that `stand_alike`, or on neither.
part of fixes

// Whether each tree that loses its leaves could be planted, as it can on any plan that's accepted.
pub spec fn has_sound_trees(plan: Plan) -> Bool {
  every _, part in plan.parts {
    if part.shape.loses_leaves() { is_well_sized(part.shape) }
  }
}

proof fn trees_stay_sound(plan: Plan, change: Change, after: Plan) {
  require has_sound_trees(plan), is_made(plan, change, after)

  claim has_sound_trees(after)
}

proof fn still_has_all(a: Plan, b: Plan, change: Change, new_a: Plan, new_b: Plan) {
  require has_all_in_winter(a, b), is_made(a, change, new_a), is_made(b, change, new_b)

  claim has_all_in_winter(new_a, new_b)
}

proof fn same_buildable(a: Plan, b: Plan) {
  require stand_alike(a, b), has_sound_trees(b), every id, _ in a.parts { is_buildable(a, id, 0) }

  claim every id, _ in b.parts { is_buildable(b, id, 0) }

  same_houses(a, b)
}

// Whether every call that checking this change makes returns.
pub spec fn is_checked(listing: Listing, pair: Pair, change: Change) -> Bool {
  check(listing, pair, change) returns _
    and changed(listing.plan, change) returns _
    and is_traced(changed(listing.plan, change))
}

pub spec fn has_same_pairs(a: [Pair], b: [Pair]) -> Bool {
  every pair: Pair { a.has(pair) == b.has(pair) }
}

// Whether two listings are the same in all that the check looks at.
pub spec fn check_alike(a: Listing, b: Listing) -> Bool {
  stand_alike(a.plan, b.plan)
    and has_sound_trees(a.plan)
    and has_sound_trees(b.plan)
    and has_same_pairs(a.pairs, b.pairs)
}

pub proof fn passes_on_both(a: Listing, b: Listing, pair: Pair, change: Change) {
  require stand_alike(a.plan, b.plan), has_sound_trees(b.plan), has_same_pairs(a.pairs, b.pairs)
  require is_checked(a, pair, change), is_checked(b, pair, change)

  claim if check(a, pair, change) is not none { check(b, pair, change) is not none }

  (new_a, new_b) = (changed(a.plan, change), changed(b.plan, change))
  if check(a, pair, change) is not none {
    prove passes(a, pair, change)
    still_has_all(a.plan, b.plan, change, new_a, new_b)
    still_has_all(b.plan, a.plan, change, new_b, new_a)
    same_houses(a.plan, b.plan)
    if change is :shift(id, along) and a.plan.shape(id) is some(:window(window)) {
      usable_on_both(a.plan, b.plan, window, along)
    }

    prove change.is_allowed(b.plan)
    same_spoiling(a.plan, b.plan, change)
    trees_stay_sound(b.plan, change, new_b)
    same_buildable(new_a, new_b)
    same_survey(new_a, new_b)
    prove passes(b, pair, change)
  }
}

pub proof fn same_smallest(a: Listing, b: Listing, pair: Pair, proposals: [Proposal]) {
  require check_alike(a, b)
  require every it in proposals {
    is_checked(a, pair, it.change) and is_checked(b, pair, it.change)
  }

  require smallest(a, pair, proposals) returns _, smallest(b, pair, proposals) returns _

  claim if smallest(a, pair, proposals) is some((fix, size)) {
    smallest(b, pair, proposals) is some((other, other_size))
      and other.change == fix.change
      and other_size == size
  }

  prove every it in proposals {
    (check(a, pair, it.change) is none) == (check(b, pair, it.change) is none)
  } by {
    passes_on_both(a, b, pair, it.change)
    passes_on_both(b, a, pair, it.change)  // It goes the same way with the two swapped.
  }
}
