// For winter.stet: two plans that differ only in deciduous trees get the same offers.
part of advice

// Whether giving advice returns, and so would checking each proposal that it could try.
pub spec fn is_advised(plan: Plan, listed: [Pair], finding: Finding) -> Bool {
  advise(plan, listed, finding) returns _
    and every kind in options_for(plan.in_winter(), exposure_of(finding)).kinds() {
      every it in kind {
        is_checked(plan, listed, finding.pair, it.change)
          and is_checked_higher(plan, listed, finding.pair, it)
      }
    }
}

spec fn is_checked_higher(plan: Plan, listed: [Pair], pair: Pair, bare: Proposal) -> Bool {
  every margin in 1..=plan.settings.safety_margin {
    with_margin(plan.in_winter(), bare, margin) returns _
      and is_checked(plan, listed, pair, with_margin(plan.in_winter(), bare, margin).change)
  }
}

spec fn is_same_offer(a: Offer, b: Offer) -> Bool {
  a.fix.change == b.fix.change and a.size == b.size
}

// Whether each of the other's offers is made here too.
pub spec fn has_offers_of(advice: Advice, other: Advice) -> Bool {
  every wanted in other.offers {
    any offer in advice.offers { is_same_offer(offer, wanted) }
  }
}

proof fn same_exposure(one: Finding, other: Finding) {
  require is_same_finding(one, other)

  claim identical(exposure_of(one), exposure_of(other))
}

pub proof fn same_advice(
  a: Plan,
  b: Plan,
  in_a: [Pair],
  in_b: [Pair],
  one: Finding,
  other: Finding,
) {
  require identical(a.in_winter(), b.in_winter()), stand_alike(a, b)
  require has_sound_trees(a), has_sound_trees(b), has_same_pairs(in_a, in_b)
  require is_same_finding(one, other), is_advised(a, in_a, one), is_advised(b, in_b, other)

  claim advise(a, in_a, one).height_needed == advise(b, in_b, other).height_needed
  claim has_offers_of(advise(b, in_b, other), advise(a, in_a, one))

  same_exposure(one, other)
  prove every kind in options_for(a.in_winter(), exposure_of(one)).kinds() {
    if offer_for(a, in_a, one.pair, kind) is some(offer) {
      offer_for(b, in_b, one.pair, kind) is some(same) and is_same_offer(same, offer)
    }
  } by {
    same_offer(a, b, in_a, in_b, one.pair, kind)
  }

  prove every kind in options_for(a.in_winter(), exposure_of(one)).kinds() {
    if offer_for(b, in_b, one.pair, kind) is some(made) {
      any offer in advise(b, in_b, other).offers { is_same_offer(offer, made) }
    }
  }
}

proof fn same_offer(a: Plan, b: Plan, in_a: [Pair], in_b: [Pair], pair: Pair, kind: [Proposal]) {
  require identical(a.in_winter(), b.in_winter()), stand_alike(a, b)
  require has_sound_trees(a), has_sound_trees(b), has_same_pairs(in_a, in_b)
  require offer_for(a, in_a, pair, kind) returns _, offer_for(b, in_b, pair, kind) returns _
  require every it in kind {
    is_checked(a, in_a, pair, it.change)
      and is_checked_higher(a, in_a, pair, it)
      and is_checked(b, in_b, pair, it.change)
      and is_checked_higher(b, in_b, pair, it)
  }

  claim if offer_for(a, in_a, pair, kind) is some(offer) {
    offer_for(b, in_b, pair, kind) is some(same) and is_same_offer(same, offer)
  }

  same_smallest(a, b, in_a, in_b, pair, kind)
  if smallest(a, in_a, pair, kind) is some((in_one, size))
      and smallest(b, in_b, pair, kind) is some((in_other, _)) {
    one = Offer { fix: in_one, size, bare: Proposal { change: in_one.change, size } }
    same_heightened(a, b, in_a, in_b, one, Offer { ..one, fix: in_other }, a.settings.safety_margin)
  }
}

proof fn same_heightened(
  a: Plan,
  b: Plan,
  in_a: [Pair],
  in_b: [Pair],
  one: Offer,
  other: Offer,
  margin: SafetyMargin,
) {
  require identical(a.in_winter(), b.in_winter()), stand_alike(a, b)
  require has_sound_trees(a), has_sound_trees(b), has_same_pairs(in_a, in_b)
  require is_same_offer(one, other), identical(one.bare, other.bare), one.fix.pair == other.fix.pair
  require margin <= a.settings.safety_margin
  require is_checked_higher(a, in_a, one.fix.pair, one.bare),
    is_checked_higher(b, in_b, one.fix.pair, one.bare)
  require heightened(a, in_a, one, margin) returns _, heightened(b, in_b, other, margin) returns _
  decreases margin

  claim is_same_offer(heightened(a, in_a, one, margin), heightened(b, in_b, other, margin))

  if margin > 0 {
    change = with_margin(a.in_winter(), one.bare, margin).change
    passes_on_both(a, b, in_a, in_b, one.fix.pair, change)
    passes_on_both(b, a, in_b, in_a, one.fix.pair, change)
    if change != one.fix.change and check(a, in_a, one.fix.pair, change) is none {
      same_heightened(a, b, in_a, in_b, one, other, margin - 1)
    }
  }
}

// For last_resort.stet: obscuring a new window to its top is tried, and glass is offered if it
// passes.
pub proof fn tries_the_top(plan: Plan, listed: [Pair], finding: Finding, id: Id, window: Window) {
  require is_advised(plan, listed, finding), finding.pair.has(id)
  require is_new_window(plan, id), plan.shape(id) == :window(window)

  claim is_checked(plan, listed, finding.pair, :obscure(id, window.head))
  claim if check(plan, listed, finding.pair, :obscure(id, window.head)) is not none {
    any offer in advise(plan, listed, finding).offers { offer.is_glass() }
  }

  winter = plan.in_winter()
  prove any it in obscured_heights(winter, id) { it.change == :obscure(id, window.head) }
  options = options_for(winter, exposure_of(finding))
  prove any kind in options.kinds() { identical(kind, options.glass) }
  prove any it in options.glass { it.change == :obscure(id, window.head) }
  prove every it in options.glass { it.change is :obscure(..) }
}
