// Two plans that differ only in deciduous trees get the same offers, and glass is always tried at a
// new window's top.
part of advice

spec fn kinds_for(listing: Listing, finding: Finding) -> List<List<Proposal>> {
  options_for(listing.plan.in_winter(), exposure_of(finding)).kinds()
}

// Whether giving advice returns, and so would checking each proposal that it could try.
pub spec fn is_advised(listing: Listing, finding: Finding) -> Bool {
  advise(listing, finding) returns _ and every kind in kinds_for(listing, finding) {
    every it in kind {
      is_checked(listing, finding.pair, it.change) and is_checked_higher(listing, finding.pair, it)
    }
  }
}

spec fn is_checked_higher(listing: Listing, pair: Pair, bare: Proposal) -> Bool {
  every margin in 1..=listing.plan.settings.safety_margin {
    with_margin(listing.plan.in_winter(), bare, margin) returns _
      and is_checked(listing, pair, with_margin(listing.plan.in_winter(), bare, margin).change)
  }
}

spec fn is_same_offer(a: Offer, b: Offer) -> Bool {
  a.fix.change == b.fix.change and a.size == b.size
}

// Whether each of the other's offers is made here too.
pub spec fn has_offers_of(advice: Advice, other: Advice) -> Bool {
  every wanted in other.offers {
    any offer in advice.offers { is_same_offer(offer, wanted) }
  }
}

proof fn same_exposure(one: Finding, other: Finding) {
  require is_same_finding(one, other)

  claim identical(exposure_of(one), exposure_of(other))
}

proof fn offers_are_by_kind(listing: Listing, finding: Finding) {
  require advise(listing, finding) returns _

  claim every offer in advise(listing, finding).offers {
    any kind in kinds_for(listing, finding) {
      identical(offer_for(listing, finding.pair, kind), some(offer))
    }
  }

  claim every kind in kinds_for(listing, finding) {
    offer_for(listing, finding.pair, kind) returns _
      and if offer_for(listing, finding.pair, kind) is some(made) {
        any offer in advise(listing, finding).offers { identical(offer, made) }
      }
  }
}

pub proof fn same_advice(a: Listing, b: Listing, one: Finding, other: Finding) {
  require identical(a.plan.in_winter(), b.plan.in_winter()), check_alike(a, b)
  require is_same_finding(one, other), is_advised(a, one), is_advised(b, other)

  claim advise(a, one).height_needed == advise(b, other).height_needed
  claim has_offers_of(advise(b, other), advise(a, one))

  same_exposure(one, other)
  prove identical(kinds_for(a, one), kinds_for(b, other))
  offers_are_by_kind(a, one)
  offers_are_by_kind(b, other)
  prove every kind in kinds_for(a, one) {
    if offer_for(a, one.pair, kind) is some(offer) {
      offer_for(b, one.pair, kind) is some(same) and is_same_offer(same, offer)
    }
  } by {
    same_offer(a, b, one.pair, kind)
  }
}

proof fn same_offer(a: Listing, b: Listing, pair: Pair, kind: [Proposal]) {
  require identical(a.plan.in_winter(), b.plan.in_winter()), check_alike(a, b)
  require offer_for(a, pair, kind) returns _, offer_for(b, pair, kind) returns _
  require every it in kind {
    is_checked(a, pair, it.change)
      and is_checked_higher(a, pair, it)
      and is_checked(b, pair, it.change)
      and is_checked_higher(b, pair, it)
  }

  claim if offer_for(a, pair, kind) is some(offer) {
    offer_for(b, pair, kind) is some(same) and is_same_offer(same, offer)
  }

  same_smallest(a, b, pair, kind)
  if smallest(a, pair, kind) is some((in_one, size))
      and smallest(b, pair, kind) is some((in_other, _)) {
    one = Offer { fix: in_one, size, bare: Proposal { change: in_one.change, size } }
    same_heightened(a, b, one, Offer { ..one, fix: in_other }, a.plan.settings.safety_margin)
  }
}

proof fn same_heightened(a: Listing, b: Listing, one: Offer, other: Offer, margin: SafetyMargin) {
  require identical(a.plan.in_winter(), b.plan.in_winter()), check_alike(a, b)
  require is_same_offer(one, other), identical(one.bare, other.bare), one.fix.pair == other.fix.pair
  require margin <= a.plan.settings.safety_margin
  require is_checked_higher(a, one.fix.pair, one.bare), is_checked_higher(b, one.fix.pair, one.bare)
  require heightened(a, one, margin) returns _, heightened(b, other, margin) returns _
  decreases margin

  claim is_same_offer(heightened(a, one, margin), heightened(b, other, margin))

  if margin > 0 {
    change = with_margin(a.plan.in_winter(), one.bare, margin).change
    passes_on_both(b, a, one.fix.pair, change)
    passes_on_both(a, b, one.fix.pair, change)  // It goes the same way with the two swapped.
    if change != one.fix.change and check(a, one.fix.pair, change) is none {
      same_heightened(a, b, one, other, margin - 1)
    }
  }
}

// Obscuring a new window to its top is tried, and glass is offered if it passes.
pub proof fn tries_the_top(listing: Listing, finding: Finding, id: Id, window: Window) {
  require is_advised(listing, finding), finding.pair.has(id)
  require is_new_window(listing.plan, id), listing.plan.shape(id) == :window(window)

  claim is_checked(listing, finding.pair, :obscure(id, window.head))
  claim if check(listing, finding.pair, :obscure(id, window.head)) is not none {
    any offer in advise(listing, finding).offers { offer.is_glass() }
  }

  offers_are_by_kind(listing, finding)
  winter = listing.plan.in_winter()
  prove any it in obscured_heights(winter, id) { it.change == :obscure(id, window.head) }
  options = options_for(winter, exposure_of(finding))
  prove any kind in options.kinds() { identical(kind, options.glass) }
  prove any it in options.glass { it.change == :obscure(id, window.head) }
  prove every it in options.glass { it.change is :obscure(..) }
  if check(listing, finding.pair, :obscure(id, window.head)) is not none {
    prove offer_for(listing, finding.pair, options.glass) returns _
    prove smallest(listing, finding.pair, options.glass) returns _
    prove offer_for(listing, finding.pair, options.glass) is some(offer) and offer.is_glass()
  }
}
