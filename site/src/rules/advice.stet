// Gathers the fixes for one finding: the smallest of each kind that passes the check.
import ./consent { neighbors_at, stands_at }
import ./fixes {
  Change, Fix, Proposal, Remedy, check, check_alike, is_checked, is_sound, passes_on_both,
  same_smallest, smallest,
}
import ./listing { Listing }
import ./margin { is_only_higher, with_margin }
import ./parts { Id, Window }
import ./places { is_of_new_home }
import ./screen_proposals { Exposure, screen_proposals }
import ./site_plan { Plan, SafetyMargin }
import ./spoiling { spoiled_by }
import ./survey { Finding, Pair, is_same_finding }
import ./window_proposals { is_new_window, obscured_heights, raised_sills, shifts }

part lemmas/advice

// `size` is in centimeters for a sill, a shift or glass, and in square centimeters for a screen.
// `bare` is what would be offered with no safety margin.
pub data Offer { fix: Fix, size: Int, bare: Proposal }

pub fn Offer.remedy(self) -> Remedy { @fix.change.remedy() }

pub fn Offer.is_glass(self) -> Bool { @remedy() == :glass }

// The houses of the neighbors who would have to agree, with none for a patio of no house.
pub fn Offer.neighbors(self, plan: Plan) -> List<Id?> { neighbors_at(plan, @fix.change) }

pub fn Offer.needs_consent(self, plan: Plan) -> Bool {
  claim if @is_glass() { not result }
  claim if @fix.change is :build_screens(_, panels) and not result {
    every id, part in plan.parts {
      is_of_new_home(plan, id) or every panel in panels { not stands_at(plan, panel, part.shape) }
    }
  }

  not @neighbors(plan).is_empty()
}

// A change that would have been offered, if it didn't spoil this escape window.
pub data RuledOut { change: Change, size: Int, window: Id }

pub data Advice {
  offers: List<Offer>,
  ruled_out: List<RuledOut>,

  // The lowest that a screen could be, if that's what ruled them all out.
  height_needed: Int?,
}

// Whether an offer has all of the margin that fits, unless the check refuses it at that height.
spec fn has_whole_margin(listing: Listing, offer: Offer, margin: SafetyMargin) -> Bool {
  if margin > 0
      and with_margin(listing.plan.in_winter(), offer.bare, margin) returns full
      and check(listing, offer.fix.pair, full.change) returns some(_) {
    offer.fix.change == full.change
  }
}

// The offers come in this order: a shift, a sill, the screens from the smallest up, and glass.
pub fn advise(listing: Listing, finding: Finding) -> Advice {
  claim every offer in result.offers {
    offer.fix.pair == finding.pair and is_sound(offer.fix, listing)
  }

  claim every offer in result.offers {
    is_only_higher(offer.bare.change, offer.fix.change, listing.plan.settings.safety_margin)
      and has_whole_margin(listing, offer, listing.plan.settings.safety_margin)
  }

  options = options_for(listing.plan.in_winter(), exposure_of(finding))
  kinds = options.kinds()
  var offers = kinds.filter_map(proposals => offer_for(listing, finding.pair, proposals))
  offers.sort_by(offer => {
    (offer.is_glass(), if offer.remedy() is :screen(_) { offer.size } else { 0 })
  })

  ruled_out = kinds.flat_map(proposals => ruled_out_for(listing, finding.pair, proposals, offers))
  Advice { offers, ruled_out, height_needed: options.height_needed }
}

fn exposure_of(finding: Finding) -> Exposure {
  Exposure { pair: finding.pair, lines: finding.sights.map(sight => sight.line) }
}

// All that's worth trying. It's worked out on the winter plan, so no leaves can come into it.
data Options {
  shifts: List<Proposal>,
  sills: List<Proposal>,
  glass: List<Proposal>,
  screens: List<List<Proposal>>,
  height_needed: Int?,
}

// There's a list for each remedy.
fn Options.kinds(self) -> List<List<Proposal>> { [@shifts, @sills, @glass] + @screens }

fn options_for(plan: Plan, exposure: Exposure) -> Options {
  Pair { first, second } = exposure.pair
  screens = screen_proposals(plan, exposure)
  lowest = lowest_screen(plan, screens.flat_map(all => all.map(it => it.change)))
  Options {
    shifts: shifts(plan, first) + shifts(plan, second),
    sills: raised_sills(plan, first) + raised_sills(plan, second),
    glass: obscured_heights(plan, first) + obscured_heights(plan, second),
    screens,
    height_needed: if lowest is some(height) and height > plan.settings.screen_limit {
      height
    } else {
      none
    },
  }
}

// A higher limit wouldn't allow a screen that's in a way out, so those count only if they all are.
fn lowest_screen(plan: Plan, screens: [Change]) -> Int? {
  allowed = screens.filter(it => spoiled_by(plan, it) is none)
  allowed.map(it => it.screen_height()).min() else screens.map(it => it.screen_height()).min()
}

// The fix is chosen without the margin, so that the margin can't move it or cost it its offer.
fn offer_for(listing: Listing, pair: Pair, proposals: [Proposal]) -> Offer? {
  claim if smallest(listing, pair, proposals) returns found {
    result?.bare == found.map(((fix, size)) => Proposal { change: fix.change, size })
  }

  claim if result is some(offer) {
    proposals.has(offer.bare)
      and offer.fix.pair == pair
      and is_sound(offer.fix, listing)
      and is_only_higher(offer.bare.change, offer.fix.change, listing.plan.settings.safety_margin)
      and has_whole_margin(listing, offer, listing.plan.settings.safety_margin)
  }

  (fix, size) = try smallest(listing, pair, proposals)
  offer = Offer { fix, size, bare: Proposal { change: fix.change, size } }
  heightened(listing, offer, listing.plan.settings.safety_margin)
}

// Adds the margin to an offer that has none, and checks it again at its full height.
fn heightened(listing: Listing, take offer: Offer, margin: SafetyMargin) -> Offer {
  claim (result.bare, result.fix.pair) == (offer.bare, offer.fix.pair)
  claim if margin == 0 { identical(result, offer) }
  claim identical(result, offer)
    or (is_sound(result.fix, listing)
      and is_only_higher(offer.bare.change, result.fix.change, margin))
  claim has_whole_margin(listing, result, margin)

  if margin == 0 { return offer }
  full = with_margin(listing.plan.in_winter(), offer.bare, margin)
  if full.change == offer.fix.change { return offer }

  // The search between the spots goes differently at each height, and very rarely finds a hairline
  // at just one of them.
  fix = check(listing, offer.fix.pair, full.change)
    else return heightened(listing, offer, margin - 1)
  Offer { ..offer, fix, size: full.size }
}

// For each escape window, the smallest change of this kind that only its mark stands in the way of.
// One that's larger than the offer of its kind wouldn't have been offered anyway.
fn ruled_out_for(
  listing: Listing,
  pair: Pair,
  proposals: [Proposal],
  offers: [Offer],
) -> List<RuledOut> {
  var spoiling = Map<Id, List<Proposal>>()
  for proposal in proposals {
    remedy = proposal.change.remedy()
    if offers.any(it => it.remedy() == remedy and it.bare.size < proposal.size) { continue }
    window = spoiled_by(listing.plan, proposal.change) else continue
    spoiling.get_or_insert(window, []).push(proposal)
  }

  spoiling.keys().filter_map(window => {
    (fix, size) = try smallest(listing.unmarked(), pair, spoiling[window])
    RuledOut { change: fix.change, size, window }
  })
}
