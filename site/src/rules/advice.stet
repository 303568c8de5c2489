// Gathers the fixes for one finding: the smallest of each kind that passes the check.
import ./fixes { Fix, Proposal, is_sound, smallest }
import ./screen_proposals { Siting, screen_proposals }
import ./site_plan { Plan }
import ./survey { Finding, Pair }
import ./window_proposals { raised_sills, shifts }

pub type Remedy = sill | shift | screen(Siting)

// `size` is in centimeters for a sill or a shift, and in square centimeters for a screen.
pub data Offer { remedy: Remedy, fix: Fix, size: Int }

pub data Advice {
  offers: List<Offer>,

  // The lowest that a screen could be, if that's what ruled them all out.
  height_needed: Int?,
}

// The offers come in this order: a shift, a sill, and then the screens from the smallest up.
pub fn advise(plan: Plan, listed: [Pair], finding: Finding) -> Advice {
  claim every offer in result.offers {
    offer.fix.pair == finding.pair and is_sound(offer.fix, plan, listed)
  }

  pair = finding.pair
  screens = screen_proposals(plan, finding)
  var kinds: List<(Remedy, List<Proposal>)> = [
    (:shift, shifts(plan, pair.first) + shifts(plan, pair.second)),
    (:sill, raised_sills(plan, pair.first) + raised_sills(plan, pair.second)),
  ]
  for siting, proposals in screens { kinds.push((:screen(siting), proposals)) }

  var offers = List<Offer>()
  for (remedy, proposals) in kinds {
    if smallest(plan, listed, pair, proposals) is some((fix, size)) {
      offers.push(Offer { remedy, fix, size })
    }
  }

  offers.sort_by(offer => if offer.remedy is :screen(_) { offer.size } else { 0 })
  lowest = screens.values().flat_map(all => all.map(it => it.change.screen_height())).min()
  Advice {
    offers,
    height_needed: if lowest is some(height) and height > plan.settings.screen_limit {
      height
    } else {
      none
    },
  }
}

// Whether it would be built on property that isn't one of the new homes'.
pub fn Remedy.needs_consent(self, plan: Plan) -> Bool {
  :screen(siting) = self else return false
  id = siting.place() else return false
  not (plan.home_of(id) is some(home) and plan.house(home)?.is_new == true)
}
