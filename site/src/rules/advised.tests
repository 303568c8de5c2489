// How a test gets a view's advice, and picks an offer out of it.
import ./advice { Advice, Offer, advise }
import ./fixes { Change, Remedy }
import ./listing { listing_and_findings }
import ./site_plan { Plan }
import ./sites { bedroom, patio }
import ./survey { Finding, Pair, survey }

// On the small sites, it's the view from the bedroom into the patio or the kitchen.
pub const bedroom_view = Pair { first: bedroom, second: patio }

pub fn advice_for(plan: Plan, pair: Pair = bedroom_view) -> Advice {
  (listing, findings) = listing_and_findings(plan)
  finding = findings.first_where(it => it.pair == pair) else panic("that view isn't listed")
  advise(listing, finding)
}

pub fn only_finding(plan: Plan) -> Finding {
  [finding] = survey(plan) else panic("there should be one finding")
  finding
}

pub fn only_advice(plan: Plan) -> Advice { advice_for(plan, only_finding(plan).pair) }

// Each listed view with its advice, the closest first.
pub fn all_advice(plan: Plan) -> List<(Finding, Advice)> {
  (listing, findings) = listing_and_findings(plan)
  findings.map(finding => (finding, advise(listing, finding)))
}

pub fn all_offers(plan: Plan) -> List<Offer> {
  all_advice(plan).flat_map(((_, advice)) => advice.offers)
}

pub fn offer_in(advice: Advice, remedy: Remedy) -> Offer? {
  advice.offers.first_where(offer => offer.remedy() == remedy)
}

pub fn change_in(advice: Advice, remedy: Remedy) -> Change? { offer_in(advice, remedy)?.fix.change }
