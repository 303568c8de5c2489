// A plan together with the pairs that are listed for it, which is what a fix is checked against.
import ./site_plan { Plan }
import ./survey { Finding, Pair, survey }

// Only this file can make one, so the pairs are always the plan's own. It leaves out the findings'
// lines, since the report sends it to a worker once for each view.
pub type Listing { pub readonly plan: Plan, pub readonly pairs: List<Pair> }

// It takes just one survey to get both.
pub fn listing_and_findings(plan: Plan) -> (Listing, List<Finding>) {
  findings = survey(plan)
  (Listing { plan, pairs: findings.map(finding => finding.pair) }, findings)
}

pub fn Listing.of(plan: Plan) -> Listing {
  claim identical(result.plan, plan) and result.pairs == survey(plan).map(finding => finding.pair)

  listing_and_findings(plan).0
}

// Marking an escape window changes no view, so the pairs stay.
pub fn Listing.unmarked(self) -> Listing { Listing { plan: @plan.unmarked(), pairs: @pairs } }
