// Proves that trees which lose their leaves make no difference to what's listed or offered. Nothing
// here runs, and the steps are in lemmas/.
import ./advice { advise, has_offers_of, is_advised, same_advice }
import ./buildable { flaw_in }
import ./fixes { has_same_pairs }
import ./listing { Listing }
import ./obstacles { is_deciduous }
import ./parts { Id, Part }
import ./sight { stand_alike }
import ./site_plan { Plan }
import ./survey { Finding, Pair, has_findings_of, is_same_finding, is_traced, same_survey, survey }

// Whether two plans are the same once all of their deciduous trees have been taken away.
spec fn differ_only_in_leaves(a: Plan, b: Plan) -> Bool { identical(a.in_winter(), b.in_winter()) }

fn without(take plan: Plan, id: Id) -> Plan {
  plan.remove(id)
  plan
}

// Deleting a deciduous tree is such a difference, so the rules below cover it.
pub proof fn felling_changes_only_leaves(plan: Plan, tree: Id) {
  require is_deciduous(plan, tree), flaw_in(plan) is none

  claim differ_only_in_leaves(plan, without(plan, tree))

  maps_go_by_entries()
  leaves_out_twice(plan.parts.entry_list(), tree)
}

proof fn leaves_out_twice(entries: [MapEntry<Id, Part>], tree: Id) {
  require every entry in entries { entry.key != tree or entry.value.shape.loses_leaves() }

  claim identical(
    entries
      .filter(entry => entry.key != tree)
      .filter(entry => not entry.value.shape.loses_leaves()),
    entries.filter(entry => not entry.value.shape.loses_leaves()),
  )
}

// The same pairs are listed, with the same open lines and the same worst views.
pub proof fn leaves_change_no_finding(a: Plan, b: Plan) {
  require differ_only_in_leaves(a, b), is_traced(a), is_traced(b)

  claim has_findings_of(survey(a), survey(b)) and has_findings_of(survey(b), survey(a))

  rest_stands_alike(a, b)
  same_survey(a, b)
  same_survey(b, a)  // It goes the same way with the two plans swapped.
}

// Each of those findings gets the same offers, and the same height for a screen over the limit.
pub proof fn leaves_change_no_offer(a: Plan, b: Plan, one: Finding, other: Finding) {
  require differ_only_in_leaves(a, b), flaw_in(a) is none, flaw_in(b) is none
  require is_traced(a), is_traced(b), is_same_finding(one, other)
  require is_advised(Listing.of(a), one), is_advised(Listing.of(b), other)

  claim advise(Listing.of(a), one).height_needed == advise(Listing.of(b), other).height_needed
  claim has_offers_of(advise(Listing.of(a), one), advise(Listing.of(b), other))
  claim has_offers_of(advise(Listing.of(b), other), advise(Listing.of(a), one))

  rest_stands_alike(a, b)
  leaves_change_no_finding(a, b)
  lists_same_pairs(survey(a), survey(b))
  same_advice(Listing.of(a), Listing.of(b), one, other)
  same_advice(Listing.of(b), Listing.of(a), other, one)
}

fn pairs_in(findings: [Finding]) -> List<Pair> { findings.map(finding => finding.pair) }

proof fn lists_same_pairs(a: [Finding], b: [Finding]) {
  require has_findings_of(a, b), has_findings_of(b, a)

  claim has_same_pairs(pairs_in(a), pairs_in(b))
}

proof fn rest_stands_alike(a: Plan, b: Plan) {
  require differ_only_in_leaves(a, b)

  claim stand_alike(a, b)
}
