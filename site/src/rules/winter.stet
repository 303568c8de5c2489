// Proves that trees which lose their leaves make no difference to what's listed. Nothing
// here runs, and the steps are in lemmas/.
import ./measures { flaw_in }
import ./obstacles { is_deciduous }
import ./parts { Id, Part }
import ./sight { stand_alike }
import ./site_plan { Plan }
import ./survey { has_findings_of, is_traced, same_survey, survey }

// Whether two plans are the same once all of their deciduous trees have been taken away.
spec fn differ_only_in_leaves(a: Plan, b: Plan) -> Bool { identical(a.in_winter(), b.in_winter()) }

fn without(take plan: Plan, id: Id) -> Plan {
  plan.remove(id)
  plan
}

// Deleting a deciduous tree is such a difference, so the rules below cover it.
pub proof fn felling_changes_only_leaves(plan: Plan, tree: Id) {
  require is_deciduous(plan, tree), flaw_in(plan) is none

  claim differ_only_in_leaves(plan, without(plan, tree))

  maps_go_by_entries()
  prove every id, _ in plan.parts { plan.home_of(id) != tree }
  leaves_out_twice(plan.parts.entry_list(), tree)
}

proof fn leaves_out_twice(entries: [MapEntry<Id, Part>], tree: Id) {
  require every entry in entries { entry.key != tree or entry.value.shape.loses_leaves() }

  claim identical(
    entries
      .filter(entry => entry.key != tree)
      .filter(entry => not entry.value.shape.loses_leaves()),
    entries.filter(entry => not entry.value.shape.loses_leaves()),
  )
}

// The same pairs are listed, with the same open lines and the same worst views.
pub proof fn leaves_change_no_finding(a: Plan, b: Plan) {
  require differ_only_in_leaves(a, b), is_traced(a), is_traced(b)

  claim has_findings_of(survey(a), survey(b)) and has_findings_of(survey(b), survey(a))

  rest_stands_alike(a, b)
  same_survey(a, b)
  same_survey(b, a)
}

proof fn rest_stands_alike(a: Plan, b: Plan) {
  require differ_only_in_leaves(a, b)

  claim stand_alike(a, b)
}
