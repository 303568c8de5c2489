// Proves that the safety margin makes no difference to what's listed. Nothing here runs, and the
// steps are in lemmas/.
import ./site_plan { Plan, Settings }
import ./survey { has_findings_of, is_traced, same_survey, survey }

// The same pairs are listed, with the same open lines and the same worst views.
pub proof fn margin_changes_no_finding(a: Plan, b: Plan) {
  require identical(b, Plan {
    ..a,
    settings: Settings { ..a.settings, safety_margin: b.settings.safety_margin },
  })

  require is_traced(a), is_traced(b)

  claim has_findings_of(survey(a), survey(b)) and has_findings_of(survey(b), survey(a))

  same_survey(a, b)
  same_survey(b, a)  // It goes the same way with the two plans swapped.
}
