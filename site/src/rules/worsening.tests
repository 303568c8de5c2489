import ./parts { Footprint, Patio, Peg }
import ./site_plan { Plan }
import ./sites { square_patio, two_houses }
import ./survey { survey }

fn figures_between(before: Plan, after: Plan) -> List<(Figures, Figures)> {
  worse_views(survey(before), survey(after)).map(view => (view.before, view.after))
}

// The bedroom is on the ground floor, and level with people on the patio, who are `length` away.
fn patio_at(length: Int) -> Plan {
  sites.replacing(two_houses(floor: 0), sites.patio, square_patio(length - 35, 0, 100))
}

test "a view is worse if it's 50 cm closer, and not if it's 49 cm closer or further off" {
  expect figures_between(patio_at(600), patio_at(550))
    == [(Figures { length: 600, percent: 100 }, Figures { length: 550, percent: 100 })]
  expect figures_between(patio_at(600), patio_at(each(551, 600, 700))).is_empty()
}

// Only the privacy distance hides the far end of this patio.
fn long_patio(reach: Int) -> Plan {
  footprint = Footprint { center: Peg { x: 490, y: 0 }, width: 500, depth: 100 }
  var plan = sites.replacing(two_houses(floor: 0), sites.patio, :patio(Patio { footprint }))
  plan.settings.reach = reach
  plan
}

test "a view is worse if 10 points more are seen, though it's no closer" {
  // The patio has ten rows, 50 cm apart, and the nearest is 3.25 m from the eye.
  expect figures_between(long_patio(530), long_patio(580))
    == [(Figures { length: 325, percent: 50 }, Figures { length: 325, percent: 60 })]
  expect figures_between(long_patio(580), long_patio(530)).is_empty()
}
