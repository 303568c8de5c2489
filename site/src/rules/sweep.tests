import ./advised { advice_for, all_offers }
import ./buildable { flaw_in }
import ./crowds { crowded_view }
import ./fixes { Change }
import ./lots { drawn_lot }
import ./sites { bedroom, escape_sill_at, face_to_face, north_patio, plus, swept }

test "what Fix them all counts as closed is closed at the end, between the spots too" {
  plan = drawn_lot(each(0..150))
  sweep = swept(plan)
  left = survey(sweep.current)
  closed = survey(plan).filter(finding => not left.any(it => it.pair == finding.pair))
  expect sweep.chosen.sum(offer => 1 + offer.fix.also_closes) == closed.size
  expect closed.all(finding => crowded_view(sweep.current, finding.pair) is none)
  expect flaw_in(sweep.current) is none

  // It gave up only on views that have no fix.
  expect all_offers(sweep.current).is_empty()
}

test "glass closes a view between two new windows that no one sill closes both ways" {
  var plan = drawn_lot(17)
  plan.settings.eye_height = 190
  sweep = swept(plan)
  expect sweep.chosen[0].fix.change == :obscure(5, 185)
  expect sweep.chosen.map(it => it.remedy()) == [:glass, :screen(:on_fence)]
  expect survey(sweep.current).is_empty()
}

// The shift that hides North brings the bedroom closer to the neighbor's study.
fn patio_and_study() -> Plan {
  plan = plus(north_patio(), :house(sites.house(1100, y: 600, is_new: false)), "No. 9")
  plus(plan, sites.window(4, :west, 280, along: 240), "Study")
}

const north_view = Pair { first: bedroom, second: 3 }

test "a sill is chosen over a shift that would make another view worse" {
  plan = escape_sill_at(patio_and_study(), 150)
  shift = advice_for(plan, north_view).offers[0]
  expect (shift.remedy(), shift.size) == (:shift, 200)
  expect shift.fix.worsens.map(it => (it.before.length, it.after.length)) == [(1086, 978)]
  expect swept(plan).chosen[0].fix.change == :raise_sill(bedroom, 150)

  // With nobody to harm, the shift comes first.
  expect swept(north_patio()).chosen[0].remedy() == :shift
}

test "glass is chosen over such a shift, and over a screen that needs someone's agreement" {
  // There's too little glass for a higher sill.
  (limit, others) = each((300, 1), (50, 0))
  var plan = sites.limited(patio_and_study(), limit)
  if edit plan.parts[bedroom].shape is :window(window) { window.head = 170 }
  offers = advice_for(plan, north_view).offers
  expect offers.size == 2 + others and offers.count(it => it.needs_consent(plan)) == others

  expect offers[0].remedy() == :shift and offers[0].fix.worsens.size == 1
  expect swept(plan).chosen[0].fix.change == :obscure(bedroom, 150)
}

test "glass takes the place of a sill over the escape sill height, and loses a tie with any other" {
  for (height, change) in [(134, Change.obscure(bedroom, 135)), (135, :raise_sill(bedroom, 135))] {
    expect swept(escape_sill_at(face_to_face(280), height)).chosen.map(it => it.fix.change)
      == [change]
  }

  expect swept(face_to_face()).chosen.map(it => it.remedy()) == [:screen(:outside_window(bedroom))]
}

test "on drawn lots, Fix them all raises no sill above the escape sill height" {
  set_time_limit(120s)
  seed = each(0..100)
  plan = escape_sill_at(drawn_lot(seed), 110 + seed % 5 * 10)
  for id, part in swept(plan).current.parts {
    :window(window) = part.shape else continue
    expect window.sill <= max(sites.window_of(plan, id).sill, plan.settings.escape_sill)
  }
}
