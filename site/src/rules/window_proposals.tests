// The offer of obscured glass.
import ./advised { all_advice, only_advice }
import ./crowds { crowded_view }
import ./fixes { Change, check }
import ./listing { Listing }
import ./lots { drawn_lot, glazed_lot }
import ./sites { altering, bedroom, both_new, face_to_face, kitchen, limited, obscured, window_of }
import ./survey { survey }

fn changes_on(plan: Plan) -> List<Change> { only_advice(plan).offers.map(it => it.fix.change) }

test "glass comes last, at the height that a sill would need" {
  expect changes_on(face_to_face(280)) == [:raise_sill(bedroom, 135), :obscure(bedroom, 135)]
  expect only_advice(limited(face_to_face(280), 600)).offers.map(it => it.remedy() is :screen(_))
    == [false, true, true, false]
}

test "glass closes a view upward that nothing else can, whatever the limit for screens" {
  plan = limited(face_to_face(0, 280), each(180, 240))
  expect changes_on(plan) == [:obscure(bedroom, 200)]
  expect changes_on(altering(plan, bedroom, it => it.head = 198)) == [:obscure(bedroom, 198)]
}

test "of two new windows, the one with less to add is obscured" {
  plan = both_new(face_to_face())
  expect changes_on(obscured(plan, kitchen, 120)).last() == :obscure(kitchen, 165)
  expect changes_on(obscured(plan, bedroom, 120)).last() == :obscure(bedroom, 165)

  // Neither a sill nor what's obscured is added again.
  higher_sill = altering(obscured(plan, bedroom, 100), kitchen, it => it.sill = 110)
  expect changes_on(higher_sill).last() == :obscure(kitchen, 165)
}

test "a neighbor's glass is never obscured" {
  plan = obscured(face_to_face(), kitchen, 160)
  pair = survey(plan)[0].pair
  expect survey(obscured(plan, kitchen, 210)).is_empty()
  expect check(Listing.of(plan), pair, :obscure(kitchen, 210)) is none
  expect changes_on(plan).last() == :obscure(bedroom, 165)
}

test "on drawn lots, each view with a new window is offered the lowest glass that closes it" {
  set_time_limit(120s)
  seed = each(0..100)
  for plan in [drawn_lot(seed), glazed_lot(seed)] {
    for (finding, advice) in all_advice(plan) {
      (pair, last) = (finding.pair, advice.offers.last())
      has_window = is_new_window(plan, pair.first) or is_new_window(plan, pair.second)
      expect (last?.remedy() == :glass) == has_window
      some(:obscure(id, height)) = last?.fix.change else continue
      expect height % 5 == 0 or height == window_of(plan, id).head
      expect crowded_view(obscured(plan, id, height), pair) is none
      expect survey(obscured(plan, id, (height - 1) / 5 * 5)).any(it => it.pair == pair)
    }
  }
}
