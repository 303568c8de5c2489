import ./crowds { crowded_view }
import ./lots { drawn_lot }
import ./measures { flaw_in }
import ./sites { swept }

test "what Fix them all counts as closed is closed at the end, between the spots too" {
  plan = drawn_lot(each(0..150))
  sweep = swept(plan)
  left = survey(sweep.current)
  closed = survey(plan).filter(finding => not left.any(it => it.pair == finding.pair))
  expect sweep.chosen.sum(offer => 1 + offer.fix.also_closes) == closed.size
  expect closed.all(finding => crowded_view(sweep.current, finding.pair) is none)
  expect flaw_in(sweep.current) is none

  // It gave up only on views that have no fix.
  listed = left.map(it => it.pair)
  expect left.all(finding => advise(sweep.current, listed, finding).offers.is_empty())
}

test "a view that has a fix only after a later one is made is fixed too" {
  // Windows 4 and 5 see each other, and no one sill closes both ways. Then 4's is raised for 6.
  var plan = drawn_lot(17)
  plan.settings.eye_height = 190
  sweep = swept(plan)
  expect sweep.chosen.map(it => it.fix.change) == [:raise_sill(4, 155), :raise_sill(5, 140)]
  expect survey(sweep.current).is_empty()
}
