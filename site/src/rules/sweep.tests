import ./crowds { crowded_view }
import ./lots { drawn_lot }
import ./measures { flaw_in }
import ./sites { swept }

test "what Fix them all counts as closed is closed at the end, between the spots too" {
  plan = drawn_lot(each(0..150))
  sweep = swept(plan)
  left = survey(sweep.current)
  closed = survey(plan).filter(finding => not left.any(it => it.pair == finding.pair))
  expect sweep.chosen.sum(offer => 1 + offer.fix.also_closes) == closed.size
  expect closed.all(finding => crowded_view(sweep.current, finding.pair) is none)
  expect flaw_in(sweep.current) is none

  // It gave up only on views that have no fix.
  listed = left.map(it => it.pair)
  expect left.all(finding => advise(sweep.current, listed, finding).offers.is_empty())
}
