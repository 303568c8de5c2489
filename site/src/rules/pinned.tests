// Each test here folds the answers for 200 drawn lots into one sum, to catch an answer that changes
// by accident. A sum doesn't show that the answers are right, and it changes if lots.tests draws
// differently. Pin a new one only after looking at the lots whose answers differ.
import ./advice { Advice, Offer }
import ./advised { all_advice }
import ./lots { cramped_lot, drawn_lot }
import ./site_plan { Plan }
import ./sites { rooms_to }
import ./survey { Finding }

fn sum_over(lot: fn(Int) -> Plan, numbers_of: fn(Finding, Advice) -> List<Int>) -> Int {
  var sum = 0
  for seed in 0..200 {
    for (finding, advice) in all_advice(lot(seed)) {
      for number in numbers_of(finding, advice) {
        sum = (sum * 31 + number).floor_mod(1_000_000_007)
      }
    }
  }

  sum
}

// The pair, its worst view and its percentages.
fn list_row(finding: Finding) -> List<Int> {
  (summer, winter) = (finding.percent_seen(:summer), finding.percent_seen(:winter))
  [finding.pair.first, finding.pair.second, finding.worst.length, summer, winter]
}

// The height for a screen over the limit, and each offer but glass, down to where its panels stand.
fn fixes_but_glass(advice: Advice) -> List<Int> {
  var numbers: List<Int> = [advice.height_needed else 0]
  for Offer { fix, size, .. } in advice.offers {
    place: List<Int> = match fix.change {
      :obscure(..) => continue
      :raise_sill(id, length) | :shift(id, length) => [id, length]
      :screen_balcony(id, screens) => [id, screens.left, screens.front, screens.right]
      :build_screens(_, panels) =>
        panels.flat_map(it => [it.from.x, it.from.y, it.to.x, it.to.y, it.height])
    }

    numbers += place + [size, fix.also_closes, fix.worsens.size]
  }

  numbers
}

fn glass_and_ruled_out(advice: Advice) -> List<Int> {
  advice.offers.flat_map(it => if it.fix.change is :obscure(id, height) {
    [id, height, it.size, it.fix.also_closes]
  } else {
    []
  }) + advice.ruled_out.flat_map(it => [it.window, it.size, it.change.screen_height()])
}

// The room depth is the distance from the glass, or up to 20 cm less.
fn shallow_lot(seed: Int) -> Plan {
  plan = drawn_lot(seed)
  rooms_to(plan, plan.settings.stand_back - seed % 3 * 10)
}

// It guards against the rules for a room's depth affecting a room that has none.
test "rooms of one row keep their pinned list, and the sizes of their sills, shifts and screens" {
  sum = sum_over(shallow_lot, (finding, advice) => {
    list_row(finding) + advice.offers.filter(it => it.remedy() != :glass).map(it => it.size)
  })

  expect sum == 674_535_627
}

// It guards against the rules for glass and escape windows affecting a plan that has neither.
test "lots with clear, unmarked windows keep their pinned list, sills, shifts and screens" {
  set_time_limit(120s)
  sum = sum_over(drawn_lot, (finding, advice) => list_row(finding) + fixes_but_glass(advice))
  expect sum == 663_638_063
}

// It guards against the rules for the safety margin affecting a plan whose margin is 0.
test "lots with glass and escape windows keep their pinned list, offers and reasons" {
  set_time_limit(120s)
  sum = sum_over(cramped_lot, (finding, advice) => {
    list_row(finding) + fixes_but_glass(advice) + glass_and_ruled_out(advice)
  })

  expect sum == 360_626_002
}
