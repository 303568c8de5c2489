import random
import ./advised { advice_for, all_advice, all_offers, change_in, only_advice, only_finding }
import ./crowds { crowded_view }
import ./fixes { Change, changed, check }
import ./geometry { point, raised }
import ./listing { Listing }
import ./lots { drawn_lot, hedged_lot }
import ./parts { Balcony, Fence, Mount, Peg, Screens, Window }
import ./sight { Scene }
import ./site_plan { Plan, Reach }
import ./sites { bedroom, behind_a_gap, house, limited, patio, plus }
import ./survey { Finding, Pair, survey }

fn all_hold(plan: Plan, spacing: F64) -> Bool {
  all_offers(plan).all(it => crowded_view(it.fix.after, it.fix.pair, spacing: spacing) is none)
}

// In both of these, part 2 looks along the neighbor's north wall into part 4.
const glancing = Pair { first: 2, second: 4 }

fn glancing_balcony() -> Plan {
  deck = Mount { house: 1, wall: :east, along: 200, width: 200, floor: 280 }
  glass = Mount { house: 3, wall: :north, along: 410, width: 90 }
  var plan = plus(Plan.empty(), :house(house(-60, y: -550, width: 610, depth: 560, angle: 347)))
  plan = plus(plan, :balcony(Balcony { mount: deck, depth: 150 }))
  plan = plus(plan, :house(house(1210, y: 310, width: 560, depth: 730, angle: 5, is_new: false)))
  plus(plan, :window(Window { mount: glass, sill: 90, head: 210 }))
}

fn glancing_window() -> Plan {
  lookout = Mount { house: 1, wall: :east, along: 120, width: 100 }
  glass = Mount { house: 3, wall: :north, along: 290, width: 120, floor: 280 }
  fence = Fence { from: Peg { x: 680, y: -1200 }, to: Peg { x: 680, y: 1200 }, height: 120 }
  var plan =
    plus(limited(Plan.empty(), 300), :house(house(80, y: -550, width: 610, angle: 349, eaves: 300)))
  plan.settings.reach = 1500
  plan = plus(plan, :window(Window { mount: lookout, sill: 60, head: 210 }))
  plan = plus(plan, :house(house(1400, y: 450, depth: 720, is_new: false)))
  plus(plus(plan, :window(Window { mount: glass, sill: 90, head: 210 })), :fence(fence))
}

test "a balcony that glances into a window is screened for the lines between the spots" {
  plan = glancing_balcony()
  expect survey(plan).map(it => it.worst.length) == [1021]

  // That stops every line from one spot to another, but some others leave by the left side.
  too_little = Change.screen_balcony(2, Screens { front: 155 })
  expect crowded_view(changed(plan, too_little), glancing) is not none
  expect check(Listing.of(plan), glancing, too_little) is none
  expect change_in(only_advice(plan), :screen(:on_balcony(2)))
    == :screen_balcony(2, Screens { left: 155, front: 155 })
  expect all_hold(plan, 3.0)
}

test "a screen along a fence is tall enough for a glance between the spots" {
  plan = glancing_window()
  expect survey(plan).map(it => it.worst.length) == [1255]
  some(:build_screens(_, [panel])) =
    change_in(only_advice(plan), :screen(:on_fence)) else panic("not offered")
  expect panel.height == 260 and all_hold(plan, 1.0)

  too_low = Change.build_screens(:on_fence, [Fence { ..panel, height: 255 }])
  expect crowded_view(changed(plan, too_low), glancing) is not none
  expect check(Listing.of(plan), glancing, too_low) is none
}

test "the height that's given for a screen over the limit is just enough for one to be offered" {
  plan = limited(drawn_lot(each(0..100)), 50)
  for (finding, advice) in all_advice(plan) {
    height = advice.height_needed else continue
    if height > 600 { continue }
    for limit in [height - 1, height] {
      offers = advice_for(limited(plan, limit), finding.pair).offers
      expect offers.any(offer => offer.remedy() is :screen(_)) == (limit == height)
    }
  }
}

test "a screen that turns a corner can't be seen over beside that corner" {
  // At x = 451, this line comes over the north panel at 445 - 280 * 511 / 785 = 263 cm.
  line = Line { from: raised(point(-60.0, -6.5), 445.0), to: raised(point(725.0, 65.0), 165.0) }
  plan = sites.corner_site()
  some(:build_screens(_, [north, west])) =
    change_in(only_advice(plan), :screen(:beside_patio(3))) else panic("not offered")
  for height in [240, 260, north.height] {
    scene =
      Scene.of(changed(plan, :build_screens(:beside_patio(3), [Fence { ..north, height }, west])))
    expect scene.outlook(scene.places[bedroom], scene.places[3], :winter).sees(line)
      == (height < 265)
  }
}

test "a pair that's only seen between the spots is listed, and can be fixed" {
  plan = behind_a_gap(10, 12)
  scene = Scene.of(plan)
  expect not scene.outlook(scene.places[bedroom], scene.places[patio], :winter).has_open_line()
  expect survey(plan).map(it => it.pair) == [Pair { first: bedroom, second: patio }]
  expect not all_offers(plan).is_empty() and all_hold(plan, 3.0)
  expect survey(behind_a_gap(10, 10)).is_empty()
}

// These lots are fixed, since the search can miss a hairline gap, as README.md says. In the first
// 8,000 lots, the people here line up with just one, in lot 4888.
test "on drawn lots, no offer leaves a line open with people 12 cm apart" {
  set_time_limit(120s)
  expect all_hold(drawn_lot(each(0..300)), 12.0)
}

test "on drawn lots, no offer leaves a line open, however deep the rooms are" {
  set_time_limit(120s)
  expect all_hold(sites.rooms_to(drawn_lot(each(300..340)), each(10, 100, 600)), 12.0)
}

test "on drawn lots, each pair that overlooks with people 12 cm apart is listed" {
  set_time_limit(120s)

  // With rooms of one row, the last five have a pair that's open only between the spots.
  lot = drawn_lot(each(List.filled_by(100, i => i) + [247, 666, 710, 827, 957]))
  plan = sites.rooms_to(lot, each(10, 300))
  (ids, listed) = (Scene.of(plan).places.keys(), survey(plan).map(it => it.pair))
  for first in ids {
    for second in ids.filter(id => id > first) {
      pair = Pair { first, second }
      if crowded_view(plan, pair) is not none { expect listed.has(pair) }
    }
  }
}

test "on hedged lots, a view that's behind leaves has no line open with people 12 cm apart" {
  set_time_limit(120s)

  // In the last four, as in lot 1, a view gets past the leaves only between the spots.
  plan = hedged_lot(each(List.filled_by(60, i => i) + [140, 235, 257, 432]))
  for finding in survey(plan).filter(it => it.percent_seen(:summer) == 0) {
    expect crowded_view(plan, finding.pair, season: :summer) is none
  }
}

test "the worst view is the one through a gap, where that's much closer than those over the top" {
  // The fence is 1 m from the patio's nearest spots, and only the far side is seen over it. The gap
  // shows the near side, at 6.62 m.
  finding = only_finding(behind_a_gap(14, 16, x: 440, height: 275))
  expect 662 <= finding.worst.length <= 662 + 50
}

fn has_view_far_closer(plan: Plan, finding: Finding) -> Bool {
  var nearer = plan
  nearer.settings.reach = Reach.of(finding.worst.length - 50) else return false
  crowded_view(nearer, finding.pair) is not none
}

test "with people 12 cm apart, no view is half a meter closer than the worst that's listed" {
  set_time_limit(120s)
  seed = each(0..100)
  var rng = random.new(seed)
  (gap, height) = (rng.below(160) - 80, 230 + rng.below(80))
  for plan in [drawn_lot(seed), behind_a_gap(gap, gap + 1 + rng.below(5), x: 440, height: height)] {
    expect not survey(plan).any(finding => has_view_far_closer(plan, finding))
  }
}
