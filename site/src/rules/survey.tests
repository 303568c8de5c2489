import ./advised { only_finding }
import ./lots { drawn_lot, glazed_lot }
import ./parts { Footprint, House, Tree }
import ./sites { bedroom, neighbor, new_home, patio, plus, replacing, two_houses }

fn pairs(plan: Plan) -> List<(Id, Id)> { survey(plan).map(it => (it.pair.first, it.pair.second)) }

test "an upstairs window overlooks a patio, and the worst view is of its nearest spot" {
  finding = only_finding(two_houses())
  expect (finding.worst.viewer, finding.worst.target) == (bedroom, patio)

  // That's 6 m across and 2.8 m down.
  expect finding.worst.length == 662
  expect finding.percent_seen(:summer) == 100 and not finding.is_mutual()
}

test "a tall fence hides the nearer part of the patio, which moves the worst view back" {
  // A line to a head at x is 445 - 280 * 500 / (x + 60) high at the fence. That's 245 for x = 640,
  // and 258 for x = 690, so four rows out of seven are seen.
  finding = only_finding(plus(two_houses(), sites.fence(440, 250)))
  expect finding.worst.length == 801 and finding.percent_seen(:winter) == 57
}

test "a view that leaves hide in summer is still listed, once" {
  finding = only_finding(plus(two_houses(), sites.tree(:deciduous)))
  expect finding.percent_seen(:summer) == 0 and finding.percent_seen(:winter) == 100
  expect pairs(plus(two_houses(), sites.tree(:evergreen))) == []
}

fn facing_new_homes() -> Plan {
  var plan = sites.both_new(two_houses())
  plan.remove(patio)
  plus(plan, sites.window(neighbor, :west, 280))
}

test "two new windows that face each other are one pair" {
  finding = only_finding(facing_new_homes())
  expect finding.is_mutual() and finding.worst.length == 1020
}

test "the new homes can be left to overlook each other" {
  var plan = facing_new_homes()
  plan.settings.protects_new_homes = false
  expect pairs(plan) == []
}

test "an existing window, a home's own patio and a room that isn't private make no findings" {
  var existing = two_houses()
  if edit existing.parts[new_home].shape is :house(house) { house.is_new = false }
  expect pairs(existing) == []

  var own = two_houses()
  if edit own.parts[patio].shape is :patio(area) { area.home = new_home }
  expect pairs(own) == []

  var hall = plus(two_houses(), sites.window(neighbor, :west, 280))
  expect pairs(hall) == [(bedroom, patio), (bedroom, 5)]
  if edit hall.parts[5].shape is :window(window) { window.is_private = false }
  expect pairs(hall) == [(bedroom, patio)]
}

test "the closest pair comes first" {
  expect pairs(plus(two_houses(), sites.balcony())) == [(patio, 5), (bedroom, patio)]
}

expect survey(Plan.empty()).is_empty()

test "planting a deciduous tree changes nothing in winter" (x: u8, y: i8, spread: u8, height: u8) {
  trunk = Peg { x: Int(x) * 4 - 100, y: Int(y) * 3 }
  tree = Tree {
    trunk,
    spread: 100 + Int(spread) * 4,
    height: 200 + Int(height) * 4,
    clearance: 50,
    foliage: :deciduous,
  }

  bare = plus(two_houses(), sites.fence(440, 250))
  expect winter_lines(bare) == winter_lines(plus(bare, :tree(tree)))
}

fn winter_lines(plan: Plan) -> List<Line> {
  survey(plan).flat_map(it => it.sights.map(s => s.line))
}

test "a pair isn't hidden in summer while either window still sees the other" {
  // The worst view is from the ground floor upward, and a low bough hides just that direction.
  plan = replacing(facing_new_homes(), bedroom, sites.window(new_home, :east, 0))
  bough = Tree {
    trunk: Peg { x: 60, y: 0 },
    spread: 200,
    height: 220,
    clearance: 180,
    foliage: :deciduous,
  }

  finding = only_finding(plus(plan, :tree(bough)))
  expect finding.worst.viewer == bedroom
  expect not finding.sights.any(sight => sight.viewer == bedroom and sight.is_open_in_summer)

  // The back three rows of the bedroom are out of reach, or above the window's top.
  expect finding.percent_seen(:summer) == 50
}

test "people on a raised patio are that much higher" {
  var plan = two_houses()
  if edit plan.parts[patio].shape is :patio(area) { area.floor = 100 }

  // That's 6 m across and 1.8 m down.
  expect survey(plan).map(finding => finding.worst.length) == [626]
}

test "a pair is listed when its nearest spots are at the privacy distance, and not beyond it" {
  // The eye and the patio's nearest spot are level, and 6 m apart.
  var plan = two_houses(floor: 0)
  plan.settings.reach = 600
  expect survey(plan).map(finding => finding.worst.length) == [600]
  plan.settings.reach = 599
  expect pairs(plan) == []
}

// It runs west from the new home's east wall, and stands `proud` in front of that wall.
fn with_a_wing(proud: Int) -> Plan {
  plus(
    two_houses(),
    :house(sites.house(proud - 500, width: 1000, depth: 300, eaves: 560, roof: 100)),
  )
}

test "a wing that's flush with a window's wall doesn't blind it" {
  // Turned houses are dragged 10 cm at a time, so they're seldom quite flush.
  expect survey(with_a_wing(each(-1, 0, 9))).map(it => it.worst.length) == [662]
  expect pairs(with_a_wing(10)) == []
}

fn views_on(plan: Plan) -> List<(Pair, Int, Int)> {
  survey(plan).map(it => (it.pair, it.worst.length, it.percent_seen(:winter)))
}

test "a house that's drawn within another changes no view, whichever walls they share" (seed: u32) {
  plan = drawn_lot(seed)
  for id in plan.parts.keys() {
    house = plan.house(id) else continue
    whole = house.footprint
    for footprint in [whole, Footprint { ..whole, width: 400 }, Footprint { ..whole, depth: 400 }] {
      expect views_on(plus(plan, :house(House { ..house, footprint, roof: 0 }))) == views_on(plan)
    }
  }
}

test "obscured glass hides just what a sill of that height would" {
  plan = glazed_lot(each(0..100))
  var walled = copy plan
  for _, edit part in walled.parts {
    if edit part.shape is :window(it) { (it.sill, it.obscured) = (max(it.sill, it.obscured), 0) }
  }

  expect survey(plan).map(it => it.sights) == survey(walled).map(it => it.sights)
}
