import ./parts { Footprint, Patio, Peg, Tree }
import ./sites { bedroom, neighbor, new_home, patio, plus, two_houses }
import ./window_proposals { raised_sills, shifts }

const overlooked = Pair { first: bedroom, second: patio }

fn best(plan: Plan, proposals: [Proposal]) -> Change? {
  smallest(Listing.of(plan), overlooked, proposals).map(((fix, _)) => fix.change)
}

fn screen(x: Int, height: Int) -> Change {
  :build_screens(:beside_patio(patio), [
    Fence { from: Peg { x, y: -300 }, to: Peg { x, y: 300 }, height, is_screen: true },
  ])
}

test "a sill is raised just enough for the flattest line" {
  // That line drops 2.8 m in 9 m, so it's 1.463 m above the floor at the glass.
  plan = two_houses()
  expect best(plan, raised_sills(plan, bedroom)) == :raise_sill(bedroom, 150)
  expect check(Listing.of(plan), overlooked, :raise_sill(bedroom, 146)) is none
  expect check(Listing.of(plan), overlooked, :raise_sill(bedroom, 147)) is not none
}

test "a screen that would work is refused if it's over the limit" {
  var plan = two_houses()
  plan.settings.screen_limit = 270
  expect check(Listing.of(plan), overlooked, screen(515, 270)) is not none
  plan.settings.screen_limit = 269
  expect check(Listing.of(plan), overlooked, screen(515, 270)) is none
}

test "a screen that's too low is refused" {
  expect check(Listing.of(two_houses()), overlooked, screen(515, 240)) is none
}

// A tall wall at x = 240 runs south from `start`, and hides a window that's far enough south.
fn beside_a_wall(start: Int) -> Plan {
  wall = sites.fence(240, 600, from: start, to: 300)
  plus(two_houses(), wall)
}

test "a window is shifted just far enough" {
  // The line from the patio's corner at (540, -100) past (240, 10) meets the house at y = 98. So
  // the window's north edge has to go from y = -60 to y = 100.
  expect best(beside_a_wall(10), shifts(beside_a_wall(10), bedroom)) == :shift(bedroom, 180)

  // Past (240, 110) that's y = 278, and the window would reach the corner of the house.
  expect best(beside_a_wall(110), shifts(beside_a_wall(110), bedroom)) is none
}

test "a shift that would overlook someone else is refused" {
  plan = beside_a_wall(10)
  footprint = Footprint { center: Peg { x: 600, y: 1100 }, width: 100, depth: 100 }
  watched = plus(plan, :patio(Patio { footprint, home: neighbor }))
  expect survey(watched).size == 1
  expect check(Listing.of(plan), overlooked, :shift(bedroom, 180)) is not none
  expect check(Listing.of(watched), overlooked, :shift(bedroom, 180)) is none
}

test "a window isn't shifted behind a tree that's bare in winter" {
  tree = Tree {
    trunk: Peg { x: 240, y: 200 },
    spread: 460,
    height: 700,
    clearance: 0,
    foliage: :evergreen,
  }

  cedar = plus(two_houses(), :tree(tree))
  expect best(cedar, shifts(cedar, bedroom)) is some(:shift(_, _))
  maple = plus(two_houses(), :tree(Tree { ..tree, foliage: :deciduous }))
  expect best(maple, shifts(maple, bedroom)) is none
}

test "a neighbor's window is never changed" {
  plan = plus(two_houses(), sites.window(neighbor, :west, 280))
  expect raised_sills(plan, 5).is_empty() and shifts(plan, 5).is_empty()

  // Both windows are at eye level, so either sill would close the view.
  facing = Pair { first: bedroom, second: 5 }
  expect check(Listing.of(plan), facing, :raise_sill(bedroom, 165)) is not none
  expect check(Listing.of(plan), facing, :raise_sill(5, 165)) is none
}

test "a panel that isn't marked as a screen is refused, since the limit wouldn't follow it" {
  wall = Fence { from: Peg { x: 515, y: -300 }, to: Peg { x: 515, y: 300 }, height: 270 }
  plan = sites.limited(two_houses(), 300)
  expect check(Listing.of(plan), overlooked, screen(515, 270)) is not none
  expect check(Listing.of(plan), overlooked, :build_screens(:beside_patio(patio), [wall])) is none
}

test "a shifted window keeps clear of the corners and the next window" {
  plan = plus(two_houses(), sites.window(new_home, :east, 280, along: 600))
  places =
    shifts(plan, bedroom).filter_map(it => if it.change is :shift(_, along) { along } else { none })
  expect places.min() == 20 and places.max() == 460
}
