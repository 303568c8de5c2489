import ./geometry { point, raised }
import ./lots { drawn_lot }
import ./sites { bedroom, neighbor, new_home, patio, plus, two_houses }

fn outlook_of(plan: Plan, viewer: Id, target: Id, season: Season = :winter) -> Outlook {
  scene = Scene.of(plan)
  scene.outlook(scene.places[viewer], scene.places[target], season)
}

fn line(x0: F64, z0: F64, x1: F64, z1: F64, y1: F64 = 0.0) -> Line {
  Line { from: raised(point(x0, 0.0), z0), to: raised(point(x1, y1), z1) }
}

// It goes from an eye in the bedroom to the head of someone at the near edge of the patio.
fn nearest() -> Line { line(-60.0, 445.0, 540.0, 165.0) }

test "lines go from five eyes to three heights at each of 35 spots" {
  lines = outlook_of(two_houses(), bedroom, patio).lines()
  expect lines.size == 5 * 3 * 35
  expect lines.has(nearest())
  expect lines.has(line(-60.0, 445.0, 840.0, 60.0))
}

test "a line is tried that just grazes the edge of the window" {
  // From (540, 100), the line through the edge at (0, 60) reaches the eye at y = 55.6.
  lines = outlook_of(two_houses(), bedroom, patio).lines()
  to_corner = lines.filter(it => it.to == raised(point(540.0, 100.0), 165.0))
  expect to_corner.map(it => it.from.y.to_fixed(1)) == ["55.6", "26.7", "-2.2", "-31.1", "-60.0"]
}

test "a fence stops a line only if it's as high as the line is there" {
  // Halfway along, the line is 3.05 m high.
  expect outlook_of(plus(two_houses(), sites.fence(240, 304)), bedroom, patio).sees(nearest())
  outlook = outlook_of(plus(two_houses(), sites.fence(240, 305)), bedroom, patio)
  expect outlook.verdict(nearest()) is :screened(5, at) and at.is_near(0.5, 1e-9)
}

test "a deciduous tree screens in summer alone, and an evergreen all year" {
  maple = plus(two_houses(), sites.tree(:deciduous))
  expect not outlook_of(maple, bedroom, patio, :summer).sees(nearest())
  expect outlook_of(maple, bedroom, patio, :winter).sees(nearest())
  cedar = plus(two_houses(), sites.tree(:evergreen))
  expect Season.all.all(season => not outlook_of(cedar, bedroom, patio, season).sees(nearest()))
}

test "a line has to pass through the glass" {
  outlook = outlook_of(two_houses(), bedroom, patio)
  expect outlook.verdict(line(-60.0, 445.0, 60.0, 165.0)) == :walled(bedroom, 0.5)
  expect outlook.verdict(line(-60.0, 445.0, 60.0, 445.0, y1: 130.0)) == :walled(bedroom, 0.5)
  expect outlook.verdict(line(-60.0, 445.0, -900.0, 165.0)) is :walled(2, _)
}

test "a view at exactly the reach counts, and a longer one doesn't" {
  outlook = outlook_of(two_houses(), bedroom, patio)
  expect outlook.sees(line(-60.0, 445.0, 1140.0, 445.0))
  expect outlook.verdict(line(-60.0, 445.0, 1141.0, 445.0)) == :too_far
}

test "a window is seen into only from the side that it faces" {
  facing = outlook_of(plus(two_houses(), sites.window(neighbor, :west, 280)), bedroom, 5)
  expect facing.lines().any(it => facing.sees(it))
  var plan = plus(two_houses(), sites.window(neighbor, :east, 280))
  plan.settings.reach = 3000
  away = outlook_of(plan, bedroom, 5)
  expect not away.lines().any(it => away.sees(it))
}

test "a balcony can't see through its own house" {
  var plan = plus(two_houses(), sites.balcony())
  plan = plus(plan, :house(sites.house(-1200, depth: 800, is_new: false)))
  plan = plus(plan, sites.window(6, :east, 280))
  expect outlook_of(plan, 5, 7).verdict(line(25.0, 445.0, -960.0, 445.0)) is :screened(id, _)
    and id == new_home
}

test "a balcony's deck hides what's above it from the window below" {
  // At the deck's edge the first line is 2.49 m high, and the second is 2.67 m, which is in the
  // deck.
  outlook = outlook_of(plus(two_houses(floor: 0), sites.balcony()), bedroom, patio)
  expect outlook.sees(line(-60.0, 165.0, 540.0, 405.0))
  expect outlook.verdict(line(-60.0, 165.0, 540.0, 455.0)) is :screened(5, _)
}

test "an obstacle that's left out for being far off would have stopped no line" (seed: u32) {
  scene = Scene.of(drawn_lot(seed))
  places = scene.places.values()
  (viewer, target) = (places[Int(seed) % places.size], places[Int(seed) / 8 % places.size])
  outlook = scene.outlook(viewer, target, :summer)
  homes = [viewer, target].filter(place => place.opening is not none).map(place => place.home)
  whole = Outlook { ..outlook, obstacles: scene.obstacles.filter(it => not homes.has(it.id)) }
  expect outlook.lines().all(line => outlook.verdict(line) == whole.verdict(line))
}
