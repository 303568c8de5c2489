import random
import ./advised { all_offers }
import ./fixes { Remedy }
import ./parts { Fence }
import ./site_plan { Plan }
import ./sites { limited, lone_home, plus, square_patio }

// Each two panels that are in the same offer of this kind.
fn offered_pairs(plan: Plan, remedy: Remedy) -> List<(Fence, Fence)> {
  var pairs = List<(Fence, Fence)>()
  for offer in all_offers(plan) {
    if offer.remedy() != remedy { continue }
    :build_screens(_, panels) = offer.fix.change else continue
    for i, panel in panels { pairs.extend(panels[..i].map(other => (other, panel))) }
  }

  pairs
}

fn leaves_slit(ends: [Peg], others: [Peg]) -> Bool {
  squares = ends.flat_map(a => others.map(b => (a.x - b.x).pow(2) + (a.y - b.y).pow(2)))
  not squares.has(0) and squares.any(square => square < 50 * 50)
}

test "no screen beside a patio has a slit, however the patio lies" (seed: u32) {
  var rng = random.new(seed)
  patio = square_patio(
    450 + rng.below(300),
    rng.below(800) - 400,
    100 + rng.below(200),
    angle: rng.below(360),
  )
  for (one, other) in offered_pairs(
    plus(limited(lone_home(), 600), patio),
    :screen(:beside_patio(3)),
  ) {
    expect not leaves_slit([one.from, one.to], [other.from, other.to])
  }
}

// A panel that runs on past the place where the fences meet has no gap there either.
fn stops(panel: Fence, hub: Peg) -> List<Peg> {
  (from, to) = (panel.from, panel.to)
  passes = (from.x - hub.x) * (to.x - hub.x) + (from.y - hub.y) * (to.y - hub.y) < 0
  if passes { [from, hub, to] } else { [from, to] }
}

// Two or three fences meet off the patio's northwest corner. They head roughly east, south and
// northwest, and each ends at the hub or runs through it, which makes every kind of junction.
fn fenced_lot(seed: Int) -> (Plan, Peg) {
  var rng = random.new(seed)
  hub = Peg { x: 300 + rng.below(200), y: rng.below(250) - 50 }
  patio = square_patio(hub.x + 150 + rng.below(20), hub.y + 150 + rng.below(20), 300)
  var plan = plus(limited(lone_home(), 600), patio)
  for (x, y) in [(400, 0), (0, 400), (-100, -100)][..2 + rng.below(2)] {
    (east, south) = (x + rng.below(3) * 20 - 20, y + rng.below(3) * 20 - 20)
    far = Peg { x: hub.x + east, y: hub.y + south }
    near = if rng.below(3) == 0 { Peg { x: hub.x - east / 4, y: hub.y - south / 4 } } else { hub }
    (from, to) = if rng.below(2) == 0 { (near, far) } else { (far, near) }
    plan = plus(plan, :fence(Fence { from, to, height: 100 }))
  }

  (plan, hub)
}

// Only about one lot in a hundred has panels that come close without touching.
test "no screen along fences that meet has a slit" (seed: u32) {
  for lot in 0..10 {
    (plan, hub) = fenced_lot(Int(seed) * 10 + lot)
    for (one, other) in offered_pairs(plan, :screen(:on_fence)) {
      expect not leaves_slit(stops(one, hub), stops(other, hub))
    }
  }
}

fn run(x: Int, y: Int, to_x: Int, to_y: Int) -> Run {
  Run { from: Peg { x, y }.point(), to: Peg { x: to_x, y: to_y }.point() }
}

// Takes each panel's base, and then its run.
fn closed(panels: [(Run, Run)]) -> List<Run> {
  var stretches = panels.map(((base, on)) => Stretch { base, run: on })
  close_corners(edit stretches)
  stretches.map(it => it.run)
}

const eastward = run(0, 0, 500, 0)
const southward = run(0, 0, 0, 500)

test "ends that are under 50 cm apart are joined, and those that are just 50 cm apart aren't" {
  expect closed([(eastward, run(30, 0, 200, 0)), (southward, run(0, 39, 0, 300))])
    == [run(0, 0, 200, 0), run(0, 0, 0, 300)]
  expect closed([(eastward, run(30, 0, 200, 0)), (southward, run(0, 40, 0, 300))])
    == [run(30, 0, 200, 0), run(0, 40, 0, 300)]
}

test "panels on fences that don't meet are left alone" {
  panels = [(eastward, run(10, 0, 200, 0)), (run(0, 1, 0, 500), run(0, 10, 0, 300))]
  expect closed(panels) == panels.map(it => it.1)
}

test "a panel runs up to one that passes its fence's end, which is left as it is" {
  bar = (run(-500, 0, 500, 0), run(-200, 0, 200, 0))
  expect closed([bar, (southward, run(0, 49, 0, 300))]) == [bar.1, run(0, 0, 0, 300)]
  expect closed([bar, (southward, run(0, 50, 0, 300))]) == [bar.1, run(0, 50, 0, 300)]
}

test "panels on fences that cross are joined at the crossing" {
  expect closed([
    (run(-500, 0, 500, 0), run(-200, 0, -10, 0)),
    (run(0, 500, 0, -500), run(0, 300, 0, 20)),
  ]) == [run(-200, 0, 0, 0), run(0, 300, 0, 0)]
}

test "panels on fences in a row are joined, even if those overlap" {
  westward = run(each(0, 300), 0, -500, 0)
  expect closed([(westward, run(-20, 0, -200, 0)), (eastward, run(20, 0, 400, 0))])
    == [run(0, 0, -200, 0), run(0, 0, 400, 0)]
}

test "panels that already overlap, on a slanted fence and its earlier screen, are left alone" {
  fence = (run(336, -600, 372, 600), run(349, -154, 353, -21))
  screen = (run(350, -117, 357, 110), run(352, -69, 355, 14))
  expect closed([fence, screen]) == [fence.1, screen.1]
}

test "at a sharp corner, both panels run all the way to it" {
  expect closed([(eastward, run(200, 0, 400, 0)), (run(0, 0, 500, 100), run(200, 40, 400, 80))])
    == [run(0, 0, 400, 0), run(0, 0, 400, 80)]
}

test "joining two panels leaves no slit beside a third" {
  // The first is 54 cm from the second and 65 cm from the third, until they reach the corner.
  expect closed([
    (run(0, 0, -500, 0), run(-45, 0, -200, 0)),
    (southward, run(0, 30, 0, 300)),
    (eastward, run(20, 0, 200, 0)),
  ]) == [run(0, 0, -200, 0), run(0, 0, 0, 300), run(0, 0, 200, 0)]
}
