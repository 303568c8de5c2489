import random { Rng }
import ./glimpses { whole_bundles }
import ./joints { joints_of }
import ./lots { drawn_lot, glazed_lot }
import ./parts { Screens }
import ./sight { Scene }
import ./site_plan { Plan }
import ./sites { bedroom, patio, plus, two_houses }
import ./survey { concerns }

fn somewhere_in(patch: Patch, edit rng: Rng) -> Point3 {
  Rectangle { frame, width, depth } = patch.area
  raised(frame.at(width * rng.float(), depth * rng.float()), patch.height)
}

// Halves a bundle at random until it's shut, and then tries some lines inside it.
fn hides_no_open_line(outlook: Outlook, take bundle: Bundle, edit rng: Rng) -> Bool {
  joints = joints_of(outlook.obstacles)
  while not shuts(outlook, joints, bundle) {
    if bundle.span() < 5.0 { return true }
    bundle = bundle.halves()[rng.below(2)]
  }

  for _ in 0..30 {
    (from, to) = (somewhere_in(bundle.eyes, edit rng), somewhere_in(bundle.bodies, edit rng))
    if outlook.sees(Line { from, to }) { return false }
  }

  true
}

test "a bundle that's shut has no open line" (seed: u32) {
  expect_no_open_line_hidden(drawn_lot(seed), seed)
}

test "a bundle that's shut has no open line, where windows are obscured" (seed: u32) {
  expect_no_open_line_hidden(glazed_lot(seed), seed)
}

fn expect_no_open_line_hidden(plan: Plan, seed: Int) {
  var rng = random.new(seed)
  scene = Scene.of(plan)
  for _, viewer in scene.places {
    for _, target in scene.places {
      if not concerns(scene.settings, viewer, target) { continue }
      outlook = scene.outlook(viewer, target, :winter)
      for bundle in whole_bundles(outlook) {
        for _ in 0..5 { expect hides_no_open_line(outlook, bundle, edit rng) }
      }
    }
  }
}

// For each height at which someone can be seen, whether all of those lines are shut at once.
fn shut_at_once(plan: Plan, viewer: Int) -> List<Bool> {
  scene = Scene.of(plan)
  outlook = scene.outlook(scene.places[viewer], scene.places[patio], :winter)
  whole_bundles(outlook).map(bundle => shuts(outlook, joints_of(outlook.obstacles), bundle))
}

// The search would still give the right answers without these, but far more slowly.
test "a fence, a sill, the privacy distance and a corner each shut a whole view at once" {
  // At x = 450, the highest lines to the three heights are at 286, 258 and 227 cm.
  expect shut_at_once(two_houses(), bedroom) == [false, false, false]
  expect shut_at_once(plus(two_houses(), sites.fence(450, 260)), bedroom) == [false, true, true]
  expect shut_at_once(sites.altering(two_houses(), bedroom, it => it.sill = 150), bedroom)
    == [true, true, true]

  var near = two_houses()
  near.settings.reach = 600
  expect shut_at_once(near, bedroom) == [true, true, true]

  var corner = plus(two_houses(), sites.balcony())
  corner.reshape(patio, sites.square_patio(600, 600, 200))
  if edit corner.parts[5].shape is :balcony(it) { it.screens = Screens { left: 170, front: 170 } }
  expect shut_at_once(corner, 5) == [true, true, true]
}

test "obscured glass shuts a whole view at once, even where some lines pass over the window" {
  expect shut_at_once(sites.obscured(two_houses(), bedroom, 150), bedroom) == [true, true, true]

  // The lines to someone standing meet the glass from 1.37 to 1.46 m up.
  low = sites.altering(two_houses(), bedroom, it => (it.head, it.obscured) = (140, 140))
  expect shut_at_once(low, bedroom) == [true, true, true]
}
