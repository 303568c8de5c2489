import ./parts { Footprint }
import ./sites { bedroom, new_home, patio, plus, two_houses }

fn drag(plan: Plan, id: Id, grip: Grip, x: F64, y: F64) -> Plan? {
  dragged(plan, id, grip, point(0.0, 0.0), point(x, y))
}

fn area_of(plan: Plan?, id: Id) -> Footprint? { footprint(try plan?.shape(id)) }
fn mount_in(plan: Plan?) -> Mount? { (try plan?.shape(bedroom)).mount() }

test "a part moves in whole steps" {
  expect area_of(drag(two_houses(), patio, :body, 14.0, -26.0), patio)?.center
    == Peg { x: 700, y: -30 }
}

test "a window slides along its wall, stops at the end, and can go round the corner" {
  expect mount_in(drag(two_houses(), bedroom, :body, 30.0, -100.0))?.along == 440
  expect mount_in(drag(two_houses(), bedroom, :body, 200.0, -390.0))?.along == 680
  turned = mount_in(drag(two_houses(), bedroom, :body, -200.0, -450.0))
  expect turned?.wall == :north and turned?.along == 140
}

test "a window can't be dragged onto another" {
  plan = plus(two_houses(), sites.window(new_home, :east, 280, along: 600))
  expect drag(plan, bedroom, :body, 0.0, -200.0) is none
}

test "resizing a house leaves its far corner and its windows where they were" {
  // The southeast corner is the east wall's left one.
  after = drag(two_houses(), new_home, :corner(2), 0.0, 600.0)
  expect area_of(after, new_home)
    == Footprint { center: Peg { x: -300, y: 100 }, width: 600, depth: 1000 }
  expect mount_in(after)?.along == 540
  expect drag(two_houses(), new_home, :corner(2), 0.0, 50.0) is none
}

test "a corner that's dragged past its opposite leaves the smallest size" {
  expect area_of(drag(two_houses(), patio, :corner(0), 5000.0, 5000.0), patio)
    == Footprint { center: Peg { x: 815, y: 75 }, width: 100, depth: 100 }
}

test "turning sticks to a round angle" {
  expect area_of(drag(two_houses(), new_home, :turn, 700.0, 30.0), new_home)?.angle == 90
  expect area_of(drag(two_houses(), new_home, :turn, -422.8, -1000.0), new_home)?.angle == 353
}

test "a fence's end joins another's" {
  plan = plus(plus(two_houses(), sites.fence(203, 180)), sites.fence(400, 180))
  expect drag(plan, 6, :end(:start), 230.0, -990.0)?.shape(6) is some(:fence(fence))
    and fence.from == Peg { x: 203, y: -1000 }
}

test "a handle that's dropped where it is changes nothing" (angle: u8) {
  var plan = plus(plus(two_houses(), sites.tree(:evergreen)), sites.fence(400, 180))
  if edit footprint(edit plan.parts[new_home].shape) is some(area) {
    area.angle = Int(angle) / 5 * 5
  }

  for id, part in plan.parts {
    for (grip, at) in handles(part.shape) + [(Grip.body, point(0.0, 0.0))] {
      expect dragged(plan, id, grip, at, at) == plan
    }
  }
}
