// Small sites for the tests, with round numbers that can be worked out by hand.
import ./parts {
  Balcony, Fence, Foliage, Footprint, House, Id, Mount, Part, Patio, Peg, Shape, Tree, Wall, Window,
}
import ./site_plan { Plan }
import ./sweep { Sweep }

pub const new_home = 1
pub const bedroom = 2
pub const neighbor = 3
pub const patio = 4

// On a site from `facing_kitchen`, it takes the patio's place.
pub const kitchen = 4

const large_home = house(-300, depth: 800, eaves: 560, roof: 200)

// The new home's east wall is at x = 0, and its window runs from y = -60 to 60. So the eyes are at
// x = -60. People on the patio are from x = 540 to 840, and from y = -100 to 100.
pub fn two_houses(floor: Int = 280) -> Plan {
  var plan = Plan.empty()
  plan.add(Part { name: "New", shape: :house(large_home) })
  plan.add(Part { name: "Bedroom", shape: window(new_home, :east, floor) })
  next_door = house(1200, depth: 800, eaves: 560, roof: 200, is_new: false)
  plan.add(Part { name: "No. 9", shape: :house(next_door) })
  footprint = Footprint { center: Peg { x: 690, y: 0 }, width: 350, depth: 250 }
  plan.add(Part { name: "Patio", shape: :patio(Patio { footprint, home: neighbor }) })
  plan
}

// A new home that's 6 m square, with the same bedroom as in `two_houses`, and a limit of 3 m.
pub fn lone_home() -> Plan {
  plan = plus(limited(Plan.empty(), 300), :house(house(-300)), "Home")
  plus(plan, window(new_home, :east, 280, along: 240), "Bedroom")
}

// The bedroom looks over a fence into a patio.
pub fn fence_site() -> Plan {
  plan = plus(lone_home(), fence(450, 180, from: -600, to: 600), "Fence")
  plus(plan, square_patio(700, 0, 300), "Patio")
}

// The bedroom sees into a patio over both its north edge and its west.
pub fn corner_site() -> Plan { plus(lone_home(), square_patio(600, 190, 300), "Patio") }

// A screen takes a panel on each of two fences, and the nearer has to be the taller.
pub fn staggered_fences() -> Plan {
  plan = plus(two_houses(), fence(450, 180, to: 30))
  plus(plan, fence(500, 180, from: -30))
}

// A fence with a gap in it stands between the bedroom and the patio, halfway unless it's told not
// to.
pub fn behind_a_gap(from: Int, to: Int, x: Int = 240, height: Int = 600) -> Plan {
  plus(plus(two_houses(), fence(x, height, to: from)), fence(x, height, from: to))
}

// It belongs to no house.
pub fn square_patio(x: Int, y: Int, side: Int, angle: Int = 0) -> Shape {
  :patio(Patio { footprint: Footprint { center: Peg { x, y }, width: side, depth: side, angle } })
}

pub fn house(
  x: Int,
  y: Int = 0,
  width: Int = 600,
  depth: Int = 600,
  angle: Int = 0,
  eaves: Int = 540,
  roof: Int = 180,
  is_new: Bool = true,
) -> House {
  House { footprint: Footprint { center: Peg { x, y }, width, depth, angle }, eaves, roof, is_new }
}

pub fn window(house: Id, wall: Wall, floor: Int, along: Int = 340) -> Shape {
  :window(Window { mount: Mount { house, wall, along, width: 120, floor }, sill: 90, head: 210 })
}

// It runs from x = 0 to 150, and from y = -150 to 150.
pub fn balcony() -> Shape {
  mount = Mount { house: new_home, wall: :east, along: 250, width: 300, floor: 280 }
  :balcony(Balcony { mount, depth: 150 })
}

// It runs from north to south, `x` east of the bedroom's wall.
pub fn fence(x: Int, height: Int, from: Int = -1000, to: Int = 1000) -> Shape {
  :fence(Fence { from: Peg { x, y: from }, to: Peg { x, y: to }, height })
}

// It's large enough to hide all of the patio from the bedroom.
pub fn tree(foliage: Foliage, y: Int = 0) -> Shape {
  :tree(Tree { trunk: Peg { x: 260, y }, spread: 480, height: 600, clearance: 50, foliage })
}

pub fn plus(take plan: Plan, shape: Shape, name: Str = "Extra") -> Plan {
  plan.add(Part { name, shape })
  plan
}

pub fn replacing(take plan: Plan, id: Id, shape: Shape) -> Plan {
  plan.reshape(id, shape)
  plan
}

pub fn limited(take plan: Plan, limit: Int) -> Plan {
  plan.settings.screen_limit = limit
  plan
}

pub fn escape_sill_at(take plan: Plan, height: Int) -> Plan {
  plan.settings.escape_sill = height
  plan
}

pub fn margin_at(take plan: Plan, margin: Int) -> Plan {
  plan.settings.safety_margin = margin
  plan
}

pub fn rooms_to(take plan: Plan, depth: Int) -> Plan {
  plan.settings.room_depth = depth
  plan
}

pub fn swept(plan: Plan) -> Sweep {
  var sweep = Sweep(plan)
  while not sweep.waiting.is_empty() { sweep.step() }
  sweep
}

// Two crowns stand halfway between the bedroom and the patio, with a chink between them at y = 10.
pub fn behind_two_maples() -> Plan {
  var plan = two_houses()
  for y in [-230, 251] {
    trunk = Peg { x: 240, y }
    plan =
      plus(plan, :tree(Tree { trunk, spread: 480, height: 600, clearance: 0, foliage: :deciduous }))
  }

  plan
}

// The neighbor's west wall is `gap` from the bedroom, and has a ground-floor kitchen in its middle.
pub fn facing_kitchen(sill: Int, head: Int, gap: Int = 400, width: Int = 600) -> Plan {
  mount = Mount { house: neighbor, wall: :west, along: 240, width: 120 }
  var plan = limited(lone_home(), 240)
  plan = plus(plan, :house(house(gap + width / 2, width: width, is_new: false)), "No. 9")
  plus(plan, :window(Window { mount, sill, head }), "Kitchen")
}

// The bedroom sees a patio to the northeast, and can be shifted south until that's out of reach.
pub fn north_patio() -> Plan {
  var plan = plus(Plan.empty(), :house(large_home), "Home")
  plan = plus(plan, window(new_home, :east, 280), "Bedroom")
  plus(plan, square_patio(900, -750, 300), "North")
}

// That shift brings the bedroom closer to this patio.
pub fn two_patios() -> Plan { plus(north_patio(), square_patio(700, 900, 300), "South") }

// The bedroom and the kitchen are alike, and face each other from 4 m apart, on these floors.
pub fn face_to_face(bedroom_floor: Int = 0, kitchen_floor: Int = 0) -> Plan {
  plan = altering(facing_kitchen(90, 210), bedroom, it => it.mount.floor = bedroom_floor)
  altering(plan, kitchen, it => it.mount.floor = kitchen_floor)
}

pub fn window_of(plan: Plan, id: Id) -> Window {
  some(:window(found)) = plan.shape(id) else panic("it isn't a window")
  found
}

pub fn altering(plan: Plan, id: Id, alter: fn(edit Window)) -> Plan {
  var altered = window_of(plan, id)
  alter(edit altered)
  replacing(plan, id, :window(altered))
}

// The neighbor's house becomes a new home too.
pub fn both_new(take plan: Plan) -> Plan {
  if edit plan.parts[neighbor].shape is :house(it) { it.is_new = true }
  plan
}

pub fn marked(plan: Plan, id: Id) -> Plan { altering(plan, id, it => it.is_escape = true) }

pub fn obscured(plan: Plan, id: Id, height: Int) -> Plan {
  altering(plan, id, it => it.obscured = height)
}

// The home's east wall runs from y = -500 to 500, with one window in its middle.
pub fn deep_home(floor: Int, name: Str = "Bedroom") -> Plan {
  plan = plus(Plan.empty(), :house(house(-300, depth: 1000)), "Home")
  plus(plan, window(new_home, :east, floor, along: 440), name)
}

// The highest lines to the patio slip past the evergreen, and only between the spots.
pub fn past_an_evergreen() -> Plan {
  trunk = Peg { x: 800, y: 300 }
  evergreen = Tree { trunk, spread: 300, height: 700, clearance: 40, foliage: :evergreen }
  plan = plus(limited(lone_home(), 240), square_patio(1100, 500, 300), "Patio")
  plus(plan, :tree(evergreen), "Evergreen")
}
