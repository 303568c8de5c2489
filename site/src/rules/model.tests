// Compares the tracing with a slow model that shares none of its geometry. The model walks along a
// line a centimeter at a time, and asks of each point what it's inside.
import ./escape { blocks }
import ./example { example }
import ./geometry { Line, Point3, Run, raised, spread }
import ./lots { cramped_lot, drawn_lot, glazed_lot }
import ./obstacles { Season }
import ./parts { Balcony, Fence, House, Id, Mount, Screens, Shape, Side, Tree, Window }
import ./sight { Outlook, Scene }
import ./site_plan { Plan }
import ./sites { patio, plus, two_houses }

// Where a point is from the middle of a house, before that was turned.
fn unturned(house: House, at: Point3) -> (F64, F64) {
  (x, y) = (at.x - F64(house.footprint.center.x), at.y - F64(house.footprint.center.y))
  angle = F64(house.footprint.angle).to_radians()
  (x * angle.cos() + y * angle.sin(), y * angle.cos() - x * angle.sin())
}

// How far a point is from the left edge of a window or a balcony, and out from its wall.
fn from_mount(house: House, mount: Mount, at: Point3) -> (F64, F64) {
  (x, y) = unturned(house, at)
  (east, south) = (F64(house.footprint.width) / 2.0, F64(house.footprint.depth) / 2.0)
  (along, out) = match mount.wall {
    :north => (east - x, -y - south)
    :east => (south - y, x - east)
    :south => (x + east, y - south)
    :west => (y + south, -x - east)
  }

  (along - F64(mount.along), out)
}

// In each of these, the shape is grown by `slack`, or shrunk if that's negative.
fn is_in_house(house: House, at: Point3, slack: F64) -> Bool {
  (x, y) = unturned(house, at)
  south = F64(house.footprint.depth) / 2.0
  roof = F64(house.eaves) + F64(house.roof) * (1.0 - y.abs() / south)
  x.abs() < F64(house.footprint.width) / 2.0 + slack
    and y.abs() < south + slack
    and at.z < roof + slack
}

fn is_in_deck(house: House, balcony: Balcony, at: Point3, slack: F64) -> Bool {
  (along, out) = from_mount(house, balcony.mount, at)
  -slack < along < F64(balcony.mount.width) + slack
    and -slack < out < F64(balcony.depth) + slack
    and -slack < F64(balcony.mount.floor) - at.z < 20.0 + slack
}

// A screen or a fence is taken to be just thick enough that no step can pass through it.
fn is_in_screen(house: House, balcony: Balcony, at: Point3, slack: F64) -> Bool {
  (along, out) = from_mount(house, balcony.mount, at)
  (width, depth, above) =
    (F64(balcony.mount.width), F64(balcony.depth), at.z - F64(balcony.mount.floor))
  on_right = (along - width).abs() < 0.6 and -slack < out < depth + slack
  on_front = (out - depth).abs() < 0.6 and -slack < along < width + slack
  on_left = along.abs() < 0.6 and -slack < out < depth + slack
  Screens { left, front, right } = balcony.screens
  [(on_left, left), (on_front, front), (on_right, right)].any(
    ((is_on, height)) => is_on and height > 0 and -slack < above < F64(height) + slack
  )
}

fn is_in_fence(fence: Fence, at: Point3, slack: F64) -> Bool {
  (dx, dy) = (F64(fence.to.x - fence.from.x), F64(fence.to.y - fence.from.y))
  (x, y, length) = (at.x - F64(fence.from.x), at.y - F64(fence.from.y), dx.hypot(dy))
  ((x * dy - y * dx) / length).abs() < 0.6
    and -slack < (x * dx + y * dy) / length < length + slack
    and at.z < F64(fence.height) + slack
}

fn is_in_crown(tree: Tree, at: Point3, slack: F64) -> Bool {
  aside =
    (at.x - F64(tree.trunk.x)).hypot(at.y - F64(tree.trunk.y)) / (F64(tree.spread) / 2.0 + slack)
  above = (at.z - F64(tree.height + tree.clearance) / 2.0)
    / (F64(tree.height - tree.clearance) / 2.0 + slack)
  aside.hypot(above) < 1.0
}

fn is_inside(plan: Plan, shape: Shape, at: Point3, season: Season, slack: F64) -> Bool {
  match shape {
    :house(house) => is_in_house(house, at, slack)
    :balcony(balcony) => plan.house(balcony.mount.house) is some(house)
      and (is_in_deck(house, balcony, at, slack) or is_in_screen(house, balcony, at, slack))
    :fence(fence) => is_in_fence(fence, at, slack)
    :tree(tree) =>
      (season == :summer or tree.foliage == :evergreen) and is_in_crown(tree, at, slack)
    else => false
  }
}

// If this place is a window, whether a point is in its room, and whether it's in the wall or
// the obscured glass.
fn room_test(plan: Plan, id: Id, at: Point3, slack: F64) -> (Bool, Bool) {
  some(:window(window)) = plan.shape(id) else return (false, false)
  (along, out) = from_mount(plan.house(window.mount.house) else panic("no house"), window.mount, at)
  height = at.z - F64(window.mount.floor)
  is_glass = slack < along < F64(window.mount.width) - slack
    and F64(window.sill) + slack < height < F64(window.head) - slack
    and height > F64(window.obscured) + slack
  (out < 0.0, out.abs() < 0.6 and not is_glass)
}

fn is_blocked(plan: Plan, ends: [Id], line: Line, season: Season, slack: F64) -> Bool {
  steps = line.length().ceil().to_int_clamped(1, 5000)
  homes = ends.filter(id => plan.shape(id) is some(:window(_))).map(id => plan.home_of(id))
  for step in 0..=steps {
    at = line.at(F64(step) / F64(steps))
    tests = ends.map(id => room_test(plan, id, at, slack))
    if tests.any(((_, is_wall)) => is_wall) { return true }
    if tests.any(((is_indoors, _)) => is_indoors) { continue }
    if plan.parts.any(
      (id, part) => not homes.has(id) and is_inside(plan, part.shape, at, season, slack)
    ) {
      return true
    }
  }

  false
}

test "a line is open just when the model finds nothing on it" (
  turns: (u8, u8, u8),
  season: Season,
  pick: u16,
) {
  var plan = example()
  plan.settings.reach = 3000
  for i, id in plan.parts.keys().filter(it => plan.house(it)?.is_new == true) {
    if edit plan.parts[id].shape is :house(house) {
      house.footprint.angle = [turns.0, turns.1, turns.2][i]
    }
  }

  scene = Scene.of(plan)
  viewers = scene.places.values().filter(place => place.is_lookout)
  viewer = viewers[Int(pick) % viewers.size]
  for _, target in scene.places {
    outlook = scene.outlook(viewer, target, season)
    lines =
      outlook.lines().filter(line => line.length() < 3000.0 and faces(plan, target.id, line.from))
    if target.home == viewer.home or lines.is_empty() { continue }
    expect agrees(plan, outlook, lines[Int(pick) * 31 % lines.size], season)
  }
}

test "the model agrees on drawn lots, whose balconies have screens" (seed: u32, season: Season) {
  expect_agreement(drawn_lot(seed), seed, season)
}

test "the model agrees on drawn lots with obscured glass" (seed: u32, season: Season) {
  expect_agreement(glazed_lot(seed), seed, season)
}

fn expect_agreement(take plan: Plan, pick: Int, season: Season) {
  plan.settings.reach = 3000
  scene = Scene.of(plan)
  for _, viewer in scene.places {
    for _, target in scene.places {
      if not viewer.is_lookout or target.home == viewer.home { continue }
      outlook = scene.outlook(viewer, target, season)
      lines = outlook.lines().filter(line => faces(plan, target.id, line.from))
      if lines.is_empty() { continue }
      expect agrees(plan, outlook, lines[pick % lines.size], season)
    }
  }
}

test "the model agrees on each side of a balcony, and at the top of its screen" {
  // Each patio is seen across just one side, and some lines to it clear 1.4 m there.
  (x, y) = each((75, 700), (700, 0), (75, -700))
  screens = each(Screens { left: 140 }, Screens { front: 140 }, Screens { right: 140 })
  var plan = plus(two_houses(), sites.balcony())
  if edit plan.parts[5].shape is :balcony(balcony) { balcony.screens = screens }
  plan.reshape(patio, sites.square_patio(x, y, 100))
  scene = Scene.of(plan)
  outlook = scene.outlook(scene.places[5], scene.places[patio], :winter)
  expect outlook.lines().all(line => agrees(plan, outlook, line, :winter))

  across = if y > 0 { screens.left } else if y < 0 { screens.right } else { screens.front }
  expect outlook.lines().all(line => outlook.sees(line)) == (across == 0)
}

// A line that passes within a few centimeters of an edge may go either way.
fn agrees(plan: Plan, outlook: Outlook, line: Line, season: Season) -> Bool {
  (ends, is_open) = ([outlook.viewer.id, outlook.target.id], outlook.sees(line))
  is_blocked(plan, ends, line, season, if is_open { -8.0 } else { 8.0 }) != is_open
}

// The model only knows the wall that a window is in, so it leaves out eyes that are behind that.
fn faces(plan: Plan, target: Id, eye: Point3) -> Bool { not room_test(plan, target, eye, 0.0).0 }

// Some points all through the part, if it's one that can block a way out. A house is tried at each
// of the points `near` instead, since it's too large to fill.
fn points_of(plan: Plan, shape: Shape, near: [Point3]) -> List<Point3> {
  match shape {
    :house(house) => near.filter(at => is_in_house(house, at, 0.0))
    :fence(fence) => points_on(fence.run(), 0, fence.height)
    :balcony(balcony) => {
      house = plan.house(balcony.mount.house) else panic("no house")
      deck = house.apron(balcony.mount, F64(balcony.depth))
      Side.all
        .filter(side => balcony.screens.on(side) > 0)
        .flat_map(side => points_on(side.run(deck), balcony.mount.floor, balcony.screens.on(side)))
    }
    else => []
  }
}

fn points_on(run: Run, floor: Int, height: Int) -> List<Point3> {
  spread(0.0, 1.0, 4.0 / run.length()).flat_map(
    part => spread(F64(floor), F64(floor + height), 20.0).map(z => raised(run.at(part), z))
  )
}

// Whether a part is in the space in front of a window, once that's been grown by `slack`.
pub fn is_in_way_out(plan: Plan, shape: Shape, window: Window, slack: F64) -> Bool {
  (mount, home) = (window.mount, plan.house(window.mount.house) else panic("no house"))
  if shape is :house(house)
      and house.footprint.rectangle()
        .corners()
        .all(corner => from_mount(home, mount, raised(corner, 0.0)).1 < 9.999) {
    return false
  }

  (bottom, top) = (F64(mount.floor + window.sill) - slack, F64(mount.floor + window.head) + slack)
  (width, wall) = (F64(mount.width), home.apron(mount, 0.0).frame)
  near = spread(-slack, width + slack, 4.0).flat_map(along => {
    spread(-slack, 90.0 + slack, 4.0)
      .flat_map(out => [bottom, top].map(z => raised(wall.at(along, out), z)))
  })

  points_of(plan, shape, near).any(at => {
    (along, out) = from_mount(home, mount, at)
    -slack <= along <= width + slack and -slack <= out <= 90.0 + slack and bottom <= at.z <= top
  })
}

test "a part blocks a way out just when the model finds it there" (seed: u32) {
  plan = cramped_lot(seed)
  for _, opening in plan.parts {
    :window(window) = opening.shape else continue
    for _, part in plan.parts {
      is_in_the_way = blocks(plan, part.shape, window)
      expect is_in_way_out(plan, part.shape, window, if is_in_the_way { 8.0 } else { -0.1 })
        == is_in_the_way
    }
  }
}
