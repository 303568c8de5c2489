// What dragging a part, or one of its handles, does to the plan.
import ./buildable { flaw_in }
import ./geometry { Frame, Point, point }
import ./measures { Anchor, Measure, footprint, mount_of, peg }
import ./parts { Degrees, House, Id, Length, Mount, Peg, Shape, Wall, snapped }
import ./site_plan { Plan }

// Things move by this many centimeters at a time.
pub const step = 10

// A fence's end jumps to another's when it's this close, so that no gap is left between them.
const fence_magnet = 40.0
const turning_arm = 130.0

pub type Grip = body | corner(Size) | turn | end(Anchor) | crown

pub fn handles(shape: Shape) -> List<(Grip, Point)> {
  if footprint(shape) is some(area) {
    outline = area.rectangle()
    corners = List.filled_by(4, i => (Grip.corner(i), outline.corners()[i]))
    return corners + [(Grip.turn, outline.frame.at(outline.width / 2.0, -turning_arm))]
  }

  match shape {
    :fence(fence) => [(:end(:start), fence.from.point()), (:end(:end), fence.to.point())]
    :tree(tree) => [(:crown, tree.trunk.point() + point(F64(tree.spread) / 2.0, 0.0))]
    else => []
  }
}

// Returns the plan after a drag between two points, or none if that couldn't be built.
pub fn dragged(plan: Plan, id: Id, grip: Grip, from: Point, to: Point) -> Plan? {
  var shape = try plan.shape(id), after = plan
  match grip {
    :body => move(plan, edit shape, to - from)
    :corner(index) => resize(edit shape, index, to)
    :turn => if edit footprint(edit shape) is some(area) {
      area.angle = bearing(to - area.center.point())
    }
    :end(anchor) => if edit peg(edit shape, anchor) is some(end) {
      end = fence_peg(plan, to, except: id)
    }
    :crown => if edit shape is :tree(tree) {
      tree.spread = Measure.spread.nearest(snapped((to - tree.trunk.point()).length() * 2.0, step))
    }
  }

  after.reshape(id, shape)
  if grip is :corner(_) and not hold_mounts_still(plan, edit after, id) { return none }
  if flaw_in(after) is none { after } else { none }
}

fn move(plan: Plan, edit shape: Shape, by: Point) {
  offset = Peg.near(by, step).point()
  for anchor in Anchor.all {
    if edit peg(edit shape, anchor) is some(at) { at = Peg.near(at.point() + offset) }
  }

  if edit mount_of(edit shape) is some(mount) and plan.house(mount.house) is some(house) {
    mount = mounted_near(house, mount, house.apron(mount, 0.0).center() + by)
  }
}

// Puts a window or a balcony on the nearest of its house's walls, centered on `place` if it fits.
pub fn mounted_near(house: House, mount: Mount, place: Point) -> Mount {
  wall = Wall.all.min_by(it => distance_to_wall(house, it, place).ordered_bits()) else mount.wall
  wanted = house.wall_frame(wall).locate(place).x - F64(mount.width) / 2.0

  // On its own wall it moves in whole steps, even if it began between two.
  start = if wall == mount.wall { mount.along } else { 0 }
  along = start + snapped(wanted - F64(start), step)
  Mount { ..mount, wall, along: along.clamp(0, max(0, house.wall_length(wall) - mount.width)) }
}

fn distance_to_wall(house: House, wall: Wall, place: Point) -> F64 {
  whole = Mount { house: 0, wall, along: 0, width: house.wall_length(wall) }
  house.apron(whole, 0.0).distance_to(place)
}

// The opposite corner stays where it is.
fn resize(edit shape: Shape, corner: Size, to: Point) {
  (across, down) = if shape is :house(_) {
    (Measure.house_width, Measure.house_depth)
  } else {
    (Measure.patio_width, Measure.patio_depth)
  }

  if edit footprint(edit shape) is some(area) {
    outline = area.rectangle()
    fixed = Frame { ..outline.frame, origin: outline.corners()[(corner + 2) % 4] }
    signs =
      point(if corner is 1 | 2 { 1.0 } else { -1.0 }, if corner is 2 | 3 { 1.0 } else { -1.0 })
    size = fixed.locate(to) * signs
    (area.width, area.depth) =
      (across.nearest(snapped(size.x, step)), down.nearest(snapped(size.y, step)))
    area.center =
      Peg.near(fixed.at(F64(area.width) * signs.x / 2.0, F64(area.depth) * signs.y / 2.0))
  }
}

// A window is measured from a corner, so when that corner moves, it has to be measured again.
// Returns false if the corner has been pushed past one.
fn hold_mounts_still(before: Plan, edit after: Plan, id: Id) -> Bool {
  (some(was), some(house)) = (before.house(id), after.house(id)) else return true
  for _, edit part in after.parts {
    if edit mount_of(edit part.shape) is some(mount) and mount.house == id {
      left_edge = was.apron(mount, 0.0).frame.origin
      mount.along =
        Length.of(snapped(house.wall_frame(mount.wall).locate(left_edge).x, 1)) else return false
    }
  }

  true
}

// Degrees clockwise from north, which stick to each multiple of 15.
fn bearing(heading: Point) -> Degrees {
  degrees = snapped(heading.x.atan2(-heading.y).to_degrees(), 1)
  rounder = snapped(F64(degrees), 15)
  (if (degrees - rounder).abs() <= 3 { rounder } else { degrees }).floor_mod(360)
}

// Where the end of a fence goes when it's put near `place`.
pub fn fence_peg(plan: Plan, place: Point, except: Id? = none) -> Peg {
  for id, part in plan.parts {
    :fence(fence) = part.shape else continue
    for end in [fence.from, fence.to] {
      if id != except and (end.point() - place).length() <= fence_magnet { return end }
    }
  }

  Peg.near(place, step)
}
