// The places where a panel ends on another, or on a wall. The two don't overlap, so neither alone
// stops all of a bundle that takes in the joint, however small that bundle is.
import ./geometry { Line, Point, tolerance }
import ./obstacles { Obstacle }
import ./solids { Panel, Solid }

// Two arms reach out from `corner`, the second up to half a turn clockwise from the first. Both are
// solid from `bottom` to `top`.
pub data Joint { corner: Point, first: Point, second: Point, bottom: F64, top: F64 }

pub fn joints_of(obstacles: [Obstacle]) -> List<Joint> {
  claim every one in obstacles {
    every other in obstacles {
      every joint in joints_between(one.solid, other.solid) { has_joint(result, joint) }
    }
  }

  claim every joint in result {
    any one in obstacles {
      any other in obstacles { has_joint(joints_between(one.solid, other.solid), joint) }
    }
  }

  var joints = List<Joint>()
  for one in obstacles {
    for other in obstacles { joints.extend(joints_between(one.solid, other.solid)) }
  }

  joints
}

pub spec fn has_joint(joints: [Joint], wanted: Joint) -> Bool {
  any joint in joints { identical(joint, wanted) }
}

pub fn joints_between(one: Solid, other: Solid) -> List<Joint> {
  :panel(panel) = one else return []
  var joints = List<Joint>()
  for wall in other.walls() {
    if wall == panel { continue }
    for (corner, end) in [(panel.run.from, panel.run.to), (panel.run.to, panel.run.from)] {
      if wall.run.distance_to(corner) > tolerance { continue }
      for far in [wall.run.from, wall.run.to] {
        if (far - corner).length() > tolerance {
          joints.push(joint_of(corner, end - corner, far - corner, panel, wall))
        }
      }
    }
  }

  joints
}

fn joint_of(corner: Point, arm: Point, other_arm: Point, panel: Panel, wall: Panel) -> Joint {
  (first, second) = if arm.cross(other_arm) >= 0.0 { (arm, other_arm) } else { (other_arm, arm) }
  Joint {
    corner,
    first,
    second,
    bottom: max(panel.bottom, wall.bottom),
    top: min(panel.top, wall.top),
  }
}

// Whether the lines all leave the nook between the arms, or all enter it, at a height where both
// are solid. If a bundle's edges do, then so do all of its lines.
pub fn Joint.stops_all(self, lines: [Line]) -> Bool {
  lines.all(line => @solid_stretch(line) is some((from, to)) and @is_way_out(from, to))
    or lines.all(line => @solid_stretch(line) is some((from, to)) and @is_way_out(to, from))
}

// The ends of the part of a line that's between the bottom and the top, from the corner.
fn Joint.solid_stretch(self, line: Line) -> (Point, Point)? {
  (under, over) = (@bottom - line.from.z, @top + tolerance / 2.0 - line.from.z)
  rise = line.to.z - line.from.z
  (start, end) = if rise == 0.0 {
    if under > 0.0 or over < 0.0 { return none }
    (0.0, 1.0)
  } else {
    (max(0.0, min(under / rise, over / rise)), min(1.0, max(under / rise, over / rise)))
  }

  if start > end { return none }
  (line.at(start).xy() - @corner, line.at(end).xy() - @corner)
}

// Whether a step starts in the nook, goes between the tips of the arms, and ends behind the corner.
fn Joint.is_way_out(self, from: Point, to: Point) -> Bool {
  @first.cross(from) > 0.0
    and from.cross(@second) > 0.0
    and (to - from).cross(@first - from) > 0.0
    and (to - from).cross(@second - from) < 0.0
    and @first.cross(to) * @second.length() + to.cross(@second) * @first.length() < 0.0
}
