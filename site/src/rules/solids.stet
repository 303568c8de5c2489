// The shapes that can get in the way of a view, and where a line first meets each.
import ./geometry { Bounds, Line, Point, Point3, Rectangle, Run, point, raised, tolerance }

// One flat side of a block. The block is on the side that `normal` points away from.
pub data Face { through: Point3, normal: Point3 }

// This is positive outside the face, and negative inside it.
pub fn Face.clearance(self, place: Point3) -> F64 { (place - @through).dot(@normal) }

// A house or a balcony's floor, which is the space inside all of its faces.
pub data Block { outline: Rectangle, bottom: F64, eaves: F64, faces: List<Face> }

// A fence or a screen, which has no thickness.
pub data Panel { run: Run, bottom: F64, top: F64 }

// A tree's leaves, which fill an ellipsoid that's round on the plan.
pub data Crown { center: Point3, radius: F64, half_height: F64 }

pub type Solid = block(Block) | panel(Panel) | crown(Crown)

// The roof's ridge runs along the middle of the outline, `rise` above the eaves.
pub fn Block.new(outline: Rectangle, bottom: F64, eaves: F64, rise: F64) -> Block {
  (along, out) = (outline.frame.along, outline.frame.out())
  near = raised(outline.frame.origin, eaves)
  far = raised(outline.frame.at(outline.width, outline.depth), eaves)
  slope = rise / (outline.depth / 2.0)
  Block {
    outline,
    bottom,
    eaves,
    faces: [
      Face { through: near, normal: raised(-along, 0.0) },
      Face { through: near, normal: raised(-out, 0.0) },
      Face { through: far, normal: raised(along, 0.0) },
      Face { through: far, normal: raised(out, 0.0) },
      Face { through: near, normal: raised(-out * slope, 1.0) },
      Face { through: far, normal: raised(out * slope, 1.0) },
      Face { through: raised(near.xy(), bottom), normal: raised(point(0.0, 0.0), -1.0) },
    ],
  }
}

// The fraction of the line at which it first touches the solid, if it does.
pub fn Solid.entry(self, line: Line) -> F64? {
  match self {
    :block(block) => block.entry(line)
    :panel(panel) => panel.entry(line)
    :crown(crown) => crown.entry(line)
  }
}

// Each face cuts off one end of the line, and whatever is left is inside the block.
fn Block.entry(self, line: Line) -> F64? {
  var enters = 0.0, leaves = 1.0
  for face in @faces {
    (start, end) = (face.clearance(line.from) - tolerance, face.clearance(line.to) - tolerance)
    if start > 0.0 and end > 0.0 { return none }
    if start > 0.0 { enters = max(enters, start / (start - end)) }
    if end > 0.0 { leaves = min(leaves, start / (start - end)) }
  }

  if enters <= leaves { enters } else { none }
}

fn Panel.entry(self, line: Line) -> F64? {
  crossing = try @run.crossing(line)
  if @bottom - tolerance <= crossing.height <= @top + tolerance { crossing.on_line } else { none }
}

// Space is squeezed until the crown is a ball with a radius of 1, which leaves a quadratic to
// solve.
fn Crown.entry(self, line: Line) -> F64? {
  radii = raised(point(@radius, @radius), @half_height)
  (start, heading) = ((line.from - @center) / radii, (line.to - line.from) / radii)
  (a, half_b, c) = (heading.length_squared(), start.dot(heading), start.length_squared() - 1.0)
  if c <= 0.0 { return 0.0 }

  discriminant = half_b * half_b - a * c
  if half_b >= 0.0 or discriminant < 0.0 { return none }
  fraction = (-half_b - discriminant.sqrt()) / a
  if fraction <= 1.0 { fraction } else { none }
}

// Its upright sides.
pub fn Solid.walls(self) -> List<Panel> {
  match self {
    :block(block) =>
      block.outline.edges().map(run => Panel { run, bottom: block.bottom, top: block.eaves })
    :panel(panel) => [panel]
    :crown(_) => []
  }
}

pub fn Solid.bounds(self) -> Bounds {
  match self {
    :block(block) => Bounds.around(block.outline.corners())
    :panel(panel) => Bounds.around([panel.run.from, panel.run.to])
    :crown(crown) => Bounds {
      low: crown.center.xy() - crown.radius,
      high: crown.center.xy() + crown.radius,
    }
  }
}
