// Tells when every line between two patches of ground is closed, from the lines between their
// corners alone. That works because each solid is convex: if one stops all of those lines, it stops
// all that lie between them too.
import ./geometry { Line, Point3, Rectangle, raised, tolerance }
import ./joints { Joint }
import ./obstacles { deck_thickness }
import ./places { Opening }
import ./sight { Outlook }
import ./solids { Panel, Solid }

// A level rectangle, `height` above the ground.
pub data Patch { area: Rectangle, height: F64 }

// All of the lines from a point in one patch to a point in the other.
pub data Bundle { eyes: Patch, bodies: Patch }

fn Patch.corners(self) -> List<Point3> {
  Rectangle { frame, width, depth } = @area
  var corners: List<Point3> = [raised(frame.origin, @height)]
  if width > 0.0 { corners.push(raised(frame.at(width, 0.0), @height)) }
  if depth > 0.0 { corners.push(raised(frame.at(0.0, depth), @height)) }
  if width > 0.0 and depth > 0.0 { corners.push(raised(frame.at(width, depth), @height)) }
  corners
}

fn Patch.span(self) -> F64 { max(@area.width, @area.depth) }

// The piece between two fractions of the way along its longer side.
fn Patch.piece(self, from: F64, to: F64) -> Patch {
  Rectangle { frame, width, depth } = @area
  area = if width >= depth {
    frame.rectangle_at(width * from, 0.0, width * (to - from), depth)
  } else {
    frame.rectangle_at(0.0, depth * from, width, depth * (to - from))
  }

  Patch { area, height: @height }
}

// The lines from each corner to each corner.
pub fn Bundle.edges(self) -> List<Line> {
  bodies = @bodies.corners()
  @eyes.corners().flat_map(from => bodies.map(to => Line { from, to }))
}

// The longest side of either patch.
pub fn Bundle.span(self) -> F64 { max(@eyes.span(), @bodies.span()) }

fn Bundle.piece(self, from: F64, to: F64) -> Bundle {
  if @eyes.span() >= @bodies.span() {
    Bundle { eyes: @eyes.piece(from, to), bodies: @bodies }
  } else {
    Bundle { eyes: @eyes, bodies: @bodies.piece(from, to) }
  }
}

pub fn Bundle.halves(self) -> List<Bundle> { [@piece(0.0, 0.5), @piece(0.5, 1.0)] }

// The edges that its halves have, and it hasn't.
pub fn Bundle.middle_edges(self) -> List<Line> { @piece(0.5, 0.5).edges() }

// Whether there's one reason that closes all of a bundle's lines. If not, they may be open or not.
pub fn shuts(outlook: Outlook, joints: [Joint], bundle: Bundle) -> Bool {
  edges = bundle.edges()
  (viewer, target) = (outlook.viewer.opening, outlook.target.opening)
  if is_walled(viewer, target, edges) or is_out_of_reach(edges, outlook.reach) { return true }

  lines = outdoor_parts(viewer, target, edges) else return false
  outlook.obstacles.any(obstacle => stops_all(obstacle.solid, lines))
    or joints.any(joint => joint.stops_all(lines))
}

// A line is at least as long as the way that it goes in any one direction.
fn is_out_of_reach(edges: [Line], reach: Int) -> Bool {
  var total = edges[0].to - edges[0].from
  for edge in edges[1..] { total = total + (edge.to - edge.from) }
  heading = total.normalize_or_zero()
  edges.all(edge => (edge.to - edge.from).dot(heading) > F64(reach) + 0.5)
}

// The ways in which a line can miss a window's clear glass.
type Miss = behind | left | right | under | over | none_is_clear

fn is_walled(viewer: Opening?, target: Opening?, edges: [Line]) -> Bool {
  Miss.all.any(miss => {
    (viewer is some(glass) and edges.all(edge => misses(glass, miss, edge.from, edge.to)))
      or (target is some(glass) and edges.all(edge => misses(glass, miss, edge.to, edge.from)))
  })
}

// The place where the line passes the wall is left multiplied by `span`. Each test is then linear
// in each end, even where a bundle has some lines that never reach the wall.
fn misses(glass: Opening, miss: Miss, indoors: Point3, other: Point3) -> Bool {
  (near, far) = (glass.frame.locate(indoors.xy()), glass.frame.locate(other.xy()))
  span = far.y - near.y
  (along, height) = (near.x * far.y - far.x * near.y, indoors.z * far.y - other.z * near.y)
  match miss {
    :behind => far.y < 0.0
    :left => along < -tolerance * span
    :right => along > (glass.width + tolerance) * span
    :under => height <= (glass.clear_from + tolerance) * span
    :over => height >= (glass.top - tolerance) * span
    :none_is_clear => glass.clear_from >= glass.top
  }
}

// The stretch of each line that's outside both walls. It's none if one of them has no such stretch.
fn outdoor_parts(viewer: Opening?, target: Opening?, edges: [Line]) -> List<Line>? {
  var lines = List<Line>()
  for edge in edges {
    leaves = if viewer is some(glass) { try glass.passed_at(edge) } else { 0.0 }
    enters = if target is some(glass) { try glass.passed_at(edge) } else { 1.0 }
    if leaves > enters { return none }
    lines.push(Line { from: edge.at(leaves), to: edge.at(enters) })
  }

  lines
}

// A panel stands on the ground or on a deck's edge, so what's just under it is solid too. Without
// that overlap, no bundle that takes in a screen's foot would ever be shut.
fn stops_all(solid: Solid, lines: [Line]) -> Bool {
  cover = if solid is :panel(panel) {
    Solid.panel(Panel { ..panel, bottom: panel.bottom - deck_thickness })
  } else {
    solid
  }

  lines.all(line => cover.entry(line) is not none)
}
