// Points, lines and rectangles. Every length is in centimeters. On the plan, x runs east and y runs
// south, as it does on a screen, and z is the height above the ground.
import vectors { Vec2, Vec3 }

pub type Point = Vec2<F64>
pub type Point3 = Vec3<F64>

// Things that are closer than this count as touching, so that rounding opens no gaps between them.
pub const tolerance = 0.001

pub fn point(x: F64, y: F64) -> Point { Vec2 { x, y } }

pub fn raised(ground: Point, height: F64) -> Point3 { Vec3 { x: ground.x, y: ground.y, z: height } }

// A straight line in space. A place on it is a fraction, from 0 at its start to 1 at its end.
pub data Line { from: Point3, to: Point3 }

pub fn Line.at(self, fraction: F64) -> Point3 { @from.mix(@to, fraction) }
pub fn Line.length(self) -> F64 { (@to - @from).length() }

// A pair of axes on the plan. `along` has a length of 1, and `out` is a quarter turn clockwise.
pub data Frame { origin: Point, along: Point }

pub fn Frame.turned(origin: Point, degrees: F64) -> Frame {
  Frame { origin, along: point(degrees.to_radians().cos(), degrees.to_radians().sin()) }
}

pub fn Frame.out(self) -> Point { @along.perpendicular() }
pub fn Frame.degrees(self) -> F64 { @along.y.atan2(@along.x).to_degrees() }

pub fn Frame.at(self, along: F64, out: F64) -> Point { @origin + @along * along + @out() * out }

// The opposite of `at`: how far along and how far out a point is.
pub fn Frame.locate(self, place: Point) -> Point {
  point((place - @origin).dot(@along), (place - @origin).dot(@out()))
}

// It reaches `width` along its frame from the origin, and `depth` out.
pub data Rectangle { frame: Frame, width: F64, depth: F64 }

// A rectangle that's square to this frame, and begins at the point `along` and `out`.
pub fn Frame.rectangle_at(self, along: F64, out: F64, width: F64, depth: F64) -> Rectangle {
  Rectangle { frame: Frame { ..self, origin: @at(along, out) }, width, depth }
}

pub fn Rectangle.center(self) -> Point { @frame.at(@width / 2.0, @depth / 2.0) }

// The corners go clockwise from the origin.
pub fn Rectangle.corners(self) -> List<Point> {
  [@frame.origin, @frame.at(@width, 0.0), @frame.at(@width, @depth), @frame.at(0.0, @depth)]
}

pub fn Rectangle.edges(self) -> List<Run> {
  corners = @corners()
  List.filled_by(4, i => Run { from: corners[i], to: corners[(i + 1) % 4] })
}

// How far a point is from the rectangle, which is 0 for one that's inside.
pub fn Rectangle.distance_to(self, place: Point) -> F64 {
  local = @frame.locate(place)
  (local - point(local.x.clamp(0.0, @width), local.y.clamp(0.0, @depth))).length()
}

// Whether any of a run is in the rectangle, or touches it. If not, the run is wholly beyond one of
// its edges, or all of its corners are to one side of the run.
pub fn Rectangle.meets(self, run: Run) -> Bool {
  (from, to) = (@frame.locate(run.from), @frame.locate(run.to))
  (low, high) = (point(0.0, 0.0) - tolerance, point(@width, @depth) + tolerance)
  corners = [low, point(high.x, low.y), high, point(low.x, high.y)]
  Bounds.around([from, to]).gap_to(Bounds { low, high }) == 0.0
    and corners.any(corner => (to - from).cross(corner - from) <= 0.0)
    and corners.any(corner => (to - from).cross(corner - from) >= 0.0)
}

// The straight run on the plan that a fence, a screen or a wall stands on.
pub data Run { from: Point, to: Point }

pub fn Run.length(self) -> F64 { (@to - @from).length() }
pub fn Run.at(self, fraction: F64) -> Point { @from.mix(@to, fraction) }

// How far along the run a point is level with. It's outside 0 to 1 for one that's past an end.
pub fn Run.fraction_of(self, place: Point) -> F64 {
  (place - @from).dot(@to - @from) / (@to - @from).length_squared()
}

pub fn Run.nearest_to(self, place: Point) -> Point { @at(@fraction_of(place).clamp(0.0, 1.0)) }

pub fn Run.distance_to(self, place: Point) -> F64 { (place - @nearest_to(place)).length() }

// Where a line passes over a run, as a fraction of each, and how high the line is there.
pub data Crossing { on_line: F64, on_run: F64, height: F64 }

pub fn Run.crossing(self, line: Line) -> Crossing? {
  (heading, run) = (line.to.xy() - line.from.xy(), @to - @from)
  turn = heading.cross(run)
  if turn.abs() < tolerance { return none }

  gap = @from - line.from.xy()
  (on_line, on_run) = (gap.cross(run) / turn, gap.cross(heading) / turn)
  if not is_fraction(on_line) or not is_fraction(on_run) { return none }
  Crossing { on_line, on_run, height: line.at(on_line).z }
}

fn is_fraction(number: F64) -> Bool { -1e-9 <= number <= 1.0 + 1e-9 }

// An upright box on the plan, which is a quick way to tell that two things are far apart.
pub data Bounds { low: Point, high: Point }

pub fn Bounds.around(points: [Point]) -> Bounds {
  require not points.is_empty()

  var bounds = Bounds { low: points[0], high: points[0] }
  for place in points { bounds = bounds.joined(Bounds { low: place, high: place }) }
  bounds
}

pub fn Bounds.joined(self, other: Bounds) -> Bounds {
  Bounds { low: @low.min(other.low), high: @high.max(other.high) }
}

pub fn Bounds.gap_to(self, other: Bounds) -> F64 {
  (@low - other.high).max(other.low - @high).max(point(0.0, 0.0)).length()
}

// Returns evenly spaced numbers that include both ends, and are no more than `spacing` apart.
pub fn spread(from: F64, to: F64, spacing: F64) -> List<F64> {
  gaps = ((to - from) / spacing).ceil().to_int_clamped(0, 1000)
  if gaps == 0 { return [(from + to) / 2.0] }
  List.filled_by(gaps + 1, i => from + (to - from) * F64(i) / F64(gaps))
}

const compass_points = [
  "east", "southeast", "south", "southwest", "west", "northwest", "north", "northeast",
]

// The nearest of the eight points of the compass.
pub fn compass(heading: Point) -> Str {
  eighths = (heading.y.atan2(heading.x).to_degrees() / 45.0).round().to_int_clamped(-4, 4)
  compass_points[eighths.floor_mod(8)]
}
