// A cross section: the upright slice through a site that a line of sight lies in. A point in it has
// the distance along the ground from the eye as its x, and the height as its y.
import ./geometry { Bounds, Frame, Line, Point, Point3, Run, point, raised }
import ./obstacles { Season, obstacles_of }
import ./parts { Id }
import ./places { Place }
import ./sight { Scene, Verdict }
import ./site_plan { Plan }
import ./solids { Block, Crown, Panel, Solid }
import ./survey { Sight }

// The slice goes on this far past each end of the line.
const overshoot = 3000.0
const paving_thickness = 10.0

pub type Cut =
  | polygon(List<Point>)
  | upright(x: F64, bottom: F64, top: F64)
  | ellipse(center: Point, half_width: F64, half_height: F64)

// What the slice cuts out of one part.
pub data Slice { id: Id, cut: Cut }

// One of the two people: their eye or the point where they're seen, and the floor under them. If
// they're indoors, `glass` is the sill and the head of their window, and `obscured_to` is the
// height that any obscured glass reaches.
pub data End { id: Id, at: Point, floor: F64, glass: (Point, Point)?, obscured_to: F64? = none }

pub data Section { viewer: End, target: End, slices: List<Slice>, verdict: Verdict }

// Returns none if either place has gone.
pub fn Section.along(plan: Plan, sight: Sight, season: Season) -> Section? {
  line = sight.line
  scene = Scene.of(plan)
  (viewer, target) = (try scene.places.get(sight.viewer), try scene.places.get(sight.target))

  // A line that goes straight down has no heading, and any slice will do for it.
  along = (line.to.xy() - line.from.xy()).normalize() else point(1.0, 0.0)
  frame = Frame { origin: line.from.xy(), along }
  solids = scene.obstacles.map(obstacle => (obstacle.id, obstacle.solid)) + pavings(plan)
  far_end = frame.locate(line.to.xy()).x + overshoot
  Section {
    viewer: end_at(frame, line, viewer, line.from),
    target: end_at(frame, line, target, line.to),
    slices: solids.filter_map(((id, solid)) => Slice {
      id,
      cut: try cut_of(solid, frame, far_end),
    }),
    verdict: scene.outlook(viewer, target, season).verdict(line),
  }
}

// Where the line is stopped, if something stops it.
pub fn Section.stop(self) -> Point? { @viewer.at.mix(@target.at, try @verdict.stopped_at()) }

// Where a house's slice begins and ends along the ground.
pub fn Section.span_of(self, house: Id) -> (F64, F64)? {
  :polygon(corners) = (try @slices.first_where(slice => slice.id == house)).cut else return none
  bounds = Bounds.around(corners)
  (bounds.low.x, bounds.high.x)
}

fn pavings(plan: Plan) -> List<(Id, Solid)> {
  var solids = List<(Id, Solid)>()
  for id, part in plan.parts {
    :patio(patio) = part.shape else continue
    solids.push(
      (id, :block(Block(patio.footprint.rectangle(), -paving_thickness, F64(patio.floor), 0.0)))
    )
  }

  solids
}

fn end_at(frame: Frame, line: Line, place: Place, at: Point3) -> End {
  var end = End {
    id: place.id,
    at: point(frame.locate(at.xy()).x, at.z),
    floor: place.floor,
    glass: none,
  }

  if place.opening is some(opening) and opening.passed_at(line) is some(fraction) {
    x = frame.locate(line.at(fraction).xy()).x
    end.glass = (point(x, opening.bottom), point(x, opening.top))
    if opening.clear_from > opening.bottom { end.obscured_to = opening.clear_from }
  }

  end
}

fn cut_of(solid: Solid, frame: Frame, far_end: F64) -> Cut? {
  match solid {
    :block(block) => cut_block(block, frame, far_end)
    :panel(panel) => cut_panel(panel, frame, far_end)
    :crown(crown) => cut_crown(crown, frame)
  }
}

// It starts from a sheet that's larger than any house, and trims that to each face in turn.
fn cut_block(block: Block, frame: Frame, far_end: F64) -> Cut? {
  var outline: List<Point> = [
    point(-overshoot, -100.0),
    point(far_end, -100.0),
    point(far_end, 5000.0),
    point(-overshoot, 5000.0),
  ]
  for face in block.faces {
    outline = trimmed(outline, place => face.clearance(raised(frame.at(place.x, 0.0), place.y)))
  }

  if outline.size < 3 { none } else { :polygon(outline) }
}

// Keeps the part of a convex outline where `clearance` isn't positive.
fn trimmed(outline: [Point], clearance: fn(Point) -> F64) -> List<Point> {
  var kept = List<Point>()
  for i, corner in outline {
    next = outline[(i + 1) % outline.size]
    (here, there) = (clearance(corner), clearance(next))
    if here <= 0.0 { kept.push(corner) }
    if here * there < 0.0 { kept.push(corner.mix(next, here / (here - there))) }
  }

  kept
}

fn cut_panel(panel: Panel, frame: Frame, far_end: F64) -> Cut? {
  ground = Line {
    from: raised(frame.at(-overshoot, 0.0), 0.0),
    to: raised(frame.at(far_end, 0.0), 0.0),
  }

  crossing = try panel.run.crossing(ground)
  :upright(frame.locate(panel.run.at(crossing.on_run)).x, panel.bottom, panel.top)
}

fn cut_crown(crown: Crown, frame: Frame) -> Cut? {
  local = frame.locate(crown.center.xy())
  aside = local.y / crown.radius
  if aside.abs() >= 1.0 { return none }
  scale = (1.0 - aside * aside).sqrt()
  :ellipse(point(local.x, crown.center.z), crown.radius * scale, crown.half_height * scale)
}
