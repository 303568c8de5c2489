// Traces lines of sight from one place to another.
import ./geometry { Bounds, Frame, Line, tolerance }
import ./obstacles {
  Obstacle, Season, are_obstacles_of, has_obstacle, is_deciduous, obstacle_for, obstacles_of,
  solids_of,
}
import ./parts { Id, Shape }
import ./places { Place, above_the_obscured, is_place, place_of }
import ./site_plan { Plan, Settings }
import ./solids { Block, Solid }

part lemmas/sight

// A house that stands out less than this from a window's wall counts as flush with it. Houses are
// dragged by that much at a time, so two that are turned can seldom be lined up any better.
const least_projection = 10.0

// All that tracing needs from a plan, which is worked out once for all of its pairs.
pub data Scene { settings: Settings, places: Map<Id, Place>, obstacles: List<Obstacle> }

pub fn Scene.of(plan: Plan) -> Scene {
  claim every obstacle in result.obstacles {
    obstacle.loses_leaves == is_deciduous(plan, obstacle.id)
  }

  // Nothing on the plan is left out, and nothing is made up.
  claim identical(result.settings, plan.settings)
  claim every id: Id { identical(result.places.get(id), place_of(plan, id)) }
  claim are_obstacles_of(plan, result.obstacles)

  var places = Map<Id, Place>()
  for id, _ in plan.parts {
    if place_of(plan, id) is some(place) { places[id] = place }
  }

  Scene { settings: plan.settings, places, obstacles: obstacles_of(plan) }
}

// What becomes of a line. `at` is the fraction of it at which it's stopped. A line that misses a
// window's glass is `walled` by that window, and one that meets its obscured glass is `obscured`.
pub type Verdict =
  | seen
  | too_far
  | walled(window: Id, at: F64)
  | obscured(window: Id, at: F64)
  | screened(obstacle: Id, at: F64)

pub fn Verdict.stopped_at(self) -> F64? {
  match self {
    :walled(_, at) | :obscured(_, at) | :screened(_, at) => at
    :seen | :too_far => none
  }
}

// The view from one place toward another in one season, with the obstacles that are near it.
// `reach` is the longest line that counts. It starts as the privacy distance.
pub data Outlook {
  viewer: Place,
  target: Place,
  settings: Settings,
  reach: Int,
  obstacles: List<Obstacle>,
}

// The same view, without the lines that are longer than this.
pub fn Outlook.within(self, reach: Int) -> Outlook { Outlook { ..self, reach: min(@reach, reach) } }

// Whether an obstacle counts in this season, and isn't the house of a window at either end, or
// behind that window's wall.
spec fn could_hide(obstacle: Obstacle, viewer: Place, target: Place, season: Season) -> Bool {
  not (season == :winter and obstacle.loses_leaves)
    and (viewer.opening is none or viewer.home != obstacle.id)
    and (target.opening is none or target.home != obstacle.id)
    and not is_behind(viewer, obstacle.solid)
    and not is_behind(target, obstacle.solid)
}

// Whether a box on the plan touches the one that's around both places. The limit of 10 km is far
// outside any site, and is only there to rule out infinities.
spec fn is_among(box: Bounds, viewer: Place, target: Place) -> Bool {
  both = viewer.bounds.joined(target.bounds)
  -1e6 <= box.low.x <= both.high.x <= 1e6
    and -1e6 <= box.low.y <= both.high.y <= 1e6
    and -1e6 <= both.low.x <= box.high.x <= 1e6
    and -1e6 <= both.low.y <= box.high.y <= 1e6
}

pub fn Scene.outlook(self, viewer: Place, target: Place, season: Season) -> Outlook {
  claim identical(result.viewer, viewer) and identical(result.target, target)
  claim identical(result.settings, @settings) and result.reach == @settings.reach

  // It keeps each obstacle that could come between the two, and none that mustn't count.
  claim every obstacle in @obstacles {
    if could_hide(obstacle, viewer, target, season) and is_among(obstacle.bounds, viewer, target) {
      has_obstacle(result.obstacles, obstacle)
    }
  }

  claim every obstacle in result.obstacles {
    has_obstacle(@obstacles, obstacle) and could_hide(obstacle, viewer, target, season)
  }

  between = viewer.bounds.joined(target.bounds)
  obstacles = @obstacles.filter(obstacle => {
    obstacle.screens_in(season)
      and obstacle.bounds.gap_to(between) < 1.0
      and not is_window_of(viewer, obstacle.id)
      and not is_window_of(target, obstacle.id)
      and not is_behind(viewer, obstacle.solid)
      and not is_behind(target, obstacle.solid)
  })

  Outlook { viewer, target, settings: @settings, reach: @settings.reach, obstacles }
}

// A house doesn't hide what's seen through its own window, where the opening decides instead.
fn is_window_of(place: Place, house: Id) -> Bool {
  place.opening is not none and place.home == house
}

// Nor does a wing that's drawn over that house and shares the wall, though a line touches it.
fn is_behind(place: Place, solid: Solid) -> Bool {
  place.opening is some(opening) and solid is :block(block) and is_flush(block, opening.frame)
}

// Whether a block is behind a wall, or stands out too little from it to count.
pub fn is_flush(block: Block, wall: Frame) -> Bool {
  block.outline.corners().all(it => wall.locate(it).y < least_projection - tolerance)
}

// The length of a line, to the nearest centimeter.
pub fn length_of(line: Line) -> Int { line.length().round().to_int_clamped(0, Int.max_value()) }

pub spec fn is_through_clear_glass(place: Place, line: Line) -> Bool {
  if place.opening is some(opening) {
    opening.passed_at(line) is some(fraction)
      and opening.has(line.at(fraction))
      and not opening.obscures(line.at(fraction))
  }
}

pub fn Outlook.verdict(self, line: Line) -> Verdict {
  claim if result is :screened(id, _) {
    any obstacle in @obstacles { obstacle.id == id }
  }

  claim if result is :seen {
    is_through_clear_glass(@viewer, line) and is_through_clear_glass(@target, line)
  }

  if length_of(line) > @reach { return :too_far }

  // Only the stretch between the two windows is outdoors, where an obstacle could be.
  var leaves = 0.0, enters = 1.0
  if @viewer.opening is some(opening) {
    leaves = opening.passed_at(line) else return :walled(@viewer.id, 0.0)
    if not opening.has(line.at(leaves)) { return :walled(@viewer.id, leaves) }
    if opening.obscures(line.at(leaves)) { return :obscured(@viewer.id, leaves) }
  }

  if @target.opening is some(opening) {
    enters = opening.passed_at(line) else return :walled(@target.id, 1.0)
    if not opening.has(line.at(enters)) { return :walled(@target.id, enters) }
  }

  outdoors = Line { from: line.at(leaves), to: line.at(enters) }
  if first_obstacle(@obstacles, outdoors) is some((id, fraction)) {
    return :screened(id, leaves + (enters - leaves) * fraction)
  }

  if @target.opening is some(opening) and opening.obscures(outdoors.to) {
    return :obscured(@target.id, enters)
  }

  :seen
}

fn first_obstacle(obstacles: [Obstacle], line: Line) -> (Id, F64)? {
  claim (result is none) == every obstacle in obstacles { obstacle.solid.entry(line) is none }
  claim if result is some((id, _)) {
    any obstacle in obstacles { obstacle.id == id }
  }

  var first: (Id, F64)? = none
  for obstacle in obstacles {
    fraction = obstacle.solid.entry(line) else continue
    if first is some((_, nearest)) and nearest <= fraction { continue }
    first = (obstacle.id, fraction)
  }

  first
}

// Every line that's tried, from each eye to each point at which someone could be seen.
pub fn Outlook.lines(self) -> List<Line> {
  claim every to in @target.bodies(@settings) {
    every from in @viewer.eyes(to, @settings) {
      any line in result { identical(line, Line { from, to }) }
    }
  }

  @target.bodies(@settings)
    .flat_map(to => @viewer.eyes(to, @settings).map(from => Line { from, to }))
}

pub fn Outlook.sees(self, line: Line) -> Bool { @verdict(line) is :seen }

pub fn Outlook.open_among(self, lines: [Line]) -> List<Line> { lines.filter(line => @sees(line)) }

// Whether any of its lines is open. It makes no more of them than it has to.
pub fn Outlook.has_open_line(self) -> Bool {
  claim result == any line in @lines() { @sees(line) }

  @target.bodies(@settings)
    .any(to => @viewer.eyes(to, @settings).any(from => @sees(Line { from, to })))
}

// In winter, no line is ever stopped by a tree that loses its leaves.
pub proof fn bare_trees_hide_nothing(plan: Plan, viewer: Place, target: Place, line: Line) {
  claim if Scene.of(plan).outlook(viewer, target, :winter).verdict(line) is :screened(id, _) {
    not is_deciduous(plan, id)
  }
}

// If this place is a window, whether a line passes its wall higher up than its obscured glass.
spec fn clears_obscured_glass(plan: Plan, place: Place, line: Line) -> Bool {
  if plan.shape(place.id) is some(:window(window)) {
    place.opening is some(opening)
      and opening.passed_at(line) is some(fraction)
      and line.at(fraction).z > F64(window.mount.floor + window.obscured)
  }
}

// Nobody sees out through obscured glass, or is seen through it, along any line in any season.
pub proof fn obscured_glass_hides(plan: Plan, from: Id, to: Id, season: Season, line: Line) {
  claim if place_of(plan, from) is some(viewer)
      and place_of(plan, to) is some(target)
      and Scene.of(plan).outlook(viewer, target, season).sees(line) {
    clears_obscured_glass(plan, viewer, line) and clears_obscured_glass(plan, target, line)
  }

  clear_glass_is_higher(plan, from, line)
  clear_glass_is_higher(plan, to, line)  // It goes the same way at the other end.
}
