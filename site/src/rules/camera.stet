// Which part of a drawing is in sight.
import ./geometry { Bounds, Point, point }
import ./obstacles { obstacles_of }
import ./places { place_of }
import ./site_plan { Plan }

// The plan is drawn on a stage of this shape, which is as large as fits and is in the middle.
const plan_aspect = 4.0 / 3.0
const narrowest = 600.0
const widest = 60_000.0

// `width` is how many centimeters the stage shows, and `aspect` is its width over its height.
pub data Camera { center: Point, width: F64, aspect: F64 = plan_aspect }

pub fn Camera.height(self) -> F64 { @width / @aspect }
pub fn Camera.corner(self) -> Point { @center - point(@width, @height()) / 2.0 }

// Where a point is on the stage, in percent of its width and height.
pub fn Camera.percent(self, place: Point) -> Point {
  (place - @corner()) / point(@width, @height()) * 100.0
}

// Shows the whole plan, with a margin for its labels.
pub fn Camera.fitting(plan: Plan) -> Camera {
  all = obstacles_of(plan).map(it => it.bounds)
    + plan.parts.keys().filter_map(id => place_of(plan, id)?.bounds)
  var whole = all.first() else return Camera { center: point(0.0, 0.0), width: 4000.0 }
  for bounds in all { whole = whole.joined(bounds) }
  size = whole.high - whole.low
  width = max(2000.0, max(size.x, size.y * plan_aspect) * 1.12)
  Camera { center: whole.low.mix(whole.high, 0.5), width }
}
