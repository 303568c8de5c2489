// Which part of a drawing is in sight.
import ./geometry { Bounds, Point, point }
import ./obstacles { obstacles_of }
import ./parts { extent }
import ./places { place_of }
import ./site_plan { Plan }

// The plan is drawn on a stage of this shape, which is as large as fits and is in the middle.
const plan_aspect = 4.0 / 3.0
const narrowest = 600.0
const widest = 60_000.0

// `width` is how many centimeters the stage shows, and `aspect` is its width over its height.
pub data Camera { center: Point, width: F64, aspect: F64 = plan_aspect }

pub fn Camera.height(self) -> F64 { @width / @aspect }
pub fn Camera.corner(self) -> Point { @center - point(@width, @height()) / 2.0 }

// Where a point is on the stage, in percent of its width and height.
pub fn Camera.percent(self, place: Point) -> Point {
  (place - @corner()) / point(@width, @height()) * 100.0
}

// Shows the whole plan, with room around it for its labels.
pub fn Camera.fitting(plan: Plan) -> Camera {
  all = obstacles_of(plan).map(it => it.bounds)
    + plan.parts.keys().filter_map(id => place_of(plan, id)?.bounds)
  var whole = all.first() else return Camera { center: point(0.0, 0.0), width: 4000.0 }
  for bounds in all { whole = whole.joined(bounds) }
  size = whole.high - whole.low
  width = max(2000.0, max(size.x, size.y * plan_aspect) * 1.12)
  Camera { center: whole.low.mix(whole.high, 0.5), width }
}

// How many centimeters a pixel covers, when the stage is in a box of this size.
fn Camera.pixel(self, box: Point) -> F64 {
  max(@width / max(box.x, 1.0), @height() / max(box.y, 1.0))
}

// The point that's drawn at a pixel of the box.
pub fn Camera.point_at(self, pixel: Point, box: Point) -> Point {
  @center + (pixel - box / 2.0) * @pixel(box)
}

// Zooms in by `factor`, and moves so that what was at one pixel is at another.
pub fn Camera.follow(edit self, from: Point, to: Point, factor: F64, box: Point) {
  held = @point_at(from, box)
  @zoom(factor)
  @pan(held - @point_at(to, box))
}

pub fn Camera.pan(edit self, by: Point) {
  limit = point(F64(extent), F64(extent))
  @center = (@center + by).max(-limit).min(limit)
}

pub fn Camera.zoom(edit self, factor: F64) { @width = (@width / factor).clamp(narrowest, widest) }

// A round number of meters that's no more than a sixth of the stage's width.
pub fn Camera.scale_bar(self) -> Int {
  [100, 50, 20, 10, 5, 2].first_where(it => F64(it) * 600.0 <= @width) else 1
}

pub fn Camera.can_zoom_in(self) -> Bool { @width > narrowest }
