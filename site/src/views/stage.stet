// A drawing to scale, with labels over it that stay the same size however far it's zoomed.
import ../rules/camera { Camera }
import ../rules/geometry { Frame, Point }

// `children` are drawn in centimeters, and `labels` in pixels. Both may spill out of the stage, as
// far as the edges of the box that it's in.
pub view Stage(camera: Camera, children: view(), labels: view()) {
  corner = camera.corner()

  <svg class="stage" style.--aspect={camera.aspect}>
    <svg viewBox="{corner.x} {corner.y} {camera.width} {camera.height()}">children()</svg>
    labels()
  </svg>
}

// Puts the origin of its children, which are among a stage's labels, at a point of the drawing.
pub view Pin(camera: Camera, at: Point, children: view()) {
  percent = camera.percent(at)

  <svg x="{percent.x.to_fixed(3)}%" y="{percent.y.to_fixed(3)}%">children()</svg>
}

pub fn coordinates(place: Point) -> Text {
  "{place.x.round_to(1) + 0.0},{place.y.round_to(1) + 0.0}"
}

pub fn polyline(points: [Point]) -> Text { "M{points.map(coordinates).join(" L")}" }

pub fn polygon(points: [Point]) -> Text { "{polyline(points)} Z" }

// A transform under which x is along the frame, and y is out.
pub fn placement(frame: Frame) -> Text {
  "translate({coordinates(frame.origin)}) rotate({frame.degrees().round_to(1) + 0.0})"
}
