import ./sites { two_houses }

test "the stage fits whichever way the box is tighter" {
  camera = Camera { center: point(100.0, 0.0), width: 4000.0 }
  expect camera.point_at(point(0.0, 500.0), point(800.0, 1000.0)) == point(-1900.0, 0.0)
  expect camera.point_at(point(1000.0, 0.0), point(2000.0, 300.0)) == point(100.0, -1500.0)
}

test "what's under the pointer stays under it" (x: u8, y: u8, factor: u8) {
  var camera = Camera.fitting(two_houses())
  (box, from, to) = (point(800.0, 500.0), point(F64(x), F64(y)), point(300.0, 200.0))
  held = camera.point_at(from, box)
  camera.follow(from, to, F64(factor) / 50.0 + 0.3, box)
  expect (camera.point_at(to, box) - held).length() < 1e-6
}

expect Camera.fitting(two_houses()).center == point(450.0, 0.0)
expect Camera.fitting(Plan.empty()).scale_bar() == 5
