fn is_near(found: Point, x: F64, y: F64) -> Bool { (found - point(x, y)).length() < 1e-6 }

fn cottage(angle: Degrees) -> House {
  footprint = Footprint { center: Peg { x: 0, y: 0 }, width: 600, depth: 800, angle }
  House { footprint, eaves: 300, roof: 0, is_new: true }
}

test "each wall begins at its left corner and faces outdoors" {
  expect is_near(cottage(0).wall_frame(:north).at(100.0, 10.0), 200.0, -410.0)
  expect is_near(cottage(0).wall_frame(:east).at(100.0, 10.0), 310.0, 300.0)
  expect is_near(cottage(0).wall_frame(:south).at(100.0, 10.0), -200.0, 410.0)
  expect is_near(cottage(0).wall_frame(:west).at(100.0, 10.0), -310.0, -300.0)
}

test "a quarter turn makes the north wall face east" {
  expect is_near(cottage(90).wall_frame(:north).at(100.0, 10.0), 410.0, 200.0)
}

expect Peg.near(point(14.0, -16.0), step: 10) == Peg { x: 10, y: -20 }
expect Peg.near(point(1e9, 0.0)) == Peg { x: extent, y: 0 }
