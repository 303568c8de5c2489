import ./geometry { Frame }

fn line(x0: F64, y0: F64, z0: F64, x1: F64, y1: F64, z1: F64) -> Line {
  Line { from: raised(point(x0, y0), z0), to: raised(point(x1, y1), z1) }
}

fn enters_at(solid: Solid, line: Line, expected: F64) -> Bool {
  solid.entry(line) is some(fraction) and fraction.is_near(expected, 1e-4)
}

// It's 8 m by 4 m, with eaves at 3 m and a ridge at 5 m.
fn cottage() -> Solid {
  frame = Frame.turned(point(0.0, 0.0), 0.0)
  :block(Block(Rectangle { frame, width: 800.0, depth: 400.0 }, 0.0, 300.0, 200.0))
}

test "a house stops a line at its wall or on the slope of its roof" {
  expect enters_at(cottage(), line(400.0, -200.0, 100.0, 400.0, 600.0, 100.0), 0.25)
  expect enters_at(cottage(), line(400.0, -200.0, 400.0, 400.0, 600.0, 400.0), 0.375)
  expect cottage().entry(line(400.0, -200.0, 501.0, 400.0, 600.0, 501.0)) is none
}

test "a line passes above the eaves and beside the ridge" {
  expect cottage().entry(line(-100.0, 50.0, 360.0, 900.0, 50.0, 360.0)) is none
  expect enters_at(cottage(), line(-100.0, 70.0, 360.0, 900.0, 70.0, 360.0), 0.1)
}

test "a panel stops a line that grazes its top, and none that's higher" {
  run = Run { from: point(100.0, -50.0), to: point(100.0, 50.0) }
  fence = Solid.panel(Panel { run, bottom: 0.0, top: 180.0 })
  expect enters_at(fence, line(0.0, 0.0, 180.0, 200.0, 0.0, 180.0), 0.5)
  expect fence.entry(line(0.0, 0.0, 181.0, 200.0, 0.0, 181.0)) is none
  expect fence.entry(line(0.0, 51.0, 100.0, 200.0, 51.0, 100.0)) is none
}

test "a line can pass under a crown, or stop short of it" {
  tree = Solid.crown(Crown {
    center: raised(point(500.0, 0.0), 500.0),
    radius: 200.0,
    half_height: 300.0,
  })

  expect enters_at(tree, line(0.0, 0.0, 500.0, 1000.0, 0.0, 500.0), 0.3)
  expect tree.entry(line(0.0, 0.0, 199.0, 1000.0, 0.0, 199.0)) is none
  expect tree.entry(line(0.0, 0.0, 500.0, 299.0, 0.0, 500.0)) is none
  expect tree.entry(line(750.0, 0.0, 500.0, 1000.0, 0.0, 500.0)) is none
}
