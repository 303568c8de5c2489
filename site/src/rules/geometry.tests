test "a frame finds again the point that it placed" (degrees: u8, along: i8, out: i8) {
  frame = Frame.turned(point(30.0, -70.0), F64(degrees) * 1.5)
  found = frame.locate(frame.at(F64(along), F64(out)))
  expect (found - point(F64(along), F64(out))).length() < 1e-9
}

test "a line crosses a run at the height that it has there" {
  run = Run { from: point(100.0, -100.0), to: point(100.0, 300.0) }
  line = Line { from: raised(point(0.0, 0.0), 500.0), to: raised(point(400.0, 0.0), 100.0) }
  expect run.crossing(line) == Crossing { on_line: 0.25, on_run: 0.25, height: 400.0 }
  expect run.crossing(Line { ..line, to: line.at(0.2) }) is none
  expect run.crossing(Line { ..line, to: raised(point(0.0, 400.0), 100.0) }) is none
}

test "a run meets a rectangle if it's in it, crosses it or touches it, however that's turned" {
  frame = Frame.turned(point(30.0, -70.0), each(0.0, 35.0, 180.0))
  (from, to, meets) = each(
    ((10.0, 10.0), (20.0, 20.0), true),
    ((-50.0, 50.0), (400.0, 50.0), true),
    ((-50.0, 50.0), (0.0, 50.0), true),
    ((-50.0, 50.0), (-0.1, 50.0), false),
    ((-50.0, 100.0), (400.0, 100.0), true),
    ((-50.0, 100.1), (400.0, 100.1), false),
    ((-50.0, 50.0), (50.0, -50.0), true),
    ((-50.0, 49.9), (49.9, -50.0), false),
  )

  area = Rectangle { frame, width: 200.0, depth: 100.0 }
  (start, end) = (frame.at(from.0, from.1), frame.at(to.0, to.1))
  expect area.meets(Run { from: start, to: end }) == meets
  expect area.meets(Run { from: end, to: start }) == meets
}

test "the gap between bounds is measured from their nearest corners" {
  near = Bounds.around([point(0.0, 10.0), point(10.0, 0.0)])
  far = Bounds.around([point(13.0, 14.0), point(20.0, 20.0)])
  expect near.gap_to(far) == 5.0 and far.gap_to(near) == 5.0
  expect near.gap_to(near.joined(far)) == 0.0
}

expect spread(0.0, 120.0, 50.0) == [0.0, 40.0, 80.0, 120.0]
expect spread(25.0, 25.0, 50.0) == [25.0]

expect [point(0.0, -1.0), point(-3.0, 0.1), point(2.0, 2.0)].map(it => "{compass(it)}")
  == ["north", "west", "southeast"]
