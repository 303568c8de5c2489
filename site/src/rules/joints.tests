import random { Rng }
import ./geometry { Frame, Point3, Rectangle, Run, point, raised }
import ./solids { Block }

fn somewhere(edit rng: Rng, near: Point3, within: F64) -> Point3 {
  near + raised(point(rng.float() - 0.5, rng.float() - 0.5), rng.float() - 0.5) * (2.0 * within)
}

fn panel_from_origin(edit rng: Rng) -> Solid {
  run = Run { from: point(0.0, 0.0), to: somewhere(edit rng, Point3.zero(), 300.0).xy() }
  :panel(Panel { run, bottom: F64(rng.below(2) * 80), top: F64(120 + rng.below(100)) })
}

// The origin is on its north wall.
fn shed() -> Solid {
  outline = Rectangle { frame: Frame.turned(point(-50.0, 0.0), 0.0), width: 200.0, depth: 100.0 }
  :block(Block(outline, 0.0, 150.0, 50.0))
}

test "a joint only stops lines that meet one of its solids" (seed: u32, is_on_wall: Bool) {
  var rng = random.new(seed)
  one = panel_from_origin(edit rng)
  other = if is_on_wall { shed() } else { panel_from_origin(edit rng) }
  joints = joints_between(one, other)
  expect joints.size == if is_on_wall { 2 } else { 1 }

  // If it stops the four lines between two eyes and two bodies, it has to stop those in between.
  middle = raised(point(0.0, 0.0), 150.0)
  for _ in 0..100 {
    (eye, body) = (somewhere(edit rng, middle, 200.0), somewhere(edit rng, middle, 200.0))
    (eyes, bodies) =
      ([eye, somewhere(edit rng, eye, 60.0)], [body, somewhere(edit rng, body, 60.0)])
    edges = eyes.flat_map(from => bodies.map(to => Line { from, to }))
    if not joints.any(joint => joint.stops_all(edges)) { continue }
    inner = Line { from: eye.mix(eyes[1], rng.float()), to: body.mix(bodies[1], rng.float()) }
    expect (edges + [inner]).all(it => one.entry(it) is not none or other.entry(it) is not none)
  }
}

test "panels that stop a centimeter short of each other have no joint" {
  one = Panel { run: Run { from: point(0.0, 0.0), to: point(100.0, 0.0) }, bottom: 0.0, top: 180.0 }
  other = Panel { ..one, run: Run { from: point(0.0, 1.0), to: point(0.0, 100.0) } }
  expect joints_between(:panel(one), :panel(other)).is_empty()
  expect joints_between(:panel(one), :panel(one)).is_empty()
}
