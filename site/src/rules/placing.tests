import ./geometry { Bounds }
import ./lots { drawn_lot }
import ./sites { bedroom, neighbor, new_home, two_houses }

fn click(plan: Plan, tool: Tool, x: F64, y: F64) -> Shape {
  (after, id) = placed(plan, tool, point(x, y), point(x, y))
  after.parts[id].shape
}

test "a window goes on the nearest wall of the nearest house" {
  expect click(two_houses(), :upstairs_window, 860.0, 100.0).mount()
    == Mount { house: neighbor, wall: :west, along: 440, width: 120, floor: 280 }
  expect click(two_houses(), :window, -300.0, 380.0).mount()
    == Mount { house: new_home, wall: :south, along: 240, width: 120, floor: 0 }
}

test "a window needs a free piece of wall" {
  expect click(Plan.empty(), :window, 0.0, 0.0) fails CannotPlace { .. }
  expect click(two_houses(), :upstairs_window, 0.0, 0.0) fails CannotPlace {
    reason: "Bedroom would overlap Upstairs window.",
  }
}

test "a dragged patio fills the drag, and belongs to the neighbor whose house is nearest" {
  (plan, id) = placed(two_houses(), :patio, point(1400.0, 900.0), point(1100.0, 500.0))
  footprint = Footprint { center: Peg { x: 1250, y: 700 }, width: 300, depth: 400 }
  expect plan.parts[id]
    == Part { name: "Patio 2", shape: :patio(Patio { footprint, home: neighbor }) }
}

test "a repeated house has windows of its own" {
  (plan, twin) = repeated(two_houses(), new_home) else panic("it's a house")
  expect plan.parts.keys().map(id => plan.full_name(id))[4..] == ["New 2", "New 2 · Bedroom"]

  // It goes past the neighbor's patio, and then 3 m past their house.
  expect plan.house(twin)?.footprint.center == Peg { x: 2100, y: 0 }
    and plan.home_of(bedroom) == new_home
}

test "whatever isn't fixed to a wall can be placed anywhere" (
  tool: Tool,
  from: (i8, i8),
  to: (i8, i8),
) {
  if tool is :window | :upstairs_window | :balcony { return }
  (plan, id) = placed(
    two_houses(),
    tool,
    point(F64(from.0), F64(from.1)) * 40.0,
    point(F64(to.0), F64(to.1)) * 40.0,
  )
  expect plan.parts.has(id) and plan.parts.size == 5
}

test "a house that's repeated twice has its copies side by side" {
  (once, first) = repeated(two_houses(), neighbor) else panic("it's a house")
  (twice, second) = repeated(once, neighbor) else panic("it's a house")
  expect [first, second].map(id => twice.house(id)?.footprint.center.x else 0) == [2100, 3000]
}

test "a repeated house stands clear of every other, however they're turned" (
  seed: u32,
  picks: (u8, u8, u8),
) {
  var plan = drawn_lot(seed)
  for pick in [picks.0, picks.1, picks.2] {
    houses = plan.parts.keys().filter(id => plan.house(id) is not none)
    (after, twin) = repeated(plan, houses[Int(pick) % houses.size]) else panic("there's room")
    expect houses.all(id => box_of(after, id).gap_to(box_of(after, twin)) > 0.0)
    plan = after
  }
}

fn box_of(plan: Plan, id: Id) -> Bounds {
  Bounds.around((plan.house(id) else panic("it's a house")).footprint.rectangle().corners())
}
