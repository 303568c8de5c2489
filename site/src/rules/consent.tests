import ./parts { Peg }
import ./sites { face_to_face, kitchen, square_patio }

fn panel(from: (Int, Int), to: (Int, Int)) -> Fence {
  (start, end) = (Peg { x: from.0, y: from.1 }, Peg { x: to.0, y: to.1 })
  Fence { from: start, to: end, height: 180, is_screen: true }
}

// The patio is from 0 to 300 each way. It makes no difference which end a panel is drawn from.
fn is_at_patio(from: (Int, Int), to: (Int, Int)) -> Bool {
  (plan, patio) = (Plan.empty(), square_patio(150, 150, 300))
  expect stands_at(plan, panel(from, to), patio) == stands_at(plan, panel(to, from), patio)
  stands_at(plan, panel(from, to), patio)
}

test "a panel counts if it's in a patio, goes through it or reaches a little way in" {
  expect is_at_patio((100, 100), (200, 200)) and is_at_patio((-100, 150), (400, 150))
  expect is_at_patio((-100, 150), (2, 150)) and is_at_patio((-100, 110), (110, -100))
}

test "a panel counts if any stretch of it is along an edge, to within 3 cm" {
  expect is_at_patio((0, 100), (0, 200)) and is_at_patio((-500, 300), (900, 300))
  expect is_at_patio((0, -200), (0, 4)) and is_at_patio((-3, 0), (-3, 300))
  expect is_at_patio((-10, -500), (0, 150)) and not is_at_patio((-4, 0), (-4, 300))
}

test "a panel that only touches with its end doesn't count, even at a slant" {
  from = each((-200, 150), (-200, 0), (-10, 0), (-20, -500))
  expect not is_at_patio(from, (0, 150))
  expect not is_at_patio((0, -200), (0, 0)) and not is_at_patio((-100, -100), (0, 0))
}

test "a panel counts 1 m outside a window, as far to the side as a screen there can go" {
  // The kitchen is at x = 400, from y = -60 to 60.
  (from, to, counts) = each(
    ((300, -50), (300, 50), true),
    ((300, 450), (300, 900), true),
    ((300, 460), (300, 900), false),
    ((290, -50), (290, 50), false),
    ((100, 0), (300, 0), false),
  )

  plan = face_to_face()
  expect stands_at(plan, panel(from, to), plan.parts[kitchen].shape) == counts
}
