import ./parts { Balcony, Fence, Footprint, House, Mount, Peg, Screens }
import ./sites { bedroom, face_to_face, fence, new_home, plus, window_of }

// The bedroom's way out is from x = 0 to 90, and from y = -60 to 60.
fn is_blocked_by(shape: Shape, floor: Int = 0) -> Bool {
  plan = plus(face_to_face(floor), shape)
  found = blockers(plan, window_of(plan, bedroom))
  expect found == [] or found == [5]
  found == [5]
}

test "a fence blocks a way out once it's a centimeter inside, and not by touching it" {
  expect not is_blocked_by(fence(80, 90)) and is_blocked_by(fence(80, 91))
  expect not is_blocked_by(fence(90, 180)) and is_blocked_by(fence(89, 180))
  expect not is_blocked_by(fence(0, 180)) and is_blocked_by(fence(1, 180))
  expect not is_blocked_by(fence(50, 180, from: -300, to: -60))
  expect is_blocked_by(fence(50, 180, from: -300, to: -59))
  expect not is_blocked_by(fence(50, 370), floor: 280)
  expect is_blocked_by(fence(50, 371), floor: 280)
}

test "a fence that's wholly inside blocks it, and one that cuts past a corner doesn't" {
  expect is_blocked_by(fence(50, 600, from: -10, to: 10))
  for (x, cuts_in) in [(150, false), (149, true)] {
    slant = Fence { from: Peg { x, y: 0 }, to: Peg { x: 0, y: 150 }, height: 180 }
    expect is_blocked_by(:fence(slant)) == cuts_in
  }
}

// It's 2 m square, and its ridge runs from west to east.
fn shed(east_wall: Int, y: Int = 0, eaves: Int = 300, roof: Int = 0) -> Shape {
  :house(
    sites.house(
      east_wall - 100,
      y: y,
      width: 200,
      depth: 200,
      eaves: eaves,
      roof: roof,
      is_new: false,
    )
  )
}

test "another house blocks it, unless it's flush, only touches it or is too low" {
  expect not is_blocked_by(shed(290)) and is_blocked_by(shed(289))
  expect not is_blocked_by(shed(9)) and is_blocked_by(shed(10))
  expect not is_blocked_by(shed(200, y: 160)) and is_blocked_by(shed(200, y: 159))
  expect not is_blocked_by(shed(200, eaves: 370), floor: 280)
  expect is_blocked_by(shed(200, eaves: 371), floor: 280)
}

test "a roof blocks it only where that rises past the sill" {
  // The sill is 70 cm above the eaves, which the roof reaches 30 cm from its ridge.
  expect not is_blocked_by(shed(200, y: 90, roof: 100), floor: 280)
  expect is_blocked_by(shed(200, y: 89, roof: 100), floor: 280)
}

test "a ridge that's wholly inside a wide window's way out blocks it" {
  // The shed's ridge runs from north to south at x = 45, and rises 10 cm past the sill.
  footprint = Footprint { center: Peg { x: 45, y: 0 }, width: 200, depth: 200, angle: 90 }
  wide =
    sites.altering(face_to_face(280), bedroom, it => (it.mount.along, it.mount.width) = (0, 600))
  for (roof, expected) in [(80, true), (70, false)] {
    low = Shape.house(House { footprint, eaves: 300, roof, is_new: false })
    expect blocks(wide, low, window_of(wide, bedroom)) == expected
  }
}

fn balcony(along: Int, depth: Int, screens: Screens, floor: Int = 280) -> Shape {
  mount = Mount { house: new_home, wall: :east, along, width: 120, floor }
  :balcony(Balcony { mount, depth, screens })
}

test "a balcony's screens block it, but a deck, a railing or a tree doesn't" {
  tall = Screens { left: 180, front: 180, right: 180 }
  expect not is_blocked_by(balcony(240, 90, tall), floor: 280)
  expect is_blocked_by(balcony(240, 89, tall), floor: 280)
  expect is_blocked_by(balcony(each(239, 241), 150, tall), floor: 280)
  expect not is_blocked_by(balcony(240, 60, Screens {}), floor: 280)
  expect not is_blocked_by(balcony(240, 60, tall, floor: 210))
  expect not is_blocked_by(balcony(240, 60, Screens {}, floor: 150))
  expect not is_blocked_by(sites.tree(:evergreen))
}

test "screens that touch its sides don't block it, however the house is turned" (angle: u8) {
  var plan =
    plus(face_to_face(280), balcony(240, 90, Screens { left: 180, front: 180, right: 180 }))
  if edit plan.parts[new_home].shape is :house(house) { house.footprint.angle = angle }
  expect blockers(plan, window_of(plan, bedroom)).is_empty()
}
