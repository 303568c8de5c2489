// Lots that are drawn at random, with a new home to the west and its neighbor to the east.
import random { Rng }
import ./advice { advise }
import ./buildable { flaw_in }
import ./fixes { changed }
import ./listing { Listing }
import ./parts {
  Balcony, Fence, Foliage, Footprint, House, Id, Mount, Part, Patio, Peg, Screens, Shape, Tree,
  Wall, Window,
}
import ./site_plan { Plan, Settings }
import ./sites { plus }
import ./survey { survey }

// Every such lot is a plan that the page would accept.
pub fn drawn_lot(seed: Int) -> Plan {
  var rng = random.new(seed)
  var plan = Plan { ..Plan.empty(), settings: draw_settings(edit rng) }

  // A tree comes first as well as last, so that taking one away frees a low id.
  add_if_buildable(edit plan, draw_tree(edit rng))
  home = plan.add(Part { name: "Home", shape: draw_house(edit rng, 0, is_new: true) })
  next_door = draw_house(edit rng, 1300, is_new: rng.below(5) == 0)
  neighbor = plan.add(Part { name: "Neighbor", shape: next_door })

  add_if_buildable(
    edit plan,
    draw_window(edit rng, home, [Wall.east, :east, :north, :south][rng.below(4)]),
  )
  add_if_buildable(
    edit plan,
    draw_window(edit rng, neighbor, [Wall.west, :west, :north, :south][rng.below(4)]),
  )
  if rng.below(2) == 0 {
    add_if_buildable(edit plan, draw_balcony(edit rng, home, :east))
  }

  if rng.below(5) == 0 {
    add_if_buildable(edit plan, draw_balcony(edit rng, neighbor, :west))
  }

  if rng.below(2) == 0 { add_if_buildable(edit plan, draw_patio(edit rng, neighbor)) }
  for _ in 0..rng.below(3) { add_if_buildable(edit plan, draw_fence(edit rng)) }
  if rng.below(2) == 0 { add_if_buildable(edit plan, draw_tree(edit rng)) }
  plan
}

fn add_if_buildable(edit plan: Plan, shape: Shape) {
  larger = plus(plan, shape, "Part {plan.parts.size + 1}")
  if flaw_in(larger) is none { plan = larger }
}

// A multiple of ten, so that edges often line up.
fn tens(edit rng: Rng, least: Int, most: Int) -> Int {
  least + rng.below((most - least) / 10 + 1) * 10
}

fn draw_angle(edit rng: Rng) -> Int {
  if rng.below(3) == 0 { 0 } else { (330 + rng.below(61)) % 360 }
}

fn draw_settings(edit rng: Rng) -> Settings {
  Settings {
    screen_limit: tens(edit rng, 180, 450),
    reach: tens(edit rng, 800, 1800),
    eye_height: tens(edit rng, 145, 185),
    stand_back: tens(edit rng, 30, 90),
    protects_new_homes: rng.below(4) > 0,
  }
}

fn draw_house(edit rng: Rng, x: Int, is_new: Bool) -> Shape {
  footprint = Footprint {
    center: Peg { x: x + tens(edit rng, -100, 100), y: tens(edit rng, -550, 550) },
    width: tens(edit rng, 550, 650),
    depth: tens(edit rng, 550, 750),
    angle: draw_angle(edit rng),
  }

  :house(House { footprint, eaves: 540, roof: tens(edit rng, 0, 200), is_new })
}

fn draw_window(edit rng: Rng, house: Id, wall: Wall) -> Shape {
  (along, width) = (tens(edit rng, 20, 400), tens(edit rng, 60, 150))
  mount = Mount { house, wall, along, width, floor: rng.below(2) * 280 }
  sill = tens(edit rng, 30, 120)
  :window(Window { mount, sill, head: tens(edit rng, 190, 230), is_private: rng.below(8) > 0 })
}

fn draw_balcony(edit rng: Rng, house: Id, wall: Wall) -> Shape {
  (along, width) = (tens(edit rng, 0, 300), tens(edit rng, 100, 250))
  heights = List.filled_by(3, _ => if rng.below(3) == 0 { tens(edit rng, 90, 200) } else { 0 })
  :balcony(Balcony {
    mount: Mount { house, wall, along, width, floor: 280 },
    depth: tens(edit rng, 60, 160),
    screens: Screens { left: heights[0], front: heights[1], right: heights[2] },
    is_private: rng.below(4) > 0,
  })
}

fn draw_patio(edit rng: Rng, home: Id) -> Shape {
  footprint = Footprint {
    center: Peg { x: tens(edit rng, 750, 1000), y: tens(edit rng, -900, 900) },
    width: tens(edit rng, 100, 250),
    depth: tens(edit rng, 100, 250),
    angle: draw_angle(edit rng),
  }

  floor = if rng.below(4) == 0 { tens(edit rng, 10, 100) } else { 0 }
  :patio(Patio { footprint, floor, home: if rng.below(4) == 0 { none } else { home } })
}

// It may run the whole length of the lot, or stop partway.
fn draw_fence(edit rng: Rng) -> Shape {
  x = tens(edit rng, 560, 700)
  from = Peg { x, y: if rng.below(3) == 0 { tens(edit rng, -500, 400) } else { -1200 } }
  to = Peg { x: x + rng.below(2) * tens(edit rng, -60, 60), y: 1200 }
  :fence(Fence { from, to, height: tens(edit rng, 100, 260) })
}

fn draw_tree(edit rng: Rng) -> Shape {
  :tree(Tree {
    trunk: Peg { x: tens(edit rng, 350, 950), y: tens(edit rng, -600, 600) },
    spread: tens(edit rng, 100, 450),
    height: tens(edit rng, 300, 800),
    clearance: tens(edit rng, 0, 250),
    foliage: Foliage.all[rng.below(2)],
  })
}

// A row of deciduous trees stands between the two houses, with chinks between their crowns.
pub fn hedged_lot(seed: Int) -> Plan {
  var rng = random.new(seed), plan = drawn_lot(seed)
  spacing = tens(edit rng, 150, 250)
  for i in -5..=5 {
    (trunk, spread) = (Peg { x: 520, y: i * spacing }, spacing + tens(edit rng, 0, 60))
    add_if_buildable(edit plan, :tree(Tree {
      trunk,
      spread,
      height: 600,
      clearance: 0,
      foliage: :deciduous,
    }))
  }

  plan
}

// Most of its windows are obscured: some not past the sill, some partway and some to the top.
pub fn glazed_lot(seed: Int) -> Plan {
  var rng = random.new(seed + 1), plan = drawn_lot(seed)
  for _, edit part in plan.parts {
    if edit part.shape is :window(window) and rng.below(4) > 0 {
      window.obscured = if rng.below(8) == 0 { window.head } else { tens(edit rng, 60, 180) }
    }
  }

  plan
}

// Most of its windows are escape windows, and each has a fence, a wing or a balcony close by.
pub fn cramped_lot(seed: Int) -> Plan {
  var rng = random.new(seed + 2), plan = glazed_lot(seed)
  plan.settings.escape_sill = tens(edit rng, 50, 150)
  for id, part in copy plan.parts {
    :window(window) = part.shape else continue
    plan.reshape(id, :window(Window { ..window, is_escape: rng.below(4) > 0 }))
    add_if_buildable(edit plan, draw_beside(edit rng, plan, window.mount))
  }

  plan
}

fn draw_beside(edit rng: Rng, plan: Plan, mount: Mount) -> Shape {
  wall = (plan.house(mount.house) else panic("it has no house")).apron(mount, 0.0).frame
  (along, out) = (tens(edit rng, -300, 150), tens(edit rng, 30, 110))
  match rng.below(4) {
    0 => {
      center = Peg.near(wall.at(F64(along), F64(out + tens(edit rng, -120, 120))))
      footprint = Footprint { center, width: 200, depth: 200, angle: draw_angle(edit rng) }
      (eaves, roof) = (tens(edit rng, 200, 400), tens(edit rng, 0, 200))
      :house(House { footprint, eaves, roof, is_new: false })
    }
    1 => :balcony(Balcony {
      mount: Mount { ..mount, along: max(0, mount.along + along / 3), width: 150 },
      depth: max(60, out),
      screens: Screens { left: rng.below(3) * 70, front: rng.below(3) * 70 },
    })
    else => :fence(Fence {
      from: Peg.near(wall.at(F64(along), F64(out))),
      to: Peg.near(
        wall.at(F64(along + tens(edit rng, 100, 700)), F64(out + tens(edit rng, -20, 20)))
      ),
      height: mount.floor + tens(edit rng, 30, 200),
    })
  }
}

// A long wall has wings and balconies along it, and patios that a shift can put out of reach.
pub fn winged_lot(seed: Int) -> Plan {
  var rng = random.new(seed), plan = Plan.empty()
  var house = sites.house(-300, depth: 1400)
  house.footprint.angle = draw_angle(edit rng)
  home = plan.add(Part { name: "Home", shape: :house(house) })
  (wall, along) = (house.wall_frame(:east), tens(edit rng, 450, 850))
  floor = if rng.below(3) == 0 { 0 } else { 280 }
  mount = Mount { house: home, wall: :east, along, width: 120, floor }
  (sill, is_escape) = (rng.below(2) * 90, rng.below(4) == 0)
  add_if_buildable(edit plan, :window(Window { mount, sill, head: 210, is_escape }))
  for side in [-1, 1] {
    center = Peg.near(
      wall.at(F64(along + side * tens(edit rng, 250, 600)), F64(tens(edit rng, -100, 220)))
    )
    footprint = Footprint { ..house.footprint, center, width: 200, depth: 200 }
    wing = House {
      footprint,
      eaves: tens(edit rng, 200, 540),
      roof: 100,
      is_new: rng.below(2) == 0,
    }

    if rng.below(2) == 0 { add_if_buildable(edit plan, :house(wing)) }
  }

  deck = Mount {
    ..mount,
    along: along - tens(edit rng, -30, 400),
    width: tens(edit rng, 120, 900),
    floor: 280,
  }

  if rng.below(2) == 0 {
    add_if_buildable(edit plan, :balcony(Balcony { mount: deck, depth: 60 }))
  }

  aside = F64(along + (rng.below(2) * 2 - 1) * tens(edit rng, 650, 900))
  patio = Peg.near(wall.at(aside, F64(tens(edit rng, 700, 900))))
  plus(plan, sites.square_patio(patio.x, patio.y, 200), "Patio")
}

// One more patio is close to the new home, and some screens are built at patios and windows. People
// are then made taller, so that they see over those.
pub fn screened_lot(seed: Int) -> Plan {
  var rng = random.new(seed + 3), plan = drawn_lot(seed)
  (plan.settings.screen_limit, plan.settings.eye_height) = (600, 145)
  center = Peg { x: tens(edit rng, 450, 650), y: tens(edit rng, -500, 500) }
  footprint = Footprint { center, width: 300, depth: 300, angle: draw_angle(edit rng) }
  owners = [none] + plan.parts.keys().filter(id => plan.house(id) is not none).map(id => some(id))
  add_if_buildable(edit plan, :patio(Patio { footprint, home: owners[rng.below(owners.size)] }))

  // Each view's screens are offered on the plan with those that have been built so far.
  for finding in survey(copy plan) {
    for it in advise(Listing.of(plan), finding).offers {
      if it.remedy() is :screen(:beside_patio(_) | :outside_window(_)) and rng.below(2) == 0 {
        plan = changed(plan, it.fix.change)
      }
    }
  }

  plan.settings.eye_height = 190
  plan
}

// A row of five homes, as one long house or as five. Each looks north at a patio or a neighbor.
pub fn drawn_row(seed: Int, is_one_house: Bool) -> Plan {
  var rng = random.new(seed), plan = Plan.empty(), home = 0
  plan.settings.protects_new_homes = false
  bay = tens(edit rng, 300, 400) * 2
  for i in 0..5 {
    x = (i - 2) * bay
    if i == 0 or not is_one_house {
      house = if is_one_house { sites.house(0, width: 5 * bay) } else { sites.house(x, width: bay) }

      home = plan.add(Part { name: "Home", shape: :house(house) })
    }

    along = bay / 2 - 60 + if is_one_house { (4 - i) * bay } else { 0 }
    mount = Mount { house: home, wall: :north, along, width: 120, floor: rng.below(2) * 280 }
    add_if_buildable(edit plan, :window(Window {
      mount,
      sill: 90,
      head: 210,
      is_escape: rng.below(2) == 0,
    }))

    y = tens(edit rng, -1200, -1000)
    if rng.below(4) > 0 {
      add_if_buildable(edit plan, sites.square_patio(x, y, tens(edit rng, 400, bay)))
    } else {
      opposite = sites.house(x, y: y, width: bay, is_new: false)
      neighbor = plan.add(Part { name: "Neighbor", shape: :house(opposite) })
      add_if_buildable(edit plan, draw_window(edit rng, neighbor, :south))
    }
  }

  fence = Fence { from: Peg { x: -2000, y: -380 }, to: Peg { x: 2000, y: -380 }, height: 120 }
  if rng.below(2) == 0 { add_if_buildable(edit plan, :fence(fence)) }
  plan
}
