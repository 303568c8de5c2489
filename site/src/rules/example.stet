// The site that a first visit opens with. It has one of each kind of problem.
import ./parts {
  Balcony, Degrees, Fence, Foliage, Footprint, House, Id, Length, Mount, Part, Patio, Peg, Tree,
  Wall, Window,
}
import ./placing { upstairs }
import ./site_plan { Plan }

pub fn example() -> Plan {
  var plan = Plan { ..Plan.empty(), title: "Orchard Lane" }
  plan.settings.screen_limit = 250
  add_new_homes(edit plan)
  add_neighbors(edit plan)
  add_fences_and_trees(edit plan)
  plan
}

fn add_new_homes(edit plan: Plan) {
  // Alder is turned, so that its south wall faces west.
  alder = plan.add(house("Alder", area(-520, -380, 640, 600, angle: 90), 540, is_new: true))
  plan.add(window("Bedroom", alder, :south, 220, 120, upstairs, is_escape: true))
  plan.add(window("Study", alder, :west, 300, 90, upstairs))
  plan.add(window("Kitchen", alder, :north, 160, 120, 0))
  plan.add(window("Living room", alder, :east, 100, 160, 0))

  birch = plan.add(house("Birch", area(430, -380, 600, 640), 540, is_new: true))
  plan.add(window("Kitchen", birch, :south, 240, 120, 0))
  mount = Mount { house: birch, wall: :east, along: 280, width: 300, floor: upstairs }
  plan.add(Part { name: "Balcony", shape: :balcony(Balcony { mount, depth: 150 }) })

  hazel = plan.add(house("Hazel", area(420, 560, 800, 500), 300, is_new: true))
  plan.add(window("Living room", hazel, :east, 100, 140, 0))
  plan.add(window("Bedroom", hazel, :west, 80, 120, 0, is_escape: true))
}

fn add_neighbors(edit plan: Plan) {
  west = plan.add(house("No. 12", area(-1700, 430, 700, 800), 560, is_new: false))
  plan.add(window("Kitchen", west, :north, 440, 160, 0))
  plan.add(patio("Patio", west, area(-1500, -420, 260, 340)))

  east = plan.add(house("No. 16", area(1820, 440, 700, 900), 320, is_new: false))
  plan.add(window("Bedroom", east, :west, 480, 150, 0))
  plan.add(patio("Patio", east, area(1720, -560, 420, 400)))

  north =
    plan.add(house("Mill Cottage", area(-300, -1640, 1000, 520, angle: 354), 540, is_new: false))
  plan.add(window("Bedroom", north, :south, 140, 120, upstairs))
  plan.add(patio("Terrace", north, area(580, -1570, 450, 350, angle: 354)))
}

fn add_fences_and_trees(edit plan: Plan) {
  plan.add(fence("West fence", Peg { x: -1100, y: 950 }, Peg { x: -1100, y: -950 }, 180))
  plan.add(fence("North fence", Peg { x: -1100, y: -950 }, Peg { x: 1100, y: -950 }, 180))
  plan.add(fence("East fence", Peg { x: 1100, y: -950 }, Peg { x: 1100, y: 950 }, 120))
  plan.add(tree("Maple", Peg { x: -1190, y: -440 }, 460, 660, 110, :deciduous))
  plan.add(tree("Cypress", Peg { x: -730, y: -1100 }, 260, 800, 60, :evergreen))
  plan.add(tree("Apple", Peg { x: -720, y: 640 }, 380, 450, 140, :deciduous))
}

fn area(x: Int, y: Int, width: Length, depth: Length, angle: Degrees = 0) -> Footprint {
  Footprint { center: Peg { x, y }, width, depth, angle }
}

fn house(name: Str, footprint: Footprint, eaves: Length, is_new: Bool) -> Part {
  Part { name, shape: :house(House { footprint, eaves, roof: 180, is_new }) }
}

fn window(
  name: Str,
  house: Id,
  wall: Wall,
  along: Length,
  width: Length,
  floor: Length,
  is_escape: Bool = false,
) -> Part {
  mount = Mount { house, wall, along, width, floor }
  Part { name, shape: :window(Window { mount, sill: 90, head: 210, is_escape }) }
}

fn patio(name: Str, home: Id, footprint: Footprint) -> Part {
  Part { name, shape: :patio(Patio { footprint, home }) }
}

fn fence(name: Str, from: Peg, to: Peg, height: Length) -> Part {
  Part { name, shape: :fence(Fence { from, to, height }) }
}

fn tree(
  name: Str,
  trunk: Peg,
  spread: Length,
  height: Length,
  clearance: Length,
  foliage: Foliage,
) -> Part {
  Part { name, shape: :tree(Tree { trunk, spread, height, clearance, foliage }) }
}
