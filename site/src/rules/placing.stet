// Makes a new part from a click or a drag on the plan.
import ./buildable { flaw_in }
import ./dragging { fence_peg, mounted_near, step }
import ./geometry { Point, point }
import ./measures { Measure, footprint, mount_of }
import ./parts {
  Balcony, Coordinate, Fence, Footprint, House, Id, Length, Mount, Part, Patio, Peg, Shape, Tree,
  Window, extent,
}
import ./site_plan { Plan }

pub const upstairs = 280

// A drag that's shorter than this is a click, and makes a part of the usual size.
const shortest_drag = 50.0

// A repeated house stands this far from the last thing that was in its way.
const side_yard = 300

pub table Tool    | noun: Str {
  new_home        | "Home"
  neighbor        | "Neighbor"
  window          | "Window"
  upstairs_window | "Upstairs window"
  balcony         | "Balcony"
  patio           | "Patio"
  fence           | "Fence"
  deciduous       | "Tree"
  evergreen       | "Evergreen"
}

pub data CannotPlace { reason: Text }

// Returns the plan with the new part, and that part's id.
pub fn placed(take plan: Plan, tool: Tool, from: Point, to: Point) -> (Plan, Id) {
  shape = shape_for(plan, tool, from, to)
  id = plan.add(Part { name: unused_name(plan, tool.noun), shape })
  if flaw_in(plan) is some(reason) { fail CannotPlace { reason } }
  (plan, id)
}

fn shape_for(plan: Plan, tool: Tool, from: Point, to: Point) -> Shape {
  // A new patio is protected from every new home.
  claim if succeeds and result is :patio(patio) and patio.home is some(home) {
    plan.house(home) is some(house) and not house.is_new
  }

  is_click = (to - from).length() < shortest_drag
  match tool {
    :new_home | :neighbor => {
      footprint = if is_click {
        around(from, 700, 600)
      } else {
        between(from, to, :house_width, :house_depth)
      }

      :house(House { footprint, eaves: 540, roof: 180, is_new: tool == :new_home })
    }
    :window => :window(Window { mount: mount_near(plan, to, 120, 0), sill: 90, head: 210 })
    :upstairs_window =>
      :window(Window { mount: mount_near(plan, to, 120, upstairs), sill: 90, head: 210 })
    :balcony => :balcony(Balcony { mount: mount_near(plan, to, 200, upstairs), depth: 150 })
    :patio => {
      footprint = if is_click {
        around(from, 400, 300)
      } else {
        between(from, to, :patio_width, :patio_depth)
      }

      :patio(Patio { footprint, home: owner_near(plan, footprint.center.point()) })
    }
    :fence => {
      end = if is_click { from + point(400.0, 0.0) } else { to }
      :fence(Fence { from: fence_peg(plan, from), to: fence_peg(plan, end), height: 180 })
    }
    :deciduous => :tree(Tree {
      trunk: Peg.near(to, step),
      spread: 500,
      height: 700,
      clearance: 150,
      foliage: :deciduous,
    })
    :evergreen => :tree(Tree {
      trunk: Peg.near(to, step),
      spread: 300,
      height: 700,
      clearance: 40,
      foliage: :evergreen,
    })
  }
}

fn around(center: Point, width: Length, depth: Length) -> Footprint {
  Footprint { center: Peg.near(center, step), width, depth }
}

fn between(from: Point, to: Point, across: Measure, down: Measure) -> Footprint {
  (start, end) = (Peg.near(from, step), Peg.near(to, step))
  Footprint {
    center: Peg.near(start.point().mix(end.point(), 0.5)),
    width: across.nearest((end.x - start.x).abs()),
    depth: down.nearest((end.y - start.y).abs()),
  }
}

fn mount_near(plan: Plan, place: Point, width: Length, floor: Length) -> Mount {
  (id, house) = nearest_house(plan, place)
    else fail CannotPlace { reason: "It needs a wall, so add a house first." }
  mounted_near(house, Mount { house: id, wall: :north, along: 0, width, floor }, place)
}

// A house is free to look at its own patio, so a new home is never taken to be the owner.
fn owner_near(plan: Plan, place: Point) -> Id? {
  (id, house) = try nearest_house(plan, place)
  if house.is_new { none } else { id }
}

fn nearest_house(plan: Plan, place: Point) -> (Id, House)? {
  houses = plan.parts.keys().filter_map(id => (id, try plan.house(id)))
  houses.min_by(((_, house)) => house.footprint.rectangle().distance_to(place).ordered_bits())
}

// Gives "Home", and then "Home 2" and so on.
fn unused_name(plan: Plan, noun: Str) -> Text {
  var name: Text = noun, number = 1
  while plan.parts.any((_, part) => part.name == name) {
    number += 1
    name = "{noun} {number}"
  }

  name
}

// Copies a house, with its windows and balconies, to the east of itself. Returns none if the site
// has no room there.
pub fn repeated(take plan: Plan, id: Id) -> (Plan, Id)? {
  var house = try plan.house(id)
  house.footprint = try first_clear(plan, house.footprint)
  twin = plan.add(Part { name: unused_name(plan, plan.name_of(id)), shape: :house(house) })
  var others = plan.parts.values()
  for edit part in others {
    if edit mount_of(edit part.shape) is some(mount) and mount.house == id {
      mount.house = twin
      plan.add(part)
    }
  }

  (plan, twin)
}

// Moves a footprint east, past each house or patio that it would touch.
fn first_clear(plan: Plan, take area: Footprint) -> Footprint? {
  taken = plan.parts.values().filter_map(part => footprint(part.shape)?.bounds())
  while taken.first_where(other => other.gap_to(area.bounds()) < 1.0) is some(other) {
    overlap = (other.high.x - area.bounds().low.x).round().to_int_clamped(-extent, extent)
    area.center.x = try Coordinate.of(area.center.x + overlap + side_yard)
  }

  area
}
