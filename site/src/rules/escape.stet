// The way out of an escape window, and what blocks it.
import ./geometry { Frame, Rectangle, tolerance }
import ./obstacles { solids_of }
import ./parts { Balcony, Id, Length, Shape, Side, Window }
import ./sight { is_flush }
import ./site_plan { Plan }
import ./solids { Block, Panel }

pub const way_out_depth = 90.0

// The space straight in front of a window, from its sill to its top. It's a hair smaller on every
// side, so that what only touches its edge isn't in it.
data WayOut { wall: Frame, ground: Rectangle, bottom: F64, top: F64 }

// Returns none if the window's house isn't on the plan.
fn way_out(plan: Plan, window: Window) -> WayOut? {
  house = try plan.house(window.mount.house)
  Rectangle { frame, width, depth } = house.apron(window.mount, way_out_depth)
  WayOut {
    wall: frame,
    ground: frame.rectangle_at(
      tolerance,
      tolerance,
      width - 2.0 * tolerance,
      depth - 2.0 * tolerance,
    ),
    bottom: F64(window.mount.floor + window.sill) + tolerance,
    top: F64(window.mount.floor + window.head) - tolerance,
  }
}

fn WayOut.has_panel(self, panel: Panel) -> Bool {
  space = Block(@ground, @bottom, @top, 0.0)
  panel.top >= @bottom and space.meets([panel.run.from, panel.run.to], max(panel.bottom, @bottom))
}

// A house only narrows as it goes up, so if it's in the space at all, it's there at the sill. The
// window's own house is flush with it.
fn WayOut.has_house(self, house: Block) -> Bool {
  not is_flush(house, @wall) and house.meets(@ground.corners(), @bottom)
}

// Whether a part is another house, a fence or a screen that's in the window's way out.
pub fn blocks(plan: Plan, shape: Shape, window: Window) -> Bool {
  way = way_out(plan, window) else return false
  solids_of(plan, shape).any(solid => match solid {
    :panel(panel) => way.has_panel(panel)
    :block(block) => shape is :house(_) and way.has_house(block)
    :crown(_) => false
  })
}

// Whether raising one of a balcony's screens to this height adds any to the window's way out.
pub fn raises_into(
  plan: Plan,
  balcony: Balcony,
  side: Side,
  height: Length,
  window: Window,
) -> Bool {
  (some(way), some(house)) =
    (way_out(plan, window), plan.house(balcony.mount.house)) else return false
  (floor, was) = (balcony.mount.floor, balcony.screens.on(side))
  run = side.run(house.apron(balcony.mount, F64(balcony.depth)))
  height > was and way.has_panel(Panel { run, bottom: F64(floor + was), top: F64(floor + height) })
}

pub fn blockers(plan: Plan, window: Window) -> List<Id> {
  claim every id: Id {
    result.has(id) == (plan.shape(id) is some(shape) and blocks(plan, shape, window))
  }

  plan.parts.keys().filter(id => blocks(plan, plan.parts[id].shape, window))
}
