// The way out of an escape window, and what blocks it.
import ./geometry { Frame, Line, Rectangle, Run, raised, tolerance }
import ./obstacles { solids_of }
import ./parts { Balcony, Id, Length, Shape, Side, Window }
import ./sight { is_flush }
import ./site_plan { Plan }
import ./solids { Block, Panel, Solid }

part lemmas/escape

pub const way_out_depth = 90.0

// It's more than the distance at which two things count as touching.
const hair = 2.0 * tolerance

// The space straight in front of a window, from its sill to its top. It's a hair smaller on every
// side, so that what only touches its edge isn't in it.
data WayOut { wall: Frame, ground: Rectangle, bottom: F64, top: F64 }

// Returns none if the window's house isn't on the plan.
fn way_out(plan: Plan, window: Window) -> WayOut? {
  house = try plan.house(window.mount.house)
  Rectangle { frame, width, depth } = house.apron(window.mount, way_out_depth)
  WayOut {
    wall: frame,
    ground: frame.rectangle_at(hair, hair, width - 2.0 * hair, depth - 2.0 * hair),
    bottom: F64(window.mount.floor + window.sill) + hair,
    top: F64(window.mount.floor + window.head) - hair,
  }
}

fn WayOut.has_panel(self, panel: Panel) -> Bool {
  space = Block(@ground, @bottom, @top, 0.0)
  panel.top >= @bottom and meets(space, panel.run, max(panel.bottom, @bottom))
}

// A house only narrows as it goes up, so if it's in the space at all, it's there at the sill. There
// it crosses an edge, unless it's a ridge that's wholly inside. The window's own house is flush.
fn WayOut.has_house(self, house: Block) -> Bool {
  if is_flush(house, @wall) { return false }
  middle = house.outline.center()
  @ground.edges().any(edge => meets(house, edge, @bottom))
    or (@ground.distance_to(middle) == 0.0
      and meets(house, Run { from: middle, to: middle }, @bottom))
}

// Whether a run touches the block, when it's held level at this height.
fn meets(block: Block, run: Run, height: F64) -> Bool {
  Solid.block(block).entry(Line { from: raised(run.from, height), to: raised(run.to, height) })
    is not none
}

// Whether a part is another house, a fence or a screen that's in the window's way out.
pub fn blocks(plan: Plan, shape: Shape, window: Window) -> Bool {
  way = way_out(plan, window) else return false
  solids_of(plan, shape).any(solid => match solid {
    :panel(panel) => way.has_panel(panel)
    :block(block) => shape is :house(_) and way.has_house(block)
    :crown(_) => false
  })
}

// Whether raising one of a balcony's screens to this height adds any to the window's way out.
pub fn raises_into(
  plan: Plan,
  balcony: Balcony,
  side: Side,
  height: Length,
  window: Window,
) -> Bool {
  (some(way), some(house)) =
    (way_out(plan, window), plan.house(balcony.mount.house)) else return false
  (floor, was) = (balcony.mount.floor, balcony.screens.on(side))
  run = side.run(house.apron(balcony.mount, F64(balcony.depth)))
  height > was and way.has_panel(Panel { run, bottom: F64(floor + was), top: F64(floor + height) })
}

pub fn blockers(plan: Plan, window: Window) -> List<Id> {
  claim every id: Id {
    result.has(id) == (plan.shape(id) is some(shape) and blocks(plan, shape, window))
  }

  plan.parts.keys().filter(id => blocks(plan, plan.parts[id].shape, window))
}
