// The places where a screen can be put.
import ./geometry { Rectangle, Run }
import ./parts { Id, Window }
import ./site_plan { Plan }

// A screen outside a window leaves this much room to walk by, and may run this far to each side.
const walkway = 100.0
const widest_wing = 400.0

pub type Siting = on_balcony(Id) | on_fence | beside_patio(Id) | outside_window(Id)
pub type GroundSiting = Siting where it is not :on_balcony(_)

// The balcony, patio or window that a screen would be built at.
pub fn Siting.place(self) -> Id? {
  if self is :on_balcony(id) | :beside_patio(id) | :outside_window(id) { id } else { none }
}

// Where a screen outside this window goes.
pub fn run_outside(plan: Plan, window: Window) -> Run? {
  Rectangle { frame, width, .. } = (try plan.house(window.mount.house)).apron(window.mount, walkway)
  Run { from: frame.at(-widest_wing, walkway), to: frame.at(width + widest_wing, walkway) }
}
