// The ways in which a new window could be changed. An existing house's windows are left alone.
import ./buildable { flaw_in_part, least_glass }
import ./fixes { Proposal }
import ./heights { height_step }
import ./parts { House, Id, Length, Window }
import ./site_plan { Plan }

const shift_step = 10

// A shifted window keeps this much wall between it and a corner or another window.
const pier = 20

pub fn new_window(plan: Plan, id: Id) -> (Window, House)? {
  :window(window) = (try plan.shape(id)) else return none
  house = try plan.house(window.mount.house)
  if house.is_new { (window, house) } else { none }
}

pub fn is_new_window(plan: Plan, id: Id) -> Bool { new_window(plan, id) is not none }

pub fn raised_sills(plan: Plan, id: Id) -> List<Proposal> {
  (window, _) = new_window(plan, id) else return []
  var proposals = List<Proposal>()
  for sill in 0..=window.head - least_glass by height_step {
    if sill > window.sill {
      proposals.push(Proposal { change: :raise_sill(id, sill), size: sill - window.sill })
    }
  }

  proposals
}

// The last is the window's top, which leaves nothing to see through.
pub fn obscured_heights(plan: Plan, id: Id) -> List<Proposal> {
  claim every proposal in result { proposal.change is :obscure(..) }

  (window, _) = new_window(plan, id) else return []
  var proposals = List<Proposal>()
  for height in 0..window.head by height_step {
    if height > window.clear_from() { proposals.push(obscuring(id, window, height)) }
  }

  proposals + [obscuring(id, window, window.head)]
}

fn obscuring(id: Id, window: Window, height: Length) -> Proposal {
  Proposal { change: :obscure(id, height), size: height - window.clear_from() }
}

pub fn shifts(plan: Plan, id: Id) -> List<Proposal> {
  (window, house) = new_window(plan, id) else return []
  var proposals = List<Proposal>(), trial = plan, moved = window
  for size in shift_step..=house.wall_length(window.mount.wall) by shift_step {
    for along in [window.mount.along - size, window.mount.along + size] {
      moved.mount.along = Length.of(along) else continue
      trial.reshape(id, :window(moved))
      if flaw_in_part(trial, id, gap: pier) is none {
        proposals.push(Proposal { change: :shift(id, moved.mount.along), size })
      }
    }
  }

  proposals
}
