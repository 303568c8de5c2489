// The changes that would make an escape window harder to get out of. No fix may make one.
import ./escape { blockers, blocks, raises_into }
import ./fixes { Change }
import ./parts { Id, Mount, Side, Window }
import ./site_plan { Plan }

// The first escape window that a change would spoil. It needn't be one that the change is for.
pub fn spoiled_by(plan: Plan, change: Change) -> Id? {
  for id, part in plan.parts {
    :window(window) = part.shape else continue
    if window.is_escape and spoils(plan, change, id, window) { return id }
  }

  none
}

fn spoils(plan: Plan, change: Change, id: Id, window: Window) -> Bool {
  match change {
    :raise_sill(chosen, sill) => chosen == id and sill > plan.settings.escape_sill
    :shift(chosen, along) => chosen == id
      and not blockers(plan, Window { ..window, mount: Mount { ..window.mount, along } }).is_empty()
    :obscure(..) => false
    :screen_balcony(chosen, screens) => plan.shape(chosen) is some(:balcony(balcony))
      and Side.all.any(side => raises_into(plan, balcony, side, screens.on(side), window))
    :build_screens(panels) => panels.any(panel => blocks(plan, :fence(panel), window))
  }
}
