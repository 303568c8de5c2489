// The changes that would make an escape window harder to get out of. No fix may make one.
import ./escape { blockers, blocks, has_same_houses, raises_into, same_blocking, same_raising }
import ./fixes { Change, is_made }
import ./parts { Id, Mount, Shape, Side, Window }
import ./sight { same_houses, stand_alike }
import ./site_plan { Plan }

part lemmas/spoiling

// Whether no escape window's sill has been raised past the escape sill height, none has been moved
// to where it's blocked, and nothing has been added to the way out of one that hasn't moved.
pub spec fn keeps_escapes(before: Plan, after: Plan) -> Bool {
  every id, part in after.parts {
    if part.shape is :window(now) and now.is_escape {
      before.shape(id) is some(:window(was))
        and now.sill <= max(was.sill, before.settings.escape_sill)
        and every other, it in after.parts {
          if now.mount == was.mount {
            adds_nothing(after, before.shape(other), it.shape, now)
          } else {
            not blocks(after, it.shape, now)
          }
        }
    }
  }
}

spec fn adds_nothing(plan: Plan, was: Shape?, now: Shape, window: Window) -> Bool {
  if was is some(:balcony(lower)) and now is :balcony(higher) {
    every side: Side {
      not raises_into(plan, lower, side, higher.screens.on(side), window)
    }
  } else {
    was == now or not blocks(plan, now, window)
  }
}

// The first escape window that a change would spoil. It needn't be one that the change is for.
pub fn spoiled_by(plan: Plan, change: Change) -> Id? {
  claim (result is none) == every id, part in plan.parts {
    not (part.shape is :window(window) and window.is_escape and spoils(plan, change, id, window))
  }

  for id, part in plan.parts {
    :window(window) = part.shape else continue
    if window.is_escape and spoils(plan, change, id, window) { return id }
  }

  none
}

fn spoils(plan: Plan, change: Change, id: Id, window: Window) -> Bool {
  match change {
    :raise_sill(chosen, sill) => chosen == id and sill > plan.settings.escape_sill
    :shift(chosen, along) => chosen == id
      and not blockers(plan, Window { ..window, mount: Mount { ..window.mount, along } }).is_empty()
    :obscure(..) => false
    :screen_balcony(chosen, screens) => plan.shape(chosen) is some(:balcony(balcony))
      and Side.all.any(side => raises_into(plan, balcony, side, screens.on(side), window))
    :build_screens(_, panels) => panels.any(panel => blocks(plan, :fence(panel), window))
  }
}
