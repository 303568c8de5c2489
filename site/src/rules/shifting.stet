// Where a window is still of use once it's been shifted, whether it's an escape window or not.
import ./escape { blocks, has_same_houses, same_blocking }
import ./fixes { Change, is_made }
import ./parts { Balcony, Length, Mount, Window }
import ./sight { same_houses, stand_alike }
import ./site_plan { Plan }

part lemmas/shifting

// Whether each window that has moved has no house in front of it, and is still on any balcony that
// it was on.
pub spec fn keeps_windows_usable(before: Plan, after: Plan) -> Bool {
  every id, part in after.parts {
    if part.shape is :window(now)
        and before.shape(id) is some(:window(was))
        and now.mount != was.mount {
      every _, other in after.parts {
        match other.shape {
          :house(_) => not blocks(after, other.shape, now)
          :balcony(balcony) => if is_on(balcony, was.mount) { is_on(balcony, now.mount) }
          else => true
        }
      }
    }
  }
}

// Fences and screens don't come into it, since they matter only to an escape window.
pub fn is_usable_at(plan: Plan, window: Window, along: Length) -> Bool {
  moved = Window { ..window, mount: Mount { ..window.mount, along } }
  plan.parts.all((_, part) => match part.shape {
    :house(_) => not blocks(plan, part.shape, moved)
    :balcony(balcony) => not is_on(balcony, window.mount) or is_on(balcony, moved.mount)
    else => true
  })
}

// Whether a window is on a balcony's wall and floor, and wholly within its width.
fn is_on(balcony: Balcony, window: Mount) -> Bool {
  deck = balcony.mount
  (window.house, window.wall, window.floor) == (deck.house, deck.wall, deck.floor)
    and deck.along <= window.along
    and window.along + window.width <= deck.along + deck.width
}
