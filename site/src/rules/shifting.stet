// Where a window is still of use once it's been shifted, whether it's an escape window or not.
import ./escape { blocks }
import ./parts { Balcony, Mount }
import ./site_plan { Plan }

// Whether each window that has moved has no house in front of it, and is still on any balcony that
// it was on.
pub spec fn keeps_windows_usable(before: Plan, after: Plan) -> Bool {
  every id, part in after.parts {
    if part.shape is :window(now)
        and before.shape(id) is some(:window(was))
        and now.mount != was.mount {
      every _, other in after.parts {
        match other.shape {
          :house(_) => not blocks(after, other.shape, now)
          :balcony(balcony) => if is_on(balcony, was.mount) { is_on(balcony, now.mount) }
          else => true
        }
      }
    }
  }
}

// Whether a window is on a balcony's wall and floor, and wholly within its width.
fn is_on(balcony: Balcony, window: Mount) -> Bool {
  deck = balcony.mount
  (window.house, window.wall, window.floor) == (deck.house, deck.wall, deck.floor)
    and deck.along <= window.along
    and window.along + window.width <= deck.along + deck.width
}
