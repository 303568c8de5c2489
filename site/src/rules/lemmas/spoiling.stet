// A change that spoils no escape window keeps them all, and does so whatever the trees.
part of spoiling

proof fn keeps_one(
  plan: Plan,
  change: Change,
  after: Plan,
  id: Id,
  was: Window,
  now: Window,
  other: Id,
  shape: Shape,
) {
  require is_made(plan, change, after), has_same_houses(plan, after)
  require plan.shape(id) == :window(was),
    after.shape(id) == :window(now),
    after.shape(other) == shape
  require not spoils(plan, change, id, was)

  claim if now.mount == was.mount {
    adds_nothing(after, plan.shape(other), shape, now)
  } else {
    not blocks(after, shape, now)
  }

  same_blocking(plan, after, shape, now)
  if plan.shape(other) is some(:balcony(lower)) and shape is :balcony(higher) {
    prove every side: Side {
      not raises_into(after, lower, side, higher.screens.on(side), now)
    } by {
      same_raising(plan, after, lower, side, higher.screens.on(side), now)
    }
  }
}

pub proof fn escapes_are_kept(plan: Plan, change: Change, after: Plan) {
  require spoiled_by(plan, change) is none, is_made(plan, change, after)

  claim keeps_escapes(plan, after)

  prove has_same_houses(plan, after)
  prove every id, part in after.parts {
    every other, it in after.parts {
      if part.shape is :window(now) and now.is_escape and plan.shape(id) is some(:window(was)) {
        if now.mount == was.mount {
          adds_nothing(after, plan.shape(other), it.shape, now)
        } else {
          not blocks(after, it.shape, now)
        }
      }
    }
  } by {
    if part.shape is :window(now) and now.is_escape and plan.shape(id) is some(:window(was)) {
      keeps_one(plan, change, after, id, was, now, other, it.shape)
    }
  }
}

proof fn spoils_on_both(a: Plan, b: Plan, change: Change, id: Id, window: Window) {
  require stand_alike(a, b), spoils(b, change, id, window)

  claim spoils(a, change, id, window)

  same_houses(a, b)
  match change {
    :shift(_, along) => {
      moved = Window { ..window, mount: Mount { ..window.mount, along } }
      other = blockers(b, moved)[0]
      shape = b.parts[other].shape
      same_blocking(a, b, shape, moved)
      prove shape is not :tree(_)
      prove any same, part in a.parts {
        identical(part.shape, shape) and blockers(a, moved).has(same)
      }
    }
    :screen_balcony(chosen, screens) => if b.shape(chosen) is some(:balcony(balcony)) {
      prove every side: Side {
        raises_into(a, balcony, side, screens.on(side), window)
          == raises_into(b, balcony, side, screens.on(side), window)
      } by {
        same_raising(a, b, balcony, side, screens.on(side), window)
      }
    }
    :build_screens(_, panels) => prove every panel in panels {
      blocks(a, :fence(panel), window) == blocks(b, :fence(panel), window)
    } by {
      same_blocking(a, b, :fence(panel), window)
    }
    else => {}
  }
}

pub proof fn same_spoiling(a: Plan, b: Plan, change: Change) {
  require stand_alike(a, b), spoiled_by(a, change) is none, spoiled_by(b, change) returns _

  claim spoiled_by(b, change) is none

  prove every id, part in b.parts {
    if part.shape is :window(window) and window.is_escape and spoils(b, change, id, window) {
      spoils(a, change, id, window)
    }
  } by {
    if part.shape is :window(window) and window.is_escape and spoils(b, change, id, window) {
      spoils_on_both(a, b, change, id, window)
    }
  }
}
