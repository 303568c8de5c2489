// A shift to a usable place keeps every window usable, and what's usable doesn't depend on trees.
part of shifting

pub proof fn windows_stay_usable(plan: Plan, change: Change, after: Plan) {
  require is_made(plan, change, after)
  require if change is :shift(id, along) and plan.shape(id) is some(:window(window)) {
    is_usable_at(plan, window, along)
  }

  claim keeps_windows_usable(plan, after)

  prove has_same_houses(plan, after)

  if change is :shift(id, _) and after.shape(id) is some(:window(now)) {
    prove every _, other in after.parts {
      blocks(after, other.shape, now) == blocks(plan, other.shape, now)
    } by {
      same_blocking(plan, after, other.shape, now)
    }
  }
}

pub proof fn usable_on_both(a: Plan, b: Plan, window: Window, along: Length) {
  require stand_alike(a, b), is_usable_at(a, window, along)

  claim is_usable_at(b, window, along)

  same_houses(a, b)
  moved = Window { ..window, mount: Mount { ..window.mount, along } }
  prove every _, part in b.parts {
    blocks(a, part.shape, moved) == blocks(b, part.shape, moved)
  } by {
    same_blocking(a, b, part.shape, moved)
  }
}
