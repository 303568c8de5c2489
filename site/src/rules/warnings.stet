// Finds the screens on a plan that are taller than its limit, and the escape windows that are too
// high or blocked. No fix makes either, but they can be drawn by hand, or the Rules can be changed.
import ./escape { blockers, blocks }
import ./meters { meters }
import ./parts { Id, Shape, Side }
import ./site_plan { Plan }

// `label` gives the part's name and what's wrong with it.
pub data Flagged { key id: Id, label: Text }

pub data Warning { heading: Text, parts: List<Flagged> }

pub fn warnings(plan: Plan) -> List<Warning> {
  var found = List<Warning>()
  if limit_warning(plan) is some(warning) { found.push(warning) }
  if escape_warning(plan) is some(warning) { found.push(warning) }
  found
}

// An ordinary fence isn't held to the limit.
spec fn breaks_limit(shape: Shape, limit: Int) -> Bool {
  match shape {
    :fence(fence) => fence.is_screen and fence.height > limit
    :balcony(balcony) => any side: Side { balcony.screens.on(side) > limit }
    else => false
  }
}

// Returns none if every screen is within the limit, and only then may the page say so.
pub fn limit_warning(plan: Plan) -> Warning? {
  claim (result is none)
    == every _, part in plan.parts { not breaks_limit(part.shape, plan.settings.screen_limit) }
  claim if result is some(warning) {
    every id: Id {
      warning.parts.count(screen => screen.id == id)
        == if plan.shape(id) is some(shape) and breaks_limit(shape, plan.settings.screen_limit) {
          1
        } else {
          0
        }
    }
  }

  limit = plan.settings.screen_limit
  var screens = List<Flagged>()
  for id, part in plan.parts {
    height = part.shape.screen_height()
    if height > limit {
      screens.push(Flagged { id, label: "{plan.full_name(id)}: {meters(height)}" })
    }
  }

  if screens.is_empty() { return none }
  subject = screens.size.with_noun("screen is", "screens are")
  Warning { heading: "{subject} over the {meters(limit)} limit.", parts: screens }
}

spec fn is_too_high_or_blocked(plan: Plan, shape: Shape) -> Bool {
  shape is :window(window)
    and window.is_escape
    and (window.sill > plan.settings.escape_sill
      or any _, part in plan.parts { blocks(plan, part.shape, window) })
}

fn escape_warning(plan: Plan) -> Warning? {
  claim (result is none)
    == every _, part in plan.parts { not is_too_high_or_blocked(plan, part.shape) }
  claim if result is some(warning) {
    every id: Id {
      warning.parts.count(window => window.id == id)
        == if plan.shape(id) is some(shape) and is_too_high_or_blocked(plan, shape) { 1 } else { 0 }
    }
  }

  var windows = List<Flagged>()
  for id, part in plan.parts {
    faults = escape_faults(plan, part.shape) else continue
    windows.push(Flagged { id, label: "{plan.full_name(id)}: {faults}" })
  }

  if windows.is_empty() { return none }
  subject = windows.size.with_noun("escape window is", "escape windows are")
  Warning { heading: "{subject} too high or blocked.", parts: windows }
}

// Gives each reason that a part is no good as an escape window, if it's marked as one.
pub fn escape_faults(plan: Plan, shape: Shape) -> Text? {
  claim (result is not none) == is_too_high_or_blocked(plan, shape)

  :window(window) = shape else return none
  if not window.is_escape { return none }

  var faults = List<Text>()
  limit = plan.settings.escape_sill
  if window.sill > limit {
    faults.push("its {meters(window.sill)} sill is over the {meters(limit)} escape sill height")
  }

  names = blockers(plan, window).map(id => plan.full_name(id))
  if not names.is_empty() {
    faults.push("its way out is blocked by {names.join(" and ")}")
  }

  if faults.is_empty() { none } else { faults.join(" and ") }
}
