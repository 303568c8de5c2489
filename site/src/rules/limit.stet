// Finds the screens on a plan that are taller than its limit. No fix builds one, but the limit can
// be lowered afterward, and a screen can be raised by hand.
import ./measures { meters }
import ./parts { Id, Shape, Side }
import ./site_plan { Plan }

// `label` gives the screen's name and its height.
pub data TallScreen { key id: Id, label: Text }

pub data Warning { heading: Text, screens: List<TallScreen> }

// An ordinary fence isn't held to the limit.
spec fn breaks_limit(shape: Shape, limit: Int) -> Bool {
  match shape {
    :fence(fence) => fence.is_screen and fence.height > limit
    :balcony(balcony) => any side: Side { balcony.screens.on(side) > limit }
    else => false
  }
}

// Returns none if every screen is within the limit, and only then may the page say so.
pub fn limit_warning(plan: Plan) -> Warning? {
  claim (result is none)
    == every _, part in plan.parts { not breaks_limit(part.shape, plan.settings.screen_limit) }
  claim if result is some(warning) {
    every id: Id {
      warning.screens.count(screen => screen.id == id)
        == if plan.shape(id) is some(shape) and breaks_limit(shape, plan.settings.screen_limit) {
          1
        } else {
          0
        }
    }
  }

  limit = plan.settings.screen_limit
  var screens = List<TallScreen>()
  for id, part in plan.parts {
    height = part.shape.screen_height()
    if height > limit {
      screens.push(TallScreen { id, label: "{plan.full_name(id)}: {meters(height)}" })
    }
  }

  if screens.is_empty() { return none }
  subject = screens.size.with_noun("screen is", "screens are")
  Warning { heading: "{subject} over the {meters(limit)} limit.", screens }
}
