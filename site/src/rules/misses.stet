// Finds a line to show in cross section when no view is open.
import ./sight { Scene, length_of }
import ./site_plan { Plan }
import ./survey { Sight, concerns }

// The shortest line that's stopped all year by an obstacle, by obscured glass, or by the window
// that it leaves from.
pub fn closest_miss(plan: Plan) -> Sight? {
  scene = Scene.of(plan)
  var closest: Sight? = none
  for _, viewer in scene.places {
    for _, target in scene.places {
      if not concerns(scene.settings, viewer, target) { continue }
      outlook = scene.outlook(viewer, target, :winter)
      for line in outlook.lines() {
        if closest is some(sight) and sight.line.length() <= line.length() { continue }
        match outlook.verdict(line) {
          :screened(..) | :obscured(..) => {}
          :walled(window, _) if window == viewer.id => {}
          else => continue
        }

        closest = Sight {
          viewer: viewer.id,
          target: target.id,
          line,
          length: length_of(line),
          is_open_in_summer: false,
        }
      }
    }
  }

  closest
}
