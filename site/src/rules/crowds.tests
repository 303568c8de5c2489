// Tries people much closer together than the page does, by brute force.
import ./geometry { Line, Point, raised, spread }
import ./obstacles { Season }
import ./parts { House, Id, Window }
import ./sight { Scene }
import ./site_plan { Plan }
import ./survey { Pair }

// Where people look out from: one row across a window's width, or wherever they can be outdoors.
fn watchers(plan: Plan, id: Id, spacing: F64) -> List<Point> {
  :window(window) = plan.parts[id].shape else return crowd(plan, id, spacing)
  row(plan, id, window, F64(plan.settings.stand_back), spacing)
}

fn row(plan: Plan, id: Id, window: Window, back: F64, spacing: F64) -> List<Point> {
  wall = house_of(plan, id).apron(window.mount, 0.0)
  spread(0.0, wall.width, spacing).map(along => wall.frame.at(along, -back))
}

// Where people can be seen: behind a window as far as the room's depth, or anywhere outdoors. They
// keep 25 cm from a house's far wall, and from the edges of an outdoor area.
fn crowd(plan: Plan, id: Id, spacing: F64) -> List<Point> {
  area = match plan.parts[id].shape {
    :window(window) => {
      outline = house_of(plan, id).footprint
      far_wall = if window.mount.wall is :east | :west { outline.width } else { outline.depth }
      first = plan.settings.stand_back
      last = max(first, min(plan.settings.room_depth, far_wall - 25))
      return spread(F64(first), F64(last), spacing)
        .flat_map(back => row(plan, id, window, back, spacing))
    }
    :balcony(balcony) => house_of(plan, id).apron(balcony.mount, F64(balcony.depth))
    :patio(patio) => patio.footprint.rectangle()
    else => panic("nobody stands there")
  }

  columns = spread(25.0, area.width - 25.0, spacing)
  spread(25.0, area.depth - 25.0, spacing).flat_map(y => columns.map(x => area.frame.at(x, y)))
}

fn house_of(plan: Plan, id: Id) -> House {
  plan.house(plan.home_of(id) else panic("it has no home")) else panic("its home is gone")
}

// It takes no account of how far apart they are.
fn matters(plan: Plan, viewer: Id, target: Id) -> Bool {
  is_private = match plan.parts[target].shape {
    :window(window) => window.is_private
    :balcony(balcony) => balcony.is_private
    else => true
  }

  is_spared = not plan.settings.protects_new_homes
    and plan.home_of(target) is not none
    and house_of(plan, target).is_new
  plan.parts[viewer].shape is not :patio(_)
    and house_of(plan, viewer).is_new
    and plan.home_of(viewer) != plan.home_of(target)
    and is_private
    and not is_spared
}

// A line that's open between the two places, in a direction that matters.
pub fn crowded_view(
  plan: Plan,
  pair: Pair,
  spacing: F64 = 12.0,
  season: Season = :winter,
) -> Line? {
  (scene, eye_height) = (Scene.of(plan), F64(plan.settings.eye_height))
  for (from, to) in [(pair.first, pair.second), (pair.second, pair.first)] {
    (viewer, target) = (scene.places[from], scene.places[to])
    if not matters(plan, from, to) { continue }
    outlook = scene.outlook(viewer, target, season)
    eyes = watchers(plan, from, spacing).map(spot => raised(spot, viewer.floor + eye_height))
    for spot in crowd(plan, to, spacing) {
      for height in [eye_height, 115.0, 60.0] {
        for eye in eyes {
          line = Line { from: eye, to: raised(spot, target.floor + height) }
          if outlook.sees(line) { return line }
        }
      }
    }
  }

  none
}
