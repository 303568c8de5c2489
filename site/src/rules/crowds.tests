// Tries people much closer together than the page does, by brute force.
import ./geometry { Line, Point, raised, spread }
import ./obstacles { Season }
import ./parts { House, Id }
import ./sight { Scene }
import ./site_plan { Plan }
import ./survey { Pair }

// Where people can stand: across a window's width, or 25 cm in from the edges of an outdoor area.
fn crowd(plan: Plan, id: Id, spacing: F64) -> List<Point> {
  area = match plan.parts[id].shape {
    :window(window) => {
      wall = house_of(plan, id).apron(window.mount, 0.0)
      back = F64(plan.settings.stand_back)
      return spread(0.0, wall.width, spacing).map(along => wall.frame.at(along, -back))
    }
    :balcony(balcony) => house_of(plan, id).apron(balcony.mount, F64(balcony.depth))
    :patio(patio) => patio.footprint.rectangle()
    else => panic("nobody stands there")
  }

  columns = spread(25.0, area.width - 25.0, spacing)
  spread(25.0, area.depth - 25.0, spacing).flat_map(y => columns.map(x => area.frame.at(x, y)))
}

fn house_of(plan: Plan, id: Id) -> House {
  plan.house(plan.home_of(id) else panic("it has no home")) else panic("its home is gone")
}

// It takes no account of how far apart they are.
fn matters(plan: Plan, viewer: Id, target: Id) -> Bool {
  is_private = match plan.parts[target].shape {
    :window(window) => window.is_private
    :balcony(balcony) => balcony.is_private
    else => true
  }

  is_spared = not plan.settings.protects_new_homes
    and plan.home_of(target) is not none
    and house_of(plan, target).is_new
  plan.parts[viewer].shape is not :patio(_)
    and house_of(plan, viewer).is_new
    and plan.home_of(viewer) != plan.home_of(target)
    and is_private
    and not is_spared
}

// A line that's open between the two places, in a direction that matters.
pub fn crowded_view(
  plan: Plan,
  pair: Pair,
  spacing: F64 = 12.0,
  season: Season = :winter,
) -> Line? {
  (scene, eye_height) = (Scene.of(plan), F64(plan.settings.eye_height))
  for (from, to) in [(pair.first, pair.second), (pair.second, pair.first)] {
    (viewer, target) = (scene.places[from], scene.places[to])
    if not matters(plan, from, to) { continue }
    outlook = scene.outlook(viewer, target, season)
    eyes = crowd(plan, from, spacing).map(spot => raised(spot, viewer.floor + eye_height))
    for spot in crowd(plan, to, spacing) {
      for height in [eye_height, 115.0, 60.0] {
        for eye in eyes {
          line = Line { from: eye, to: raised(spot, target.floor + height) }
          if outlook.sees(line) { return line }
        }
      }
    }
  }

  none
}
