import ./advised { all_advice }
import ./fixes { Proposal, check }
import ./geometry { Run }
import ./listing { Listing }
import ./lots { cramped_lot, screened_lot }
import ./parts { Balcony, Side }
import ./sites { bedroom, margin_at, plus, two_houses, window_of }
import ./survey { survey }

fn replay_of(plan: Plan, change: Change) -> Replay {
  finding = survey(plan)[0]
  fix = check(Listing.of(plan), finding.pair, change) else panic("the change doesn't work")
  replay(plan, finding, Offer { fix, size: 0, bare: Proposal { change, size: 0 } })
}

test "a raised sill stops every line at the wall, and the one to the patio's far side is highest" {
  found = replay_of(two_houses(), :raise_sill(bedroom, 150))
  expect found.lines.all(it => it.end.x.abs() < 1e-6)
  expect found.deciding.sight.line.to.x == 840.0
  expect found.deciding.end.z.is_near(426.33, 0.01)
}

test "no line is said to set a height that's more than 5 cm over them all" {
  (sill, sets_height) = each((151, true), (152, false))
  found = replay_of(two_houses(), :raise_sill(bedroom, sill))
  expect found.sets_height == sets_height and found.deciding.end.z.is_near(426.33, 0.01)
}

test "a shifted window's lines start from its new place" {
  wall = sites.fence(240, 600, from: 10, to: 300)
  found = replay_of(plus(two_houses(), wall), :shift(bedroom, 180))
  expect found.deciding.end.x.is_near(240.0, 1e-6)
  expect found.lines.all(it => 100.0 <= it.sight.line.from.y <= 220.0 and it.end.x < 241.0)
}

// How far a line passes under the top of each of the tallest things that a change puts in its way.
fn gaps_under(plan: Plan, change: Change, line: Line) -> List<F64> {
  tallest = change.screen_height()
  tops: List<(Run, Int)> = match change {
    :shift(..) => []
    :raise_sill(id, height) | :obscure(id, height) => {
      mount = window_of(plan, id).mount
      wall = (plan.house(mount.house) else panic("it has no house")).apron(mount, 0.0).frame
      [
        (
          Run { from: wall.at(-1.0, 0.0), to: wall.at(F64(mount.width + 1), 0.0) },
          mount.floor + height,
        ),
      ]
    }
    :screen_balcony(id, screens) => {
      some(:balcony(Balcony { mount, depth, .. })) = plan.shape(id) else panic("it isn't a balcony")
      deck = (plan.house(mount.house) else panic("it has no house")).apron(mount, F64(depth))
      Side.all
        .filter(it => screens.on(it) == tallest)
        .map(it => (it.run(deck), mount.floor + tallest))
    }
    :build_screens(_, panels) =>
      panels.filter(it => it.height == tallest).map(it => (it.run(), tallest))
  }

  tops.filter_map(((run, top)) => F64(top) - (try run.crossing(line)).height)
}

test "on drawn lots, a preview's line is open now, and passes within 5 cm of the height less the margin" {
  set_time_limit(120s)
  seed = each(0..150)
  for plan in [margin_at(cramped_lot(seed), seed % 4 * 10), screened_lot(seed)] {
    scene = Scene.of(plan)
    for (finding, advice) in all_advice(plan) {
      for offer in advice.offers {
        if offer.remedy() == :shift { continue }
        found = replay(plan, finding, offer)
        Sight { viewer, target, line, .. } = found.deciding.sight
        expect found.sets_height
        expect scene.outlook(scene.places[viewer], scene.places[target], :winter).sees(line)
        expect gaps_under(plan, offer.bare.change, line).any(gap => -0.01 < gap < 5.0)
      }
    }
  }
}
