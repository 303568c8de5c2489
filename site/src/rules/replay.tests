import ./fixes { Change, check }
import ./parts { Fence, Peg }
import ./sites { bedroom, plus, two_houses }
import ./survey { survey }

fn replay_of(plan: Plan, change: Change) -> Replay {
  finding = survey(plan)[0]
  fix = check(plan, [finding.pair], finding.pair, change) else panic("the change doesn't work")
  replay(plan, finding, fix)
}

test "a raised sill stops every line at the wall, and the one to the patio's far side is highest" {
  found = replay_of(two_houses(), :raise_sill(bedroom, 150))
  expect found.lines.all(it => it.end.x.abs() < 1e-6)
  expect found.deciding.sight.line.to.x == 840.0
  expect found.deciding.end.z.is_near(426.33, 0.01)
}

test "a shifted window's lines start from its new place" {
  wall = Fence { from: Peg { x: 240, y: 10 }, to: Peg { x: 240, y: 300 }, height: 600 }
  found = replay_of(plus(two_houses(), :fence(wall)), :shift(bedroom, 180))
  expect found.deciding.end.x.is_near(240.0, 1e-6)
  expect found.lines.all(it => 100.0 <= it.sight.line.from.y <= 220.0 and it.end.x < 241.0)
}
