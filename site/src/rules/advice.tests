import random
import sim
import ./advised { advice_for, change_in }
import ./fixes { Change }
import ./listing { listing_and_findings }
import ./lots { drawn_row }
import ./parts { Fence, Footprint, House, Patio, Peg, Screens }
import ./sites { bedroom, limited, neighbor, new_home, patio, plus, swept, two_houses }
import ./sitings { GroundSiting, Siting }
import ./survey { survey }

fn panel(siting: GroundSiting, x: Int, from: Int, to: Int, height: Int) -> Change {
  :build_screens(siting, [
    Fence { from: Peg { x, y: from }, to: Peg { x, y: to }, height, is_screen: true },
  ])
}

test "a screen beside a patio is as tall as the line to its far side" {
  // At x = 515, that line is 445 - 280 * 575 / 900 = 266 high.
  advice = advice_for(limited(two_houses(), 270))
  expect change_in(advice, :screen(:beside_patio(patio)))
    == panel(:beside_patio(patio), 515, 123, -123, 270)
  expect advice.height_needed is none
}

test "a screen that would be over the limit isn't offered, and its height is given" {
  advice = advice_for(limited(two_houses(), 269))
  expect advice.offers.map(offer => offer.remedy()) == [:sill, :glass]
  expect advice.height_needed == 270
}

test "a screen on a fence is only as long as it has to be, and is sized by what it adds" {
  // At x = 450, the highest line is 286, and the widest are at y = 60 + 40 * 450 / 540 = 93.
  advice = advice_for(limited(plus(two_houses(), sites.fence(450, 180)), 300))
  expect change_in(advice, :screen(:on_fence)) == panel(:on_fence, 450, -118, 118, 290)
  expect advice.offers.map(offer => offer.remedy())
    == [:sill, :screen(:on_fence), :screen(:beside_patio(patio)), :glass]
  expect advice.offers[1].size == 236 * 110
}

test "a view between ground floors is closed at eye height" {
  advice = advice_for(two_houses(floor: 0))
  expect change_in(advice, :sill) == :raise_sill(bedroom, 165)
  expect change_in(advice, :screen(:outside_window(bedroom)))?.screen_height() == 165
}

test "a balcony is screened on just the sides that look at the patio" {
  // From x = 125 to x = 840, a line drops 280 * 25 / 715 = 10 cm before the railing.
  advice = advice_for(plus(two_houses(), sites.balcony()), Pair { first: patio, second: 5 })
  expect change_in(advice, :screen(:on_balcony(5))) == :screen_balcony(5, Screens { front: 160 })

  // That screen is in front of the bedroom too.
  expect advice.offers[0].fix.also_closes == 1
}

test "leaves don't make a screen any smaller" {
  bare = limited(two_houses(), 300)
  maple = plus(bare, sites.tree(:deciduous))
  expect advice_for(maple).offers.map(it => it.fix.change)
    == advice_for(bare).offers.map(it => it.fix.change)
}

test "no screen is put through a house" {
  // The annex takes in the south end of the patio's west edge.
  annex =
    plus(limited(two_houses(), 300), :house(sites.house(500, y: 500, depth: 800, is_new: false)))
  expect change_in(advice_for(annex), :screen(:beside_patio(patio)))
    == panel(:beside_patio(patio), 515, 100, -123, 270)
}

test "fixing everything leaves only what can't be fixed" {
  plan = plus(plus(two_houses(), sites.balcony()), sites.window(neighbor, :west, 280))
  expect survey(plan).size == 4 and survey(swept(plan).current).is_empty()
  expect survey(swept(limited(plan, 50)).current).map(it => it.worst.viewer) == [5, 5]
}

test "a balcony can be screened however its house is turned" (angle: u8, shift: i8) {
  var plan = plus(two_houses(), sites.balcony())
  plan.remove(bedroom)
  if edit plan.parts[new_home].shape is :house(house) {
    house.footprint.angle = (Int(angle) / 2 + 296) % 360
    house.footprint.center.y = Int(shift) * 3
  }

  expect survey(swept(plan).current).is_empty()
}

test "a patio can be screened however it's turned, if the limit allows" (angle: u8, shift: i8) {
  var plan = limited(two_houses(), 600)
  if edit plan.parts[patio].shape is :patio(area) {
    area.footprint.angle = Int(angle)
    area.footprint.center = Peg { x: 600, y: Int(shift) * 3 }
  }

  expect change_in(advice_for(plan), :screen(:beside_patio(patio))) is not none
}

test "a fix on the trust's own land is chosen over a smaller one on a neighbor's" {
  // The balcony's whole front is 4.8 m², and a screen outside the window would be less.
  var plan = plus(limited(two_houses(), 300), sites.balcony())
  plan = plus(plan, sites.window(neighbor, :west, 0))
  for id in [bedroom, patio] { plan.remove(id) }
  expect advice_for(plan, Pair { first: 5, second: 6 }).offers[0].remedy()
    == :screen(:outside_window(6))
  expect swept(plan).chosen.map(offer => offer.remedy()) == [:screen(:on_balcony(5))]
}

test "a balcony's low screen is raised, and only what's added counts" {
  var plan = plus(two_houses(), sites.balcony())
  if edit plan.parts[5].shape is :balcony(it) { it.screens = Screens { left: 50, front: 100 } }
  offer = advice_for(plan, Pair { first: patio, second: 5 }).offers[0]
  expect offer.size == 60 * 300
  expect offer.fix.after.shape(5) is some(:balcony(it))
    and it.screens == Screens { left: 50, front: 160 }
}

test "a screen can run on from one fence to the next" {
  var plan = limited(two_houses(), 300)
  for end in [-1000, 1000] { plan = plus(plan, sites.fence(450, 180, from: 0, to: end)) }
  expect change_in(advice_for(plan), :screen(:on_fence)) is some(:build_screens(_, panels))
    and panels.map(panel => (panel.from.y, panel.to.y, panel.height))
      == [(0, -118, 290), (0, 118, 290)]
}

// The neighbor's north wall is at y = 50. The patio and the fence run on `overlap` past it.
fn against_a_wall(overlap: Int) -> Plan {
  house = sites.house(700, y: 350, width: 900, roof: 0, is_new: false)
  paving = Footprint {
    center: Peg { x: 700, y: overlap / 2 - 100 },
    width: 300,
    depth: 300 + overlap,
  }

  var plan = plus(sites.lone_home(), :house(house))
  plan = plus(plan, :patio(Patio { footprint: paving, home: neighbor }))
  plus(plan, sites.fence(450, 180, from: -600, to: 50 + overlap))
}

test "a screen stops at the wall, though its fence or its patio is drawn into the house" {
  advice = advice_for(against_a_wall(each(0, 10, 200)))
  expect advice.height_needed is none
  expect change_in(advice, :screen(:on_fence)) is some(:build_screens(_, [along]))
    and (along.to, along.height) == (Peg { x: 450, y: 50 }, 285)
  expect change_in(advice, :screen(:beside_patio(patio))) is some(:build_screens(_, [beside]))
    and (beside.from, beside.height) == (Peg { x: 550, y: 50 }, 255)
}

// The fence and the patio both run into the neighbor's house, and the fence may run right through.
fn hemmed_in(seed: Int) -> Plan {
  var rng = random.new(seed)
  (y, angle) = (330 + rng.below(60), (350 + rng.below(21)) % 360)
  house = sites.house(700, y: y, width: 900, angle: angle, roof: 0, is_new: false)
  from = Peg { x: 380 + rng.below(60), y: -900 }
  to = Peg { x: 380 + rng.below(60), y: 200 + rng.below(700) }
  var plan = limited(sites.lone_home(), 600)
  plan = plus(plan, :house(house))
  plan = plus(plan, sites.square_patio(700, rng.below(100) - 100, 300, angle: rng.below(90)))
  plus(plan, :fence(Fence { from, to, height: 180 }))
}

// How far a panel gets inside a house.
fn depth_inside(house: House, panel: Fence) -> F64 {
  outline = house.footprint.rectangle()
  var deepest = 0.0
  for i in 0..=20 {
    at = outline.frame.locate(panel.run().at(F64(i) / 20.0))
    deepest = max(deepest, min(min(at.x, outline.width - at.x), min(at.y, outline.depth - at.y)))
  }

  deepest
}

// No panel can be under 10 cm long, so one that's about that short may have to reach further in.
fn is_screened_outdoors(plan: Plan) -> Bool {
  (advice, house) = (advice_for(plan), plan.house(neighbor) else panic("it's a house"))
  [Siting.on_fence, :beside_patio(patio)].all(siting => {
    change_in(advice, :screen(siting)) is some(:build_screens(_, panels))
      and panels.all(panel => depth_inside(house, panel) < 3.0 or panel.run().length() < 13.0)
  })
}

test "a house in the way costs no screen its offer, and none is built through it" (seed: u32) {
  expect is_screened_outdoors(hemmed_in(seed))
}

test "a screen is offered where it turns a corner just short of a wall, or meets one at a glance" {
  expect is_screened_outdoors(hemmed_in(each(320, 642, 2905586191, 2614, 2675)))
}

// Each line that's traced takes memory, so this measures work, and is the same on every machine.
fn work_to_advise(plan: Plan) -> Int {
  (listing, findings) = listing_and_findings(plan)
  sim.bytes_allocated(() => for finding in findings { _ = advise(listing, finding) })
}

test "advice for one long house takes at most three times the work of five short ones" {
  set_time_limit(120s)
  seed = each(0..12)
  expect work_to_advise(drawn_row(seed, true)) <= 3 * work_to_advise(drawn_row(seed, false))
}
