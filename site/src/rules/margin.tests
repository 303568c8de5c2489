import ./advice { Offer }
import ./advised { advice_for, all_advice, change_in, offer_in }
import ./fixes { Remedy, changed }
import ./lots { cramped_lot }
import ./model { is_in_way_out }
import ./parts { Balcony, Shape }
import ./sites {
  altering, bedroom, escape_sill_at, face_to_face, fence, limited, margin_at, marked, plus, swept,
  window_of,
}
import ./survey { survey }

fn offered(plan: Plan, remedy: Remedy) -> Offer {
  offer_in(advice_for(plan), remedy) else panic("it isn't offered")
}

// Each height that a change sets. This and the helpers below check heights.stet, so they don't use
// it.
fn heights_in(change: Change) -> List<Int> {
  match change {
    :shift(..) => []
    :raise_sill(_, height) | :obscure(_, height) => [height]
    :screen_balcony(_, screens) => [screens.left, screens.front, screens.right]
    :build_screens(_, panels) => panels.map(it => it.height)
  }
}

fn heights(plan: Plan, remedy: Remedy) -> List<Int> { heights_in(offered(plan, remedy).fix.change) }

test "the margin isn't rounded, and a sill stops 30 cm under the window's top" {
  (margin, sill, others) = each((0, 165, 165), (1, 166, 166), (15, 180, 180), (16, 180, 181))
  offers = advice_for(margin_at(face_to_face(), margin)).offers
  expect offers.flat_map(it => heights_in(it.fix.change)) == [sill, others, others, others]
  expect offers.map(it => it.size) == [sill - 90, others * 170, others * 170, others - 90]
}

test "a screen stops at the height limit, and is still offered" {
  (limit, height) = each((165, 165), (169, 169), (175, 175), (176, 175))
  plan = limited(margin_at(face_to_face(), 10), limit)
  expect heights(plan, :screen(:outside_window(bedroom))) == [height]
  expect heights(plan, :glass) == [175] and advice_for(plan).height_needed is none
}

test "an escape window's sill stops at the escape sill height, and is still offered" {
  (limit, sill) = each((135, 135), (139, 139), (150, 145))
  plan = escape_sill_at(margin_at(face_to_face(280), 10), limit)
  expect heights(marked(plan, bedroom), :sill) == [sill] and heights(plan, :sill) == [145]
}

test "Fix them all passes over a sill that the margin takes above the escape sill height" {
  (limit, change) = each((144, Change.obscure(bedroom, 145)), (145, :raise_sill(bedroom, 145)))
  plan = escape_sill_at(margin_at(face_to_face(280), 10), limit)
  expect swept(plan).chosen.map(it => it.fix.change) == [change]
}

// A high window beside the bedroom has the fence in front of it, and looks at nothing private.
fn under_a_way_out() -> Plan {
  plan = plus(face_to_face(), fence(80, 90))
  transom = sites.window(sites.new_home, :east, 0, along: 360)
  altering(plus(plan, transom), 6, it => (it.sill, it.is_escape) = (171, true))
}

test "a screen stops under a way out, and is still offered" {
  plan = margin_at(under_a_way_out(), 10)
  expect heights(plan, :screen(:on_fence)) == [171]
  expect heights(plan.unmarked(), :screen(:on_fence)) == [175]
  expect advice_for(plan).ruled_out.is_empty()
}

// The balcony is seen from the patio across its front and its left.
fn corner_balcony(screens: Screens) -> Plan {
  var plan = sites.replacing(sites.two_houses(), bedroom, sites.balcony())
  if edit plan.parts[bedroom].shape is :balcony(it) { it.screens = screens }
  sites.replacing(plan, sites.patio, sites.square_patio(500, 500, 200))
}

test "a balcony's side gets the margin only if the fix raises it" {
  offer = offered(margin_at(corner_balcony(Screens { left: 170 }), 12), :screen(:on_balcony(2)))
  expect heights_in(offer.bare.change) == [0, 150, 0] and offer.size == 162 * 300
  expect offer.fix.after.shape(2) is some(:balcony(it))
    and it.screens == Screens { left: 170, front: 162 }
}

test "a panel that stops at the limit doesn't hold the others down" {
  // The highest line is 286 at the one fence, and 271 at the other.
  plan = margin_at(sites.staggered_fences(), 10)
  expect heights(limited(plan, 300), :screen(:on_fence)) == [300, 285]
  expect heights(limited(plan, 294), :screen(:on_fence)) == [294, 285]
}

test "where the check finds a hairline at just the full height, the margin is a centimeter less" {
  plan = cramped_lot(24317)
  closest = survey(plan)[0].pair
  for (margin, added) in [(8, 8), (9, 8), (10, 10)] {
    change = change_in(advice_for(margin_at(plan, margin), closest), :screen(:beside_patio(7)))
    expect change.map(heights_in) == [225 + added, 235 + added]
  }
}

// The same change, with these heights in place of its own.
fn at_heights(change: Change, new: [Int]) -> Change {
  match change {
    :shift(..) => change
    :raise_sill(id, _) => :raise_sill(id, new[0])
    :obscure(id, _) => :obscure(id, new[0])
    :screen_balcony(id, _) =>
      :screen_balcony(id, Screens { left: new[0], front: new[1], right: new[2] })
    :build_screens(siting, panels) => :build_screens(
      siting,
      List.filled_by(panels.size, i => Fence { ..panels[i], height: new[i] }),
    )
  }
}

// Whether one of a change's heights is as high as it may go. A way out is the slow model's.
fn is_at_its_most(plan: Plan, change: Change, piece: Int) -> Bool {
  height = heights_in(change)[piece]
  higher: Shape = match change {
    :shift(..) => panic("a shift has no height")
    :obscure(id, _) => return height == window_of(plan, id).head
    :raise_sill(id, _) => return height == window_of(plan, id).head - 30
      or (window_of(plan, id).is_escape and height == plan.settings.escape_sill)
    :screen_balcony(id, _) => {
      some(:balcony(balcony)) = plan.shape(id) else panic("it isn't a balcony")
      :balcony(Balcony { ..balcony, screens: Screens.only(Side.all[piece], height + 1) })
    }
    :build_screens(_, panels) => :fence(Fence { ..panels[piece], height: height + 1 })
  }

  height == plan.settings.screen_limit or plan.parts.any((_, part) => {
    part.shape is :window(it) and it.is_escape and is_in_way_out(plan, higher, it, 0.0)
  })
}

// How much is raised, along each of a change's heights.
fn widths_of(plan: Plan, change: Change) -> List<F64> {
  match change {
    :screen_balcony(id, _) if plan.shape(id) is some(:balcony(it)) => [
      F64(it.depth),
      F64(it.mount.width),
      F64(it.depth),
    ]
    :build_screens(_, panels) => panels.map(it => it.run().length().round())
    else => [1.0]
  }
}

fn expect_only_higher(plan: Plan, low: Offer, high: Offer) {
  (bare, full) = (heights_in(low.fix.change), heights_in(high.fix.change))
  expect high.fix.change == at_heights(low.fix.change, full)
  expect high.fix.after == changed(plan, high.fix.change)

  var size = F64(low.size)
  for i, height in bare {
    most = if height == 0 { 0 } else { height + plan.settings.safety_margin }
    expect height <= full[i] <= most
    expect full[i] == most or is_at_its_most(plan, high.fix.change, i)
    size += F64(full[i] - height) * widths_of(plan, low.fix.change)[i]
  }

  expect F64(high.size) == size

  // No side of a balcony is already higher than the offer says.
  if high.fix.change is :screen_balcony(id, screens)
      and high.fix.after.shape(id) is some(:balcony(built)) {
    expect Side.all.all(side => screens.on(side) == 0 or screens.on(side) == built.screens.on(side))
  }
}

test "on cramped lots, a margin gives the same list, the same reasons and the same fixes, only higher" {
  set_time_limit(120s)
  seed = each(0..200)
  (bare, plan) = (cramped_lot(seed), margin_at(cramped_lot(seed), 30 - seed % 30))
  expect survey(plan) == survey(bare)
  for (finding, without) in all_advice(bare) {
    advice = advice_for(plan, finding.pair)
    expect (advice.ruled_out, advice.height_needed) == (without.ruled_out, without.height_needed)
    expect advice.offers.size == without.offers.size
    for low in without.offers {
      high = offer_in(advice, low.remedy()) else panic("it's gone")
      expect_only_higher(plan, low, high)
    }

    areas = advice.offers.filter(it => it.remedy() is :screen(_)).map(it => it.size)
    expect areas == areas.sorted()
  }
}

test "a margin can close another view, which then gets nothing added" {
  // The kitchen needs glass to 1.35 m. The line to the patio's far side is 1.375 m at the glass.
  plan = plus(face_to_face(280), sites.square_patio(500, 500, 150))
  expect swept(plan).chosen.map(it => it.fix.change)
    == [Change.obscure(bedroom, 135), :obscure(bedroom, 140)]
  expect swept(margin_at(plan, 3)).chosen.map(it => (it.fix.change, it.fix.also_closes))
    == [(Change.obscure(bedroom, 138), 1)]
}
