import ./advised { advice_for, all_advice, all_offers, change_in }
import ./fixes { changed }
import ./lots { cramped_lot }
import ./model { is_in_way_out }
import ./parts { Balcony, Mount, Screens, Shape }
import ./sites {
  altering, bedroom, both_new, escape_sill_at, face_to_face, fence, kitchen, limited, marked, plus,
  swept, window_of,
}
import ./survey { survey }

test "an escape window's sill is raised as far as the escape sill height, and no further" {
  plan = marked(face_to_face(280), bedroom)
  expect change_in(advice_for(escape_sill_at(plan, 135)), :sill) == :raise_sill(bedroom, 135)
  expect change_in(advice_for(escape_sill_at(plan, 134)), :sill) is none
}

test "of two new windows, the sill that's raised is the one that isn't marked" {
  plan = marked(both_new(face_to_face()), bedroom)
  expect change_in(advice_for(plan), :sill) == :raise_sill(kitchen, 165)
  expect change_in(advice_for(marked(plan, kitchen)), :sill) is none
}

test "no screen is built in a way out, whoever's it is" {
  (id, near, far) = each((bedroom, 80, 90), (kitchen, 320, 310))
  plan = plus(face_to_face(), fence(near, 90))
  expect change_in(advice_for(plan), :screen(:on_fence))?.screen_height() == 165
  expect advice_for(marked(plan, id)).offers
      .map(it => it.remedy())
      .count(it => it is :screen(:outside_window(_)))
    == 2
  expect change_in(advice_for(marked(plan, id)), :screen(:on_fence)) is none
  further = marked(plus(face_to_face(), fence(far, 90)), id)
  expect change_in(advice_for(further), :screen(:on_fence))?.screen_height() == 165
}

test "a screen that's ruled out along one fence goes along the next, even where that's in two parts" {
  var plan = plus(marked(face_to_face(), bedroom), fence(80, 90))
  ends: List<(Int, Int)> = each([(-300, 300)], [(-300, 0), (0, 300)])
  for (from, to) in ends { plan = plus(plan, fence(200, 60, from: from, to: to)) }

  expect change_in(advice_for(plan), :screen(:on_fence)) is some(:build_screens(_, panels))
    and panels.map(it => it.from.x) == ends.map(_ => 200)
}

test "the height that's given for screens over the limit is that of one which could be built" {
  // The fence is 50 cm from the kitchen, so a screen there is lower than one that's 1 m from it.
  plan = plus(limited(face_to_face(280), 200), fence(350, 90))
  expect advice_for(plan).height_needed == 240
  expect advice_for(marked(plan, kitchen)).height_needed == 265
}

test "an escape window isn't shifted to where it's blocked" {
  plan = plus(face_to_face(), fence(60, 180, from: -300, to: -70))
  expect change_in(advice_for(plan), :shift) == :shift(bedroom, 390)
  expect change_in(advice_for(marked(plan, bedroom)), :shift) is none
}

test "a shift keeps a window's mark and its obscured glass" {
  plan = altering(sites.north_patio(), bedroom, it => (it.obscured, it.is_escape) = (100, true))
  [shift] = swept(plan).chosen else panic("there should be one fix")
  moved = window_of(shift.fix.after, bedroom)
  expect shift.remedy() == :shift and (moved.obscured, moved.is_escape) == (100, true)
}

// It's right in front of the bedroom, and just as wide.
fn narrow_balcony(plan: Plan, front: Int = 0) -> Shape {
  mount = window_of(plan, bedroom).mount
  :balcony(Balcony { mount, depth: 60, screens: Screens { front } })
}

test "a balcony's screen may be raised only under the sill, over the top or to the side" {
  plan = marked(face_to_face(280), bedroom)
  (was, raised, spoiled) = each(
    (0, Screens { front: 90, left: 200, right: 200 }, false),
    (0, Screens { front: 91 }, true),
    (150, Screens { left: 200 }, false),
    (209, Screens { front: 240 }, true),
    (210, Screens { front: 240 }, false),
  )

  expect (spoiled_by(plus(plan, narrow_balcony(plan, front: was)), :screen_balcony(5, raised))
      == bedroom)
    == spoiled
}

test "a view that has a fix only after a later one is made is fixed too" {
  // The balcony can't be screened until the bedroom has been shifted out from behind it. It's a
  // little narrower than the bedroom, which therefore needn't stay on it.
  plan = marked(limited(sites.north_patio(), 180), bedroom)
  mount = Mount { ..window_of(plan, bedroom).mount, width: 119 }
  sweep = swept(plus(plan, :balcony(Balcony { mount, depth: 60 })))
  expect sweep.chosen.map(it => it.remedy()) == [:shift, :screen(:on_balcony(4))]
  expect survey(sweep.current).is_empty()
}

// It goes by the slow model, and by the two plans alone.
fn expect_escapes_kept(before: Plan, after: Plan) {
  for id, part in after.parts {
    :window(window) = part.shape else continue
    was = window_of(before, id)
    expect window.is_escape == was.is_escape
    if not window.is_escape { continue }
    expect window.sill <= max(was.sill, before.settings.escape_sill)
    for other, it in after.parts {
      if not is_in_way_out(after, it.shape, window, -0.1) { continue }
      earlier = before.shape(other) else panic("{it.name} was built in a way out")
      expect window.mount == was.mount and is_in_way_out(before, earlier, was, -0.1)
    }
  }
}

test "on cramped lots, neither an offer nor Fix them all spoils an escape window" {
  set_time_limit(120s)
  plan = sites.margin_at(cramped_lot(each(0..150)), each(0, 30))
  for offer in all_offers(plan) { expect_escapes_kept(plan, offer.fix.after) }
  expect_escapes_kept(plan, swept(plan).current)
}

test "a fix that's gone because of a mark is explained, and one that's explained would have worked" {
  set_time_limit(120s)
  plan = cramped_lot(each(0..100))
  for (finding, advice) in all_advice(plan) {
    for offer in advice_for(plan.unmarked(), finding.pair).offers {
      changes = advice.offers.map(it => it.fix.change) + advice.ruled_out.map(it => it.change)
      expect changes.has(offer.fix.change)
    }

    for it in advice.ruled_out {
      expect window_of(plan, it.window).is_escape
      expect not survey(changed(plan, it.change)).any(left => left.pair == finding.pair)
    }
  }
}
