import ./advised { advice_for, all_offers, offer_in }
import ./fixes { changed }
import ./listing { listing_and_findings }
import ./lots { cramped_lot, winged_lot }
import ./model { is_in_way_out }
import ./parts { Window }
import ./sites { bedroom, swept, window_of }
import ./survey { survey }
import ./window_proposals { shifts }

// Whether both of a window's ends are at the back of the deck, going by where they are on the plan.
fn opens_onto(plan: Plan, window: Window, balcony: Balcony) -> Bool {
  house = plan.house(window.mount.house) else panic("it has no house")
  back = house.apron(balcony.mount, 0.0)
  (window.mount.house, window.mount.floor) == (balcony.mount.house, balcony.mount.floor)
    and house.apron(window.mount, 0.0).corners().all(end => back.distance_to(end) < 0.01)
}

// It goes by the slow model, whose way out is grown by `slack`.
fn is_of_no_use(plan: Plan, was: Window, now: Window, slack: F64) -> Bool {
  plan.parts.any((_, part) => match part.shape {
    :house(_) => is_in_way_out(plan, part.shape, now, slack)
    :balcony(balcony) => opens_onto(plan, was, balcony) and not opens_onto(plan, now, balcony)
    else => false
  })
}

fn expect_windows_of_use(before: Plan, after: Plan) {
  for id, part in after.parts {
    :window(now) = part.shape else continue
    was = window_of(before, id)
    expect now.mount == was.mount or not is_of_no_use(after, was, now, -0.1)
  }
}

test "on drawn lots, no fix moves a window against another house or off its balcony" {
  set_time_limit(120s)
  seed = each(0..100)
  for plan in [winged_lot(seed), cramped_lot(seed)] {
    for offer in all_offers(plan) { expect_windows_of_use(plan, offer.fix.after) }
    expect_windows_of_use(plan, swept(plan).current)
  }
}

test "on drawn lots, no shift to a usable place is smaller than the one that's offered" {
  set_time_limit(120s)
  plan = winged_lot(each(0..100)).unmarked()
  (listing, findings) = listing_and_findings(plan)
  finding = findings.first_where(it => it.pair.has(bedroom)) else return
  offered = offer_in(advice_for(plan, finding.pair), :shift)
  for proposal in shifts(plan, bedroom) {
    if offered is some(offer) and proposal.size >= offer.size { continue }
    after = changed(plan, proposal.change)
    expect survey(after).any(it => it.pair == finding.pair or not listing.pairs.has(it.pair))
      or is_of_no_use(plan, window_of(plan, bedroom), window_of(after, bedroom), 8.0)
  }
}
