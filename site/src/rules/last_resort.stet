// Proves that a view with a new window at either end always has a fix on offer, since that window
// can be obscured right up to its top. Nothing here runs.
import ./advice { advise, is_advised, tries_the_top }
import ./buildable { is_buildable }
import ./fixes { changed, passes }
import ./listing { Listing }
import ./obstacles { has_obstacle, obstacle_for, solids_of }
import ./parts { Id, Window }
import ./places { Place, above_the_obscured, place_of }
import ./sight { Scene, look_alike }
import ./site_plan { Plan }
import ./survey { Finding, Pair, finding_for, is_traced, same_overlooking, survey }
import ./window_proposals { is_new_window }

// Whether `after` is the plan with this window obscured to its top, and nothing else changed.
spec fn is_blinded(plan: Plan, id: Id, after: Plan) -> Bool {
  identical(after.settings, plan.settings)
    and plan.shape(id) is some(:window(window))
    and after.shape(id) == :window(Window { ..window, obscured: window.head })
    and every other: Id {
      other == id or identical(after.shape(other), plan.shape(other))
    }
}

proof fn keeps_places(plan: Plan, id: Id, after: Plan, other: Id) {
  require is_blinded(plan, id, after), other != id

  claim identical(place_of(after, other), place_of(plan, other))
}

proof fn keeps_obstacles(a: Plan, id: Id, b: Plan) {
  require is_blinded(a, id, b) or is_blinded(b, id, a), Scene.of(a) returns _, Scene.of(b) returns _

  claim every obstacle in Scene.of(b).obstacles { has_obstacle(Scene.of(a).obstacles, obstacle) }

  prove every obstacle in Scene.of(b).obstacles {
    has_obstacle(Scene.of(a).obstacles, obstacle)
  } by {
    shape = b.parts[obstacle.id].shape
    prove identical(solids_of(a, shape), solids_of(b, shape))
    prove identical(obstacle, obstacle_for(a, obstacle.id, obstacle.solid))
  }
}

proof fn keeps_outlooks(plan: Plan, id: Id, after: Plan, viewer: Place, target: Place) {
  require is_blinded(plan, id, after), Scene.of(plan) returns _, Scene.of(after) returns _

  claim look_alike(
    Scene.of(plan).outlook(viewer, target, :winter),
    Scene.of(after).outlook(viewer, target, :winter),
  )

  keeps_obstacles(plan, id, after)
  keeps_obstacles(after, id, plan)
}

proof fn opens_no_view(plan: Plan, id: Id, after: Plan, pair: Pair) {
  require is_blinded(plan, id, after), is_traced(plan), is_traced(after), not pair.has(id)

  claim (finding_for(Scene.of(after), pair) is none) == (finding_for(Scene.of(plan), pair) is none)

  keeps_places(plan, id, after, pair.first)
  keeps_places(plan, id, after, pair.second)
  if place_of(plan, pair.first) is some(first) and place_of(plan, pair.second) is some(second) {
    keeps_outlooks(plan, id, after, first, second)
    keeps_outlooks(plan, id, after, second, first)
    same_overlooking(Scene.of(plan), Scene.of(after), pair, first, second)
  }
}

proof fn closes_its_views(plan: Plan, id: Id, after: Plan, pair: Pair) {
  require is_blinded(plan, id, after), is_traced(after), pair.has(id)

  claim finding_for(Scene.of(after), pair) is none

  if finding_for(Scene.of(after), pair) is some(Finding { worst, .. })
      and after.shape(id) is some(:window(window))
      and place_of(after, id)?.opening is some(opening)
      and opening.passed_at(worst.line) is some(fraction) {
    above_the_obscured(opening, window, worst.line.at(fraction))
  }
}

proof fn blinding_passes(listing: Listing, pair: Pair, id: Id, window: Window) {
  require every part, _ in listing.plan.parts { is_buildable(listing.plan, part, 0) }
  require every finding in survey(listing.plan) { listing.pairs.has(finding.pair) }
  require pair.has(id), is_new_window(listing.plan, id), listing.plan.shape(id) == :window(window)
  require changed(listing.plan, :obscure(id, window.head)) returns _
  require is_traced(listing.plan), is_traced(changed(listing.plan, :obscure(id, window.head)))

  claim passes(listing, pair, :obscure(id, window.head))

  after = changed(listing.plan, :obscure(id, window.head))
  prove is_blinded(listing.plan, id, after)
  prove every house: Id { identical(after.house(house), listing.plan.house(house)) }
  prove every part, _ in after.parts { is_buildable(after, part, 0) }
  prove every finding in survey(after) {
    finding.pair != pair and listing.pairs.has(finding.pair)
  } by {
    if finding.pair.has(id) {
      closes_its_views(listing.plan, id, after, finding.pair)
    } else {
      opens_no_view(listing.plan, id, after, finding.pair)
      prove survey(listing.plan).count(it => it.pair == finding.pair) == 1
    }
  }
}

// The plan is any that the page accepts.
pub proof fn glass_is_on_offer(listing: Listing, finding: Finding, id: Id) {
  require every part, _ in listing.plan.parts { is_buildable(listing.plan, part, 0) }
  require every it in survey(listing.plan) { listing.pairs.has(it.pair) }
  require finding.pair.has(id), is_new_window(listing.plan, id)
  require is_traced(listing.plan), is_advised(listing, finding)

  claim any offer in advise(listing, finding).offers { offer.is_glass() }

  if listing.plan.shape(id) is some(:window(window)) {
    tries_the_top(listing, finding, id, window)
    blinding_passes(listing, finding.pair, id, window)
  }
}
