// The changes that can close a view, and the check that each has to pass before it's offered.
import ./buildable { flaw_in, is_buildable, is_well_sized }
import ./listing { Listing }
import ./parts { Balcony, Fence, Id, Length, Mount, Part, Screens, Shape, Side, Window }
import ./places { is_of_new_home }
import ./shifting { is_usable_at, keeps_windows_usable, usable_on_both, windows_stay_usable }
import ./sight { Scene, has_all_in_winter, same_houses, stand_alike }
import ./site_plan { Plan }
import ./sitings { GroundSiting, Siting }
import ./spoiling { escapes_are_kept, keeps_escapes, same_spoiling, spoiled_by }
import ./survey { Pair, finding_for, is_plainly_open, is_traced, same_survey, survey }
import ./window_proposals { new_window }
import ./worsening { Worsened, names_worse_views, worse_views }

part lemmas/fixes

// A balcony's screens are only ever raised, so a side that's 0 in `screen_balcony` is left alone. A
// `siting` says which place the panels were drawn for, and so which offer they are.
pub type Change =
  | raise_sill(window: Id, sill: Length)
  | shift(window: Id, along: Length)
  | obscure(window: Id, height: Length)
  | screen_balcony(balcony: Id, screens: Screens)
  | build_screens(siting: GroundSiting, panels: List<Fence>)

// The kinds of change. A view gets at most one offer of each.
pub type Remedy = sill | shift | screen(Siting) | glass

pub fn Change.remedy(self) -> Remedy {
  match self {
    :raise_sill(..) => :sill
    :shift(..) => :shift
    :obscure(..) => :glass
    :screen_balcony(id, _) => :screen(:on_balcony(id))
    :build_screens(siting, _) => :screen(siting)
  }
}

// The height of the tallest screen that it asks for, above the ground or the balcony that it stands
// on.
pub fn Change.screen_height(self) -> Int {
  match self {
    :screen_balcony(_, screens) => screens.tallest()
    :build_screens(_, panels) => panels.map(panel => panel.height).max() else 0
    else => 0
  }
}

// Whether each fence and each balcony's screen is within the limit, unless it was already there.
pub spec fn adds_nothing_taller(before: Plan, after: Plan, limit: Int) -> Bool {
  every id, part in after.parts {
    match part.shape {
      :fence(fence) => fence.height <= limit or before.parts.get(id) == part
      :balcony(balcony) => every side: Side {
        balcony.screens.on(side) <= limit
          or (before.shape(id) is some(:balcony(was))
            and balcony.screens.on(side) == was.screens.on(side))
      }
      else => true
    }
  }
}

// Whether a part is as it was, but for a new window's higher sill, higher obscured glass or place
// along the wall, or a balcony's higher screens.
spec fn is_fairly_altered(was: Shape, now: Shape, is_new: Bool) -> Bool {
  match (was, now) {
    (:window(before), :window(after)) if is_new => after.sill >= before.sill
      and after.obscured >= before.obscured
      and after == Window {
        ..before,
        sill: after.sill,
        obscured: after.obscured,
        mount: Mount { ..before.mount, along: after.mount.along },
      }
    (:balcony(before), :balcony(after)) => after == Balcony { ..before, screens: after.screens }
      and every side: Side { after.screens.on(side) >= before.screens.on(side) }
    else => now == was
  }
}

// Whether every part is still there, altered only by fair means, and all that's added is screens.
// So no room stops being private, no tree turns evergreen and no neighbor's window is touched.
pub spec fn keeps_the_site(before: Plan, after: Plan) -> Bool {
  (every id, part in before.parts {
    after.parts.get(id) is some(now)
      and now.name == part.name
      and is_fairly_altered(part.shape, now.shape, is_of_new_home(before, id))
  })
    and every id, part in after.parts {
      before.parts.has(id) or (part.shape is :fence(fence) and fence.is_screen)
    }
}

// One fair change after another is still fair.
pub proof fn site_stays_kept(first: Plan, second: Plan, third: Plan) {
  require keeps_the_site(first, second), keeps_the_site(second, third)

  claim keeps_the_site(first, third)
}

// Only a new window may be changed, a sill or obscured glass only goes up, a shift is to a usable
// place, and what's built is held to the limit.
fn Change.is_allowed(self, plan: Plan) -> Bool {
  match self {
    :raise_sill(id, sill) => new_window(plan, id) is some((window, _)) and sill >= window.sill
    :shift(id, along) =>
      new_window(plan, id) is some((window, _)) and is_usable_at(plan, window, along)
    :obscure(id, height) => new_window(plan, id) is some((window, _)) and height >= window.obscured
    :screen_balcony(..) => true
    :build_screens(_, panels) => panels.all(panel => panel.is_screen)
  }
}

// What a change makes of one part's shape.
spec fn altered(id: Id, shape: Shape, change: Change) -> Shape {
  match (shape, change) {
    (:window(window), :raise_sill(chosen, sill)) if chosen == id =>
      :window(Window { ..window, sill })
    (:window(window), :shift(chosen, along)) if chosen == id =>
      :window(Window { ..window, mount: Mount { ..window.mount, along } })
    (:window(window), :obscure(chosen, height)) if chosen == id =>
      :window(Window { ..window, obscured: height })
    (:balcony(balcony), :screen_balcony(chosen, screens)) if chosen == id =>
      :balcony(Balcony { ..balcony, screens: balcony.screens.at_least(screens) })
    else => shape
  }
}

// Whether `after` is the plan with just this change made.
pub spec fn is_made(plan: Plan, change: Change, after: Plan) -> Bool {
  (every id, part in plan.parts { after.shape(id) == altered(id, part.shape, change) })
    and (every id, part in after.parts {
      plan.parts.has(id)
        or (change is :build_screens(_, panels)
          and part.shape is :fence(fence)
          and panels.has(fence))
    })
    and if change is :build_screens(_, panels) {
      every panel in panels {
        any _, part in after.parts { part.shape == :fence(panel) }
      }
    }
}

pub fn changed(plan: Plan, change: Change) -> Plan {
  claim result.settings == plan.settings
  claim every id, _ in plan.parts { result.parts.has(id) }
  claim if change.is_allowed(plan) { keeps_the_site(plan, result) }
  claim is_made(plan, change, result)
  claim if change.screen_height() <= plan.settings.screen_limit {
    adds_nothing_taller(plan, result, plan.settings.screen_limit)
  }

  var after = plan
  match change {
    :raise_sill(id, sill) => if edit after.parts.get(id)
        is some(Part { shape: :window(window), .. }) {
      window.sill = sill
    }
    :shift(id, along) => if edit after.parts.get(id) is some(Part { shape: :window(window), .. }) {
      window.mount.along = along
    }
    :obscure(id, height) => if edit after.parts.get(id)
        is some(Part { shape: :window(window), .. }) {
      window.obscured = height
    }
    :screen_balcony(id, screens) => if edit after.parts.get(id)
        is some(Part { shape: :balcony(balcony), .. }) {
      balcony.screens = balcony.screens.at_least(screens)
    }
    :build_screens(_, panels) => for panel in panels {
      after.add(Part { name: "Privacy screen", shape: :fence(panel) })
    }
  }

  after
}

// A change that has been checked. Only this file can make one, and the page offers nothing else.
// `after` is the plan with the change made, and `also_closes` counts the other pairs that it helps.
// Only a shift `worsens` any, since no other change opens a line.
pub type Fix {
  pub readonly pair: Pair,
  pub readonly change: Change,
  pub readonly after: Plan,
  pub readonly also_closes: Int,
  pub readonly worsens: List<Worsened>,
}
  claim finding_for(Scene.of(@after), @pair) is none
  claim @change.screen_height() <= @after.settings.screen_limit
  claim @change is :shift(..) or @worsens.is_empty()

// Whether `fix` does just what its change says on the plan, and does its job by fair means. It
// can't loosen the settings, alter the rest of the site, build above the limit, spoil an escape
// window, move a window to where it's no use, or leave an overlooking pair that isn't another of
// those listed. A shift has to name each view that it makes worse.
pub spec fn is_sound(fix: Fix, listing: Listing) -> Bool {
  plan = listing.plan
  fix.after.settings == plan.settings
    and is_made(plan, fix.change, fix.after)
    and keeps_the_site(plan, fix.after)
    and adds_nothing_taller(plan, fix.after, plan.settings.screen_limit)
    and keeps_escapes(plan, fix.after)
    and keeps_windows_usable(plan, fix.after)
    and (every finding in survey(fix.after) {
      finding.pair != fix.pair and listing.pairs.has(finding.pair)
    })
    and if fix.change is :shift(..) {
      names_worse_views(fix.worsens, survey(plan), survey(fix.after))
    }
}

// Whether a change is fair, spoils no escape window, can be built, closes the pair's view and opens
// no other.
pub spec fn passes(listing: Listing, pair: Pair, change: Change) -> Bool {
  plan = listing.plan
  after = changed(plan, change)
  change.screen_height() <= plan.settings.screen_limit
    and change.is_allowed(plan)
    and spoiled_by(plan, change) is none
    and (every id, _ in after.parts { is_buildable(after, id, 0) })
    and every finding in survey(after) { finding.pair != pair and listing.pairs.has(finding.pair) }
}

// Makes the change on a copy of the plan, and traces every view again.
pub fn check(listing: Listing, pair: Pair, change: Change) -> Fix? {
  claim if result is some(fix) {
    fix.pair == pair and fix.change == change and is_sound(fix, listing)
  }

  // It refuses nothing that's fair and works.
  claim if is_traced(changed(listing.plan, change)) {
    (result is not none) == passes(listing, pair, change)
  }

  (plan, listed) = (listing.plan, listing.pairs)
  if change.screen_height() > plan.settings.screen_limit { return none }
  if not change.is_allowed(plan) or spoiled_by(plan, change) is not none { return none }
  after = changed(plan, change)
  proof escapes_are_kept(plan, change, after)
  proof windows_stay_usable(plan, change, after)
  scene = Scene.of(after)

  // Nearly every change that fails does so at one of these, and needn't cost a whole survey.
  suspects = pairs_at_risk(scene, listed, pair, change)
  if suspects.any(it => is_plainly_open(scene, it)) or flaw_in(after) is not none { return none }
  if suspects.any(it => finding_for(scene, it) is not none) { return none }

  remaining = survey(after)
  if not remaining.all(finding => finding.pair != pair and listed.has(finding.pair)) { return none }
  worsens = if change is :shift(..) { worse_views(survey(plan), remaining) } else { [] }
  Fix { pair, change, after, also_closes: listed.size - remaining.size - 1, worsens }
}

// The pair that a change has to close, and those that a shifted window could open.
fn pairs_at_risk(scene: Scene, listed: [Pair], pair: Pair, change: Change) -> List<Pair> {
  claim result.has(pair) and every it in result { it == pair or not listed.has(it) }

  :shift(id, _) = change else return [pair]
  others = scene.places.keys().filter(other => other != id)
  pairs = others.map(other => Pair { first: min(id, other), second: max(id, other) })
  [pair] + pairs.filter(it => not listed.has(it))
}

// A change that's worth trying. `size` is how far it moves or raises something, or the area that it
// builds.
pub data Proposal { change: Change, size: Int }

// Returns the smallest of the proposals that passes the check, and its size.
pub fn smallest(listing: Listing, pair: Pair, proposals: [Proposal]) -> (Fix, Int)? {
  claim if result is some((fix, _)) { fix.pair == pair and is_sound(fix, listing) }
  claim if result is some((fix, size)) { proposals.has(Proposal { change: fix.change, size }) }
  claim every proposal in proposals {
    if check(listing, pair, proposal.change) returns some(_) {
      result is some((_, size)) and size <= proposal.size
    }
  }

  // Of those that tie, it's the first.
  spec in_order = by_size(proposals)
  claim if result is some((fix, size)) {
    any i in 0..in_order.size {
      in_order[i] == Proposal { change: fix.change, size }
        and check(listing, pair, in_order[i].change) is not none
        and every j in 0..i { check(listing, pair, in_order[j].change) is none }
    }
  }

  sorted = by_size(proposals)
  for at, proposal in sorted {
    invariant every j in 0..at { check(listing, pair, sorted[j].change) is none }

    if check(listing, pair, proposal.change) is some(fix) { return (fix, proposal.size) }
  }

  none
}

fn by_size(proposals: [Proposal]) -> List<Proposal> { proposals.sorted_by(it => it.size) }
