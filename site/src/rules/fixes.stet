// The changes that can close a view, and the check that each has to pass before it's offered.
import ./measures { flaw_in }
import ./parts { Fence, Id, Length, Part, Screens, Side }
import ./sight { Scene }
import ./site_plan { Plan }
import ./survey { Pair, finding_for, is_plainly_open, survey }

// A balcony's screens are only ever raised, so a side that's 0 in `screen_balcony` is left alone.
pub type Change =
  | raise_sill(window: Id, sill: Length)
  | shift(window: Id, along: Length)
  | screen_balcony(balcony: Id, screens: Screens)
  | build_screens(panels: List<Fence>)

// The height of the tallest screen that it asks for, above the ground or the balcony that it stands
// on.
pub fn Change.screen_height(self) -> Int {
  match self {
    :screen_balcony(_, screens) => screens.tallest()
    :build_screens(panels) => panels.map(panel => panel.height).max() else 0
    else => 0
  }
}

// Whether each fence and each balcony's screen is within the limit, unless it was already there.
pub spec fn adds_nothing_taller(before: Plan, after: Plan, limit: Int) -> Bool {
  every id, part in after.parts {
    match part.shape {
      :fence(fence) => fence.height <= limit or before.parts.get(id) == part
      :balcony(balcony) => every side: Side {
        balcony.screens.on(side) <= limit
          or (before.shape(id) is some(:balcony(was))
            and balcony.screens.on(side) == was.screens.on(side))
      }
      else => true
    }
  }
}

pub fn changed(plan: Plan, change: Change) -> Plan {
  claim result.settings == plan.settings
  claim every id, _ in plan.parts { result.parts.has(id) }
  claim if change.screen_height() <= plan.settings.screen_limit {
    adds_nothing_taller(plan, result, plan.settings.screen_limit)
  }

  var after = plan
  match change {
    :raise_sill(id, sill) => if edit after.parts.get(id)
        is some(Part { shape: :window(window), .. }) {
      window.sill = sill
    }
    :shift(id, along) => if edit after.parts.get(id) is some(Part { shape: :window(window), .. }) {
      window.mount.along = along
    }
    :screen_balcony(id, screens) => if edit after.parts.get(id)
        is some(Part { shape: :balcony(balcony), .. }) {
      balcony.screens = balcony.screens.at_least(screens)
    }
    :build_screens(panels) => for panel in panels {
      after.add(Part { name: "Privacy screen", shape: :fence(panel) })
    }
  }

  after
}

// A change that has been checked. Only this file can make one, and the page offers nothing else.
// `after` is the plan with the change made, and `also_closes` counts the other pairs that it helps.
pub type Fix {
  pub readonly pair: Pair,
  pub readonly change: Change,
  pub readonly after: Plan,
  pub readonly also_closes: Int,
}
  claim finding_for(Scene.of(@after), @pair) is none
  claim @change.screen_height() <= @after.settings.screen_limit

// Whether `fix` does its job on this plan by fair means. It can't loosen the settings, take away a
// place, build above the limit, or leave any overlooking pair that isn't among those `listed`.
pub spec fn is_sound(fix: Fix, plan: Plan, listed: [Pair]) -> Bool {
  fix.after.settings == plan.settings
    and (every id, _ in plan.parts { fix.after.parts.has(id) })
    and adds_nothing_taller(plan, fix.after, plan.settings.screen_limit)
    and every finding in survey(fix.after) { listed.has(finding.pair) }
}

// Makes the change on a copy of the plan, and traces every view again. `listed` has the pairs that
// overlook now.
pub fn check(plan: Plan, listed: [Pair], pair: Pair, change: Change) -> Fix? {
  claim if result is some(fix) {
    fix.pair == pair and fix.change == change and is_sound(fix, plan, listed)
  }

  if change.screen_height() > plan.settings.screen_limit { return none }
  after = changed(plan, change)
  if is_plainly_open(Scene.of(after), pair) or flaw_in(after) is not none { return none }

  remaining = survey(after)
  if not remaining.all(finding => finding.pair != pair and listed.has(finding.pair)) { return none }
  Fix { pair, change, after, also_closes: listed.size - remaining.size - 1 }
}

// A change that's worth trying. `size` is how far it moves something, or the area that it builds.
pub data Proposal { change: Change, size: Int }

// Returns the smallest of the proposals that passes the check, and its size.
pub fn smallest(plan: Plan, listed: [Pair], pair: Pair, proposals: [Proposal]) -> (Fix, Int)? {
  claim if result is some((fix, _)) { fix.pair == pair and is_sound(fix, plan, listed) }
  claim if result is some((fix, size)) { proposals.has(Proposal { change: fix.change, size }) }
  claim every proposal in proposals {
    if check(plan, listed, pair, proposal.change) returns some(_) {
      result is some((_, size)) and size <= proposal.size
    }
  }

  for proposal in proposals.sorted_by(it => it.size) {
    if check(plan, listed, pair, proposal.change) is some(fix) { return (fix, proposal.size) }
  }

  none
}
