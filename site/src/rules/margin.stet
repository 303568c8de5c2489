// Adds the safety margin to each height that a change sets, as far as the other rules allow.
import ./buildable { least_glass }
import ./fixes { Change, Proposal }
import ./heights { Piece, rises, with_heights }
import ./parts { Fence, Length, Screens, Side }
import ./site_plan { Plan, SafetyMargin, Settings }
import ./spoiling { spoiled_by }

// Whether `full` is the same change in the same place, with no height lower, and none higher by
// more than the margin. A balcony's side that's left open stays open.
pub spec fn is_only_higher(bare: Change, full: Change, margin: Int) -> Bool {
  match (bare, full) {
    (:raise_sill(id, low), :raise_sill(same, high)) | (:obscure(id, low), :obscure(same, high)) =>
      same == id and low <= high <= low + margin
    (:screen_balcony(id, low), :screen_balcony(same, high)) => same == id and every side: Side {
      low.on(side) <= high.on(side) <= if low.on(side) == 0 { 0 } else { low.on(side) + margin }
    }
    (:build_screens(siting, low), :build_screens(same, high)) => same == siting
      and high.size == low.size
      and every i in 0..low.size {
        high[i] == Fence { ..low[i], height: high[i].height }
          and low[i].height <= high[i].height <= low[i].height + margin
      }
    else => full == bare
  }
}

// Whether each height that `bare` raises has the whole margin in `full`, or else another centimeter
// would break a rule.
spec fn has_all_that_fits(plan: Plan, bare: Change, full: Change, margin: Int) -> Bool {
  Settings { screen_limit, escape_sill, .. } = plan.settings
  match (bare, full) {
    (:raise_sill(id, low), :raise_sill(_, high)) if plan.shape(id) is some(:window(window)) =>
      high == low + margin or high >= window.head - 30 or (window.is_escape and high >= escape_sill)
    (:obscure(id, low), :obscure(_, high)) if plan.shape(id) is some(:window(window)) =>
      high == low + margin or high >= window.head
    (:screen_balcony(id, low), :screen_balcony(_, high))
      if plan.shape(id) is some(:balcony(was)) => every side: Side {
        low.on(side) <= was.screens.on(side)
          or high.on(side) == low.on(side) + margin
          or high.on(side) >= screen_limit
          or spoiled_by(plan, :screen_balcony(id, Screens.only(side, high.on(side) + 1)))
            is not none
      }
    (:build_screens(siting, low), :build_screens(_, high)) => every i in 0..low.size {
      high[i].height == low[i].height + margin
        or high[i].height >= screen_limit
        or spoiled_by(plan, :build_screens(siting, [
          Fence { ..low[i], height: high[i].height + 1 },
        ])) is not none
    }
    else => true
  }
}

// The same change, only higher, and its size at that height.
pub fn with_margin(plan: Plan, bare: Proposal, margin: SafetyMargin) -> Proposal {
  claim is_only_higher(bare.change, result.change, margin)
  claim has_all_that_fits(plan, bare.change, result.change, margin)

  change = with_heights(bare.change, (piece, height) => {
    if is_left_alone(plan, piece, height) { height } else { topped_up(plan, piece, height, margin) }
  })

  added = rises(bare.change, change).sum(((piece, rise)) => piece.size_added(plan, rise))
  Proposal { change, size: bare.size + added }
}

// A balcony's screens are never lowered, so a side that's already this high isn't changed.
fn is_left_alone(plan: Plan, piece: Piece, height: Length) -> Bool {
  piece is :side(id, side)
    and not (plan.shape(id) is some(:balcony(balcony)) and height > balcony.screens.on(side))
}

// Each piece stops rising by itself.
fn topped_up(plan: Plan, piece: Piece, bare: Length, margin: SafetyMargin) -> Length {
  claim bare <= result <= bare + margin
  claim result == bare + margin or not can_reach(plan, piece, result + 1)

  var height = bare
  while height < bare + margin and can_reach(plan, piece, height + 1) { height += 1 }

  height
}

fn can_reach(plan: Plan, piece: Piece, height: Int) -> Bool {
  match piece {
    :sill(id) => plan.shape(id) is some(:window(window))
      and height <= window.head - least_glass
      and spoiled_by(plan, :raise_sill(id, height)) is none
    :glass(id) => plan.shape(id) is some(:window(window)) and height <= window.head
    :side(id, side) => height <= plan.settings.screen_limit
      and spoiled_by(plan, :screen_balcony(id, Screens.only(side, height))) is none
    :panel(siting, panel) => height <= plan.settings.screen_limit
      and spoiled_by(plan, :build_screens(siting, [Fence { ..panel, height }])) is none
  }
}
