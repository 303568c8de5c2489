// Adds the safety margin to each height that a change sets, as far as the other rules allow.
import ./fixes { Change, Proposal }
import ./measures { least_glass }
import ./parts { Fence, Id, Length, Screens, Side }
import ./site_plan { Plan, SafetyMargin }
import ./spoiling { spoiled_by }

// The same change, only higher, and its size at that height.
pub fn with_margin(plan: Plan, bare: Proposal, margin: SafetyMargin) -> Proposal {
  match bare.change {
    :shift(..) => bare
    :raise_sill(id, low) => {
      sill = topped_up(plan, :sill(id), low, margin)
      Proposal { change: :raise_sill(id, sill), size: bare.size + sill - low }
    }
    :obscure(id, low) => {
      height = topped_up(plan, :glass(id), low, margin)
      Proposal { change: :obscure(id, height), size: bare.size + height - low }
    }
    :screen_balcony(id, low) => {
      some(:balcony(balcony)) = plan.shape(id) else panic("only a balcony has sides")
      screens = Screens {
        left: side_height(plan, id, :left, low.left, margin),
        front: side_height(plan, id, :front, low.front, margin),
        right: side_height(plan, id, :right, low.right, margin),
      }

      added = Side.all.sum(side => (screens.on(side) - low.on(side)) * balcony.length_of(side))
      Proposal { change: :screen_balcony(id, screens), size: bare.size + added }
    }
    :build_screens(low) => {
      panels = low.map(it => Fence { ..it, height: topped_up(plan, :panel(it), it.height, margin) })
      Proposal { change: :build_screens(panels), size: bare.size + area_of(panels) - area_of(low) }
    }
  }
}

// Something that has a height of its own, and so stops rising by itself.
type Piece = sill(Id) | glass(Id) | side(Id, Side) | panel(Fence)

fn topped_up(plan: Plan, piece: Piece, bare: Length, margin: SafetyMargin) -> Length {
  var height = bare
  while height < bare + margin and can_reach(plan, piece, height + 1) { height += 1 }

  height
}

fn can_reach(plan: Plan, piece: Piece, height: Int) -> Bool {
  match piece {
    :sill(id) => plan.shape(id) is some(:window(window))
      and height <= window.head - least_glass
      and spoiled_by(plan, :raise_sill(id, height)) is none
    :glass(id) => plan.shape(id) is some(:window(window)) and height <= window.head
    :side(id, side) => height <= plan.settings.screen_limit
      and spoiled_by(plan, :screen_balcony(id, Screens.only(side, height))) is none
    :panel(panel) => height <= plan.settings.screen_limit
      and spoiled_by(plan, :build_screens([Fence { ..panel, height }])) is none
  }
}

// A side that the change leaves alone gets no margin.
fn side_height(plan: Plan, id: Id, side: Side, bare: Length, margin: SafetyMargin) -> Length {
  is_raised = plan.shape(id) is some(:balcony(balcony)) and bare > balcony.screens.on(side)
  if is_raised { topped_up(plan, :side(id, side), bare, margin) } else { bare }
}

fn area_of(panels: [Fence]) -> Int { panels.sum(panel => panel.length() * panel.height) }
