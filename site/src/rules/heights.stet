// Takes a change apart into the heights that it sets, and puts it together again with others.
import ./fixes { Change }
import ./parts { Fence, Id, Length, Screens, Side }
import ./site_plan { Plan }
import ./sitings { GroundSiting }

// Sills, glass and screens are tried at multiples of this, before any safety margin.
pub const height_step = 5

// Something that has a height of its own.
pub type Piece = sill(Id) | glass(Id) | side(Id, Side) | panel(GroundSiting, Fence)

// Each height is from its piece's floor. A shift has none, and nor does a side that's left at 0.
pub fn heights_of(change: Change) -> List<(Piece, Length)> {
  match change {
    :shift(..) => []
    :raise_sill(id, sill) => [(:sill(id), sill)]
    :obscure(id, height) => [(:glass(id), height)]
    :screen_balcony(id, screens) => Side.all
      .filter(side => screens.on(side) > 0)
      .map(side => (Piece.side(id, side), screens.on(side)))
    :build_screens(siting, panels) => panels.map(it => (Piece.panel(siting, it), it.height))
  }
}

// The same change, with each of those heights replaced.
pub fn with_heights(change: Change, height_for: fn(Piece, Length) -> Length) -> Change {
  match change {
    :shift(..) => change
    :raise_sill(id, sill) => :raise_sill(id, height_for(:sill(id), sill))
    :obscure(id, height) => :obscure(id, height_for(:glass(id), height))
    :screen_balcony(id, Screens { left, front, right }) => :screen_balcony(id, Screens {
      left: if left > 0 { height_for(:side(id, :left), left) } else { 0 },
      front: if front > 0 { height_for(:side(id, :front), front) } else { 0 },
      right: if right > 0 { height_for(:side(id, :right), right) } else { 0 },
    })
    :build_screens(siting, panels) => :build_screens(siting, panels.map(it => Fence {
      ..it,
      height: height_for(:panel(siting, it), it.height),
    }))
  }
}

// How much higher each piece is in `high`, which is the same change as `low` but for its heights.
pub fn rises(low: Change, high: Change) -> List<(Piece, Int)> {
  (lower, higher) = (heights_of(low), heights_of(high))
  List.filled_by(lower.size, i => (lower[i].0, higher[i].1 - lower[i].1))
}

// How far above the ground its height is measured from.
pub fn Piece.floor(self, plan: Plan) -> Length {
  match self {
    :sill(id) | :glass(id) | :side(id, _) =>
      plan.shape(id)?.mount()?.floor else panic("a window or a balcony has a floor")
    :panel(..) => 0
  }
}

// What raising it this far adds to a fix's size. For a screen, that's an area.
pub fn Piece.size_added(self, plan: Plan, rise: Int) -> Int {
  match self {
    :sill(_) | :glass(_) => rise
    :side(id, side) => {
      some(:balcony(balcony)) = plan.shape(id) else panic("only a balcony has sides")
      rise * balcony.length_of(side)
    }
    :panel(_, panel) => rise * panel.length()
  }
}
