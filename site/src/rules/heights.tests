import ./parts { Peg }
import ./sites { balcony, bedroom, plus, two_houses }

const deck = 5

fn panel(length: Int, height: Int) -> Fence {
  Fence { from: Peg { x: 0, y: 0 }, to: Peg { x: 0, y: length }, height, is_screen: true }
}

test "the heights that are replaced are just those that are listed" (change: Change) {
  expect with_heights(change, (_, height) => height) == change
  halved = with_heights(change, (_, height) => (height + 1) / 2)
  expect heights_of(halved).map(it => it.1) == heights_of(change).map(it => (it.1 + 1) / 2)
  expect halved.remedy() == change.remedy()
}

test "each piece has its own floor, and a screen's rise adds its area" {
  (change, floors, sizes): (Change, List<Int>, List<Int>) = each(
    (:shift(bedroom, 100), [], []),
    (:raise_sill(bedroom, 150), [280], [10]),
    (:obscure(bedroom, 150), [280], [10]),
    (:screen_balcony(deck, Screens { left: 160, front: 140 }), [280, 280], [1500, 3000]),
    (:build_screens(:on_fence, [panel(200, 180), panel(70, 90)]), [0, 0], [2000, 700]),
  )

  plan = plus(two_houses(), balcony())
  added = rises(change, with_heights(change, (_, height) => height + 10))
  expect added.map(((piece, _)) => piece.floor(plan)) == floors
  expect added.map(((piece, rise)) => piece.size_added(plan, rise)) == sizes
}
