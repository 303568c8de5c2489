// What's in a way out depends on no part of the plan but its houses.
part of escape

pub spec fn has_same_houses(a: Plan, b: Plan) -> Bool {
  every id: Id { identical(a.house(id), b.house(id)) }
}

pub proof fn same_blocking(a: Plan, b: Plan, shape: Shape, window: Window) {
  require has_same_houses(a, b)

  claim blocks(a, shape, window) == blocks(b, shape, window)

  prove identical(way_out(a, window), way_out(b, window))
  prove identical(solids_of(a, shape), solids_of(b, shape))
}

pub proof fn same_raising(
  a: Plan,
  b: Plan,
  balcony: Balcony,
  side: Side,
  height: Length,
  window: Window,
) {
  require has_same_houses(a, b)

  claim raises_into(a, balcony, side, height, window)
    == raises_into(b, balcony, side, height, window)

  prove identical(way_out(a, window), way_out(b, window))
  prove identical(a.house(balcony.mount.house), b.house(balcony.mount.house))
}
