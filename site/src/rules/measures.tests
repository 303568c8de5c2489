test "setting one measure changes no other" (shape: Shape, measure: Measure, value: Length) {
  var changed = shape
  if edit length(edit changed, measure) is some(found) { found = value } else { return }
  for other in Measure.all {
    expect length(changed, other)
      == if other == measure { some(value) } else { length(shape, other) }
  }
}
