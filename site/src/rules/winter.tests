import ./advised { advice_for, all_advice }
import ./example
import ./geometry { Line }
import ./lots { drawn_lot }
import ./survey { Pair }

// The proofs leave out the order of ties, and which other views a fix closes or makes worse.
test "felling a deciduous tree changes neither the list nor the offers" {
  plan = drawn_lot(each(0..120))
  for id, part in plan.parts {
    if not part.shape.loses_leaves() { continue }
    bare = without(plan, id)
    expect bare.parts.size == plan.parts.size - 1 and bare.in_winter() == plan.in_winter()
    expect worst_views(bare) == worst_views(plan)
    for (finding, before) in all_advice(plan) {
      after = advice_for(bare, finding.pair)
      expect after.height_needed == before.height_needed
      expect after.offers.map(it => (it.remedy(), it.fix.change, it.size, it.fix.also_closes))
        == before.offers.map(it => (it.remedy(), it.fix.change, it.size, it.fix.also_closes))
      expect after.offers.map(it => it.fix.worsens) == before.offers.map(it => it.fix.worsens)
    }
  }
}

fn worst_views(plan: Plan) -> List<(Pair, Line, Int)> {
  survey(plan).map(it => (it.pair, it.worst.line, it.percent_seen(:winter)))
}

test "only the deciduous trees are taken away for the winter" {
  plan = example.example()
  winter = plan.in_winter()
  expect plan.parts.filter((id, _) => not winter.parts.has(id)).map((_, part) => part.name)
    == ["Maple", "Apple"]
}
