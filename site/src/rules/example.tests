import ./advised { all_advice, all_offers }
import ./buildable { flaw_in }
import ./places { Place }
import ./sight { Scene }
import ./sites { swept }
import ./survey { survey }

expect flaw_in(example()) is none

test "every problem in the example can be fixed" {
  expect not survey(example()).is_empty()
  expect survey(swept(example()).current).is_empty()
}

// Adds a spot a third of the way between each two that are neighbors, from either end.
fn crowded(take place: Place) -> Place {
  spots = copy place.spots
  for one in spots {
    for other in spots {
      if 0.0 < (one - other).length() < 71.0 { place.spots.push(one.mix(other, 1.0 / 3.0)) }
    }
  }

  place
}

test "each fix in the example also holds between the spots that were tried" {
  for (finding, advice) in all_advice(example()) {
    for offer in advice.offers {
      scene = Scene.of(offer.fix.after)
      (viewer, target) = (scene.places[finding.worst.viewer], scene.places[finding.worst.target])
      outlook = scene.outlook(crowded(viewer), crowded(target), :winter)
      expect not outlook.lines().any(line => outlook.sees(line))
    }
  }
}

test "the example shows off each kind of fix" {
  remedies = all_offers(example()).map(offer => offer.remedy())
  expect remedies.has(:shift) and remedies.has(:sill) and remedies.has(:screen(:on_fence))
  expect remedies.has(:glass)
}

test "Fix them all obscures Alder's bedroom, and screens the fence for Hazel's living room" {
  plan = example()
  fixes = Map.of(swept(plan).chosen, it => (plan.full_name(it.fix.pair.first), it))
  expect fixes["Alder · Bedroom"].fix.change is :obscure(_, 150)
  expect fixes["Hazel · Living room"].remedy() == :screen(:on_fence)
  expect fixes["Hazel · Living room"].fix.change.screen_height() == 165
}
