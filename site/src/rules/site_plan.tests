import ./sites { bedroom, neighbor, new_home, patio, two_houses }

test "removing a house removes its windows, and nothing of another house's" {
  var plan = two_houses()
  plan.remove(new_home)
  expect plan.parts.keys() == [neighbor, patio]
  expect plan.home_of(patio) == neighbor
}

test "a patio doesn't pass to the next house that takes its home's id" {
  var plan = two_houses()
  plan.remove(neighbor)
  expect plan.add(Part { name: "Another", shape: :house(sites.house(2000)) }) == neighbor
  expect plan.home_of(patio) is none
  expect plan.full_name(patio) == "Patio"
}

expect two_houses().full_name(bedroom) == "New · Bedroom"

test "a plan reads back as it was written" (plan: Plan) {
  expect json.try_decode<Plan>(json.encode(plan)) == plan
}

test "a saved plan opens with a rule at the end of its range, and not past it" {
  (reach, opens) = each((299, false), (300, true), (3000, true), (3001, false))
  text = json.encode(two_houses()).replace(`"reach":1200`, "\"reach\":{reach}")
  expect (json.try_decode<Plan>(text) is not none) == opens
}
