// The list of overlooking pairs, and their lines on the plan.
import test_tabs { css }
import ./pages { open_with }
import ./rules/sites { behind_a_gap, neighbor, plus, two_houses }

with test_tabs

test "each pair is listed with its closest view and how much is seen" {
  tab = open_with(
    plus(plus(two_houses(), sites.fence(440, 250)), sites.window(neighbor, :west, 280), "Study")
  )
  expect tab.is_visible("2 overlooking views")
  expect tab.texts(css(".places strong")) == ["New · Bedroom", "New · Bedroom"]
  expect tab.texts(css(".places span")) == ["overlooks No. 9 · Patio", "overlooks No. 9 · Study"]
  expect tab.texts(css(".distance")) == ["8.01 m", "10.20 m"]
  expect tab.texts(css(".share"))[..2] == ["In summer: 57% seen", "In winter: 57% seen"]
}

test "a view behind a deciduous tree stays in the list in summer, and its fan goes" {
  tab = open_with(plus(two_houses(), sites.tree(:deciduous)))
  expect tab.is_visible("1 only in winter. The closest comes first.")
  expect (tab.attribute(css(".spots"), "d") else "").split('M').list().size == 35 + 1
  tab.click("Summer")
  expect tab.texts(css(".share")) == ["In summer: Behind leaves", "In winter: 100% seen"]
  expect tab.attribute(css(".fan"), "d") == "" and tab.count(css(".worst.behind-leaves")) == 1
}

test "two new windows that face each other take one row" {
  var plan = sites.both_new(two_houses())
  plan.remove(sites.patio)
  tab = open_with(plus(plan, sites.window(neighbor, :west, 280), "Study"))
  expect tab.texts(css(".places span")) == ["faces No. 9 · Study"]
}

test "choosing a row picks out its worst view on the plan" {
  tab = open_with(plus(two_houses(), sites.window(neighbor, :west, 280), "Study"))
  expect tab.attribute(css(".current .worst"), "d") == "M-60,0 L540,0"
  tab.click(css(".findings li:nth-child(2) button"))
  expect tab.attribute(css(".current .worst"), "d") == "M-60,-60 L960,-60"
  expect tab.texts(css(".sight-badge.current")) == ["2"]
}

test "a site with no overlooking says so" {
  expect open_with(plus(two_houses(), sites.tree(:evergreen))).is_visible("Nobody is overlooked")
}

test "a view through a gap between the spots is listed and drawn, and a fix closes it" {
  tab = open_with(behind_a_gap(10, 12))
  expect tab.is_visible("1 overlooking view") and tab.count(css(".current .worst")) == 1

  // It counts as one of the patio's 35 spots.
  expect tab.texts(css(".share")) == ["In summer: 2% seen", "In winter: 2% seen"]
  tab.click("Preview: Raise the sill")
  expect tab.is_visible("This line sets the height. It's stopped by the sill of New · Bedroom.")
  tab.click("Apply: Raise the sill")
  expect tab.is_visible("Nobody is overlooked")
}

test "a view through a chink in the leaves isn't said to be behind them" {
  tab = open_with(sites.behind_two_maples())
  tab.click("Summer")

  // It counts as one of the patio's 35 spots.
  expect tab.texts(css(".share")) == ["In summer: 2% seen", "In winter: 100% seen"]
  expect tab.is_visible("The closest comes first.") and tab.attribute(css(".fan"), "d") != ""
}
