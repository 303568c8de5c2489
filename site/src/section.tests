// The cross section under the plan.
import test_tabs { css }
import ./pages { open_with }
import ./rules/sites { plus, two_houses }

with test_tabs

test "the section shows the worst view, with the sill and the fence that it passes" {
  tab = open_with(plus(two_houses(), sites.fence(240, 180)))
  expect tab.texts(css("figcaption p"))
    == ["The worst view is 6.62 m long. In winter, nothing stops it."]
  expect tab.attribute(css(".sight-line .reach"), "d") == "M0,-445 L600,-165"
  expect tab.attribute(css(".cut-fence"), "d") == "M300,0 L300,-180"
  expect tab.texts(css(".section-drawing text"))
    == ["New · Bedroom", "sill 0.90 m", "No. 9 · Patio", "1.80 m"]
}

test "in summer the line ends in the leaves" {
  tab = open_with(plus(two_houses(), sites.tree(:deciduous), "Maple"))
  expect tab.count(css(".sight-line.closed")) == 0 and tab.count(css(".cut-tree.bare")) == 1
  tab.click("Summer")
  expect tab.texts(css("figcaption p"))
    == ["The worst view is 6.62 m long. In summer, it's stopped by Maple."]
  expect tab.count(css(".sight-line.closed")) == 1 and tab.count(css(".cut-tree.bare")) == 0
}

test "when nothing is overlooked, the section shows what's in the way" {
  tab = open_with(plus(two_houses(), sites.tree(:evergreen), "Cedar"))
  expect tab.is_visible(
    "No view is open. Here's one that's closed. In winter, it's stopped by Cedar."
  )
  expect tab.attribute(css(".sight-line .rest"), "d") is some(path) and path.ends_with("L600,-165")
}

test "there's no section when nobody is in range" {
  var plan = two_houses()
  plan.settings.reach = 650
  tab = open_with(plan)
  expect tab.is_visible("When something is overlooked, a cross section of the view is drawn here.")
}

test "the glass, the floor, the people and a crown are at their heights" {
  tab = open_with(plus(two_houses(), sites.tree(:deciduous)))
  expect ["x", "y", "height"].map(it => tab.attribute(css("rect.glass"), it) else "")
    == ["51", "-490", "120"]
  expect tab.attribute(css(".floor"), "d") == "M-540,-280 H60"
  expect tab.count(css(".person[transform^='translate(0 -280)']")) == 1
  expect tab.attribute(css(".cut-tree"), "transform") == "translate(320,-325)"
  expect ["rx", "ry"].map(it => tab.attribute(css(".cut-tree ellipse"), it) else "")
    == ["240", "275"]
}
