import test_tabs { css, open_tab }
import ./pages { drawn, open_with }
import ./rules/sites { plus, two_houses }

with test_tabs

test "a first visit shows the example" {
  tab = open_tab("/")
  expect tab.is_visible("Orchard Lane")
  expect tab.count(css(".house.new")) == 3 and tab.count(css(".house")) == 6
}

test "parts are drawn where they are" {
  tab = open_with(plus(two_houses(), sites.fence(440, 180), "Fence"))
  expect tab.attribute(drawn("New", ".house"), "transform") == "translate(-600,-400) rotate(0)"
  expect tab.attribute(drawn("No. 9 · Patio", ".patio"), "transform")
    == "translate(515,-125) rotate(0)"
  expect tab.attribute(drawn("Fence", ".fence"), "d") == "M440,-1000 L440,1000"
  expect tab.is_visible("1.80 m")
}

test "only the deciduous trees are bare, and only in winter" {
  tab = open_tab("/")
  expect tab.count(css(".tree.bare")) == 2 and tab.count(css(".evergreen.bare")) == 0
  tab.click("Summer")
  expect tab.count(css(".tree.bare")) == 0
}

test "the page fits a phone" {
  tab = open_tab("/")
  tab.resize(360, 740)
  expect not tab.overflows_horizontally(css("html"))
  expect not tab.bounding_box(css("h1")).overlaps(tab.bounding_box("Summer"))
}

test "nothing panics, whatever is clicked and typed" {
  set_time_limit(120s)
  open_with(plus(two_houses(), sites.balcony())).run_random_steps(80)
}

test "a tree and a balcony are drawn to scale" {
  tab = open_with(
    plus(plus(two_houses(), sites.tree(:evergreen), "Cedar"), sites.balcony(), "Deck")
  )

  // The points of an evergreen's outline stand 3% proud of its crown, which is 4.8 m across.
  expect tab.attribute(drawn("Cedar", ".crown"), "d") is some(path)
    and path.starts_with("M247.2,0 ")
  expect tab.attribute(drawn("Cedar", ".tree"), "transform") == "translate(260,0)"
  expect tab.attribute(drawn("New · Deck", ".balcony"), "transform")
    == "translate(0,150) rotate(-90)"
  expect ["width", "height"].map(it => tab.attribute(drawn("New · Deck", ".outline"), it) else "")
    == ["300", "150"]
}
