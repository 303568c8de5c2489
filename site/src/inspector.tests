// Editing a part by its fields.
import test_tabs { css }
import ./pages { drawn, enter, inspect, saved_plan }
import ./rules/sites { plus, two_houses }

with test_tabs

test "raising a sill by hand closes the view" {
  tab = inspect(two_houses(), ["New", "Bedroom"])
  enter(tab, "Sill above floor", "1.46")
  expect tab.is_visible("1. Overlooks No. 9 · Patio") and tab.is_visible("sill 1.46 m")
  enter(tab, "Sill above floor", "1.47")
  expect tab.count(css(".own-view")) == 0 and tab.is_visible("sill 1.47 m")
}

test "a part's view leads to its fixes" {
  tab = inspect(two_houses(), ["No. 9", "Patio"])
  tab.click("1. Overlooked by New · Bedroom")
  expect tab.is_visible("Ways to close this view")
}

test "a change that couldn't be built is turned down, and its field goes back" {
  tab = inspect(two_houses(), ["New"])
  enter(tab, "Height to eaves", "3")
  expect tab.is_visible("Not changed. Bedroom would be above the eaves.")
  enter(tab, "Width", "-1")
  expect tab.is_visible("Not changed. Width has to be from 2.00 m to 40.00 m.")
  expect tab.value("Height to eaves") == "5.60" and saved_plan(tab) == two_houses()
}

test "a house is moved and turned by its numbers, with north up" {
  tab = inspect(two_houses(), ["New"])
  enter(tab, "Center, north", "1")
  enter(tab, "Center, east", "-4")
  enter(tab, "Turned clockwise", "-270")
  expect tab.attribute(drawn("New", ".house"), "transform") == "translate(0,-400) rotate(90)"
  expect tab.value("Turned clockwise") == "90"
}

test "an evergreen closes the view that a deciduous tree leaves open" {
  tab = inspect(plus(two_houses(), sites.tree(:deciduous), "Maple"), ["Maple"])
  expect tab.count(css(".sights")) == 1
  tab.click("Keeps its leaves in winter")
  expect tab.count(css(".sights")) == 0 and tab.is_visible("Evergreen tree")
}

test "a window on another wall, or a patio of its own house, overlooks nobody" {
  tab = inspect(two_houses(), ["New", "Bedroom"])
  tab.type("Wall", "Facing west")
  expect tab.count(css(".sights")) == 0

  other = inspect(two_houses(), ["No. 9", "Patio"])
  expect other.count(css(".sights")) == 1
  other.type("Belongs to", "New")
  expect other.count(css(".sights")) == 0
}

test "a name that's left half typed goes to its own part" {
  tab = inspect(two_houses(), ["New"])
  tab.type("Name", "Alder")
  tab.click(css("[role=tree] *", text: "No. 9"))
  expect tab.value("Name") == "No. 9" and saved_plan(tab).name_of(sites.new_home) == "Alder"
}

test "a height that's been typed is kept when a finger taps another part" {
  tab = inspect(two_houses(), ["New", "Bedroom"])
  tab.type("Sill above floor", "1.3")
  tab.tap(drawn("No. 9", ".slope"))
  expect tab.value("Name") == "No. 9"
  expect saved_plan(tab).shape(sites.bedroom) is some(:window(window)) and window.sill == 130
}

test "each kind of entry is kept, whatever is pressed next, by a mouse or a finger" {
  set_time_limit(120s)
  tab = inspect(two_houses(), ["No. 9", "Patio"])
  ground = css("#plan")
  for by_finger in [false, true] {
    for target in [ground, drawn("New", ".slope"), css(".sight-badge"), "Done"] {
      for (label, text) in [("Name", "Yard"), ("Floor level", "0.20"), ("Turned clockwise", "5")] {
        tab.type(label, text)
        if by_finger { tab.tap(target) } else { tab.click(target) }
        expect tab.count(css(".part.selected .patio")) == 0
        expect saved_plan(tab) != two_houses()

        tab.click("Undo")
        tab.click(drawn("No. 9 · Patio", ".patio"))
      }
    }
  }
}

test "deleting a house takes its window, and Undo brings both back" {
  tab = inspect(two_houses(), ["New"])
  tab.click("Delete")
  expect saved_plan(tab).parts.keys() == [sites.neighbor, sites.patio]
  tab.click("Undo")
  expect saved_plan(tab) == two_houses()
}

test "a screen that's made taller than the limit by hand gets a warning" {
  tab = inspect(plus(two_houses(), sites.balcony(), "Deck"), ["New", "Deck"])
  enter(tab, "Left screen", "2.4")
  expect not tab.is_visible("This screen is over the 2.40 m limit.")
  enter(tab, "Left screen", "2.41")
  expect tab.is_visible("This screen is over the 2.40 m limit.")
}
