// Obscured glass.
import test_tabs { css }
import ./pages { drawn, enter, fix_them_all, inspect, offers, open_with, saved_plan }
import ./rules/sites { bedroom, face_to_face, kitchen, obscured, plus, window_of }

with test_tabs

test "obscuring a window by hand closes the view once it's high enough, and can be undone" {
  tab = inspect(face_to_face(280), ["Home", "Bedroom"])
  expect tab.value("Obscured up to") == "0.00"
  tab.click("Views")
  enter(tab, "Obscured up to", "1.30")
  expect tab.texts(css(".distance")) == ["5.91 m"]
  expect tab.texts(css(".share"))[1] == "In winter: 83% seen"
  enter(tab, "Obscured up to", "1.35")
  expect tab.is_visible("Nobody is overlooked")
  expect tab.has_text(css("figcaption"), "It's stopped by the obscured glass of Home · Bedroom.")
  tab.click("Undo")
  expect tab.value("Obscured up to") == "1.30" and tab.is_visible("1 overlooking view")
}

test "a neighbor's glass stops a view too, and comes down with the window's top" {
  tab = inspect(face_to_face(280), ["No. 9", "Kitchen"])
  tab.click("Views")
  enter(tab, "Obscured up to", "2.10")
  expect tab.is_visible("Nobody is overlooked")
  expect tab.has_text(css("figcaption"), "It's stopped by the obscured glass of No. 9 · Kitchen.")
  enter(tab, "Top above floor", "1.80")
  expect tab.value("Obscured up to") == "1.80" and tab.is_visible("Nobody is overlooked")
  enter(tab, "Top above floor", "2.00")
  expect window_of(saved_plan(tab), kitchen).obscured == 180
  tab.click("Undo")
  tab.click("Undo")
  expect saved_plan(tab) == obscured(face_to_face(280), kitchen, 210)
}

test "a height that's over the window's top is turned down" {
  tab = inspect(face_to_face(), ["Home", "Bedroom"])
  enter(tab, "Obscured up to", each("2.11", "-0.01"))
  expect tab.is_visible("Not changed. Obscured up to has to be from 0.00 m to 2.10 m.")
  expect saved_plan(tab) == face_to_face()
}

test "the section names what a line meets first, and glass at or under the sill does nothing" {
  fenced = open_with(obscured(plus(face_to_face(), sites.fence(200, 200), "Wall"), kitchen, 210))
  expect fenced.has_text(css("figcaption"), "it's stopped by Wall.")
  high = sites.altering(face_to_face(), bedroom, it => (it.sill, it.obscured) = (170, 170))
  expect open_with(high).has_text(css("figcaption"), "It's stopped by the sill of Home · Bedroom.")
}

test "the plan and the section show obscured glass, once it's above the sill" {
  tab = open_with(obscured(obscured(face_to_face(280), bedroom, 130), kitchen, 90))
  expect tab.count(drawn("Home · Bedroom", ".obscured")) == 1
  expect tab.count(drawn("No. 9 · Kitchen", ".obscured")) == 0
  expect ["y", "height"].map(it => tab.attribute(css("rect.obscured"), it) else "")
    == ["-410", "40"]
  expect tab.texts(css(".section-drawing .sill"))
    == ["sill 0.90 m", "obscured", "to 1.30 m", "sill 0.90 m"]
}

test "glass is offered after the sill, and says how much is left clear" {
  tab = open_with(face_to_face(280))
  expect offers(tab) == ["Raise the sill | 1.35 m", "Obscure the glass | 1.35 m"]
  expect tab.texts(css(".offer:last-child p"))
    == ["That's from the floor of Home · Bedroom. 0.75 m of clear glass is left."]
  tab.click("Preview: Obscure the glass")
  expect tab.is_visible(
    "This line sets the height. It's stopped by the obscured glass of Home · Bedroom."
  )
  expect tab.is_visible("to 1.35 m") and tab.is_disabled("Undo")
  tab.click("Apply: Obscure the glass")
  expect saved_plan(tab) == obscured(face_to_face(280), bedroom, 135)
  expect tab.texts(css(".fixes-made :is(strong, .size)")) == ["Obscure the glass", "1.35 m"]
}

test "glass that reaches the window's top says that none is left clear" {
  (head, figure, left) =
    each((210, "2.00 m", "0.10 m of clear glass"), (198, "1.98 m", "No clear glass"))
  tab = open_with(sites.altering(face_to_face(0, 280), bedroom, it => it.head = head))
  expect offers(tab, also: "p")
    == ["Obscure the glass | {figure} | That's from the floor of Home · Bedroom. {left} is left."]
}

test "Fix them all obscures the glass and leaves the sill, unless the sill would be low enough" {
  (escape_sill, sill, height) = each((110, 90, 135), (135, 135, 0))
  tab = open_with(sites.escape_sill_at(face_to_face(280), escape_sill))
  fix_them_all(tab)
  tab.reload()
  window = window_of(saved_plan(tab), bedroom)
  expect tab.is_visible("Nobody is overlooked") and (window.sill, window.obscured) == (sill, height)
}
