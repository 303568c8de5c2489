// People who are further inside a room.
import test_tabs { css }
import ./pages { open_with }
import ./rules/sites { facing_kitchen }

with test_tabs

test "someone who's a meter inside a kitchen with a high sill is overlooked" {
  tab = open_with(facing_kitchen(200, 240))
  expect tab.texts(css(".places span")) == ["overlooks No. 9 · Kitchen"]
  expect tab.texts(css(".offer h3"))[0] == "Raise the sill"
  expect tab.texts(css(".figure"))[0] == "1.40 m"
}
