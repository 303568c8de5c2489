// Follows the walk through the example that's in README.md, with its figures.
import test_tabs { css, open_tab }
import ./pages { fix_them_all, offers, open_whole_report }

test "the walk through the example goes as it's written" with test_tabs {
  set_time_limit(120s)
  tab = open_tab("/")
  expect tab.is_visible("Orchard Lane") and tab.is_visible("7 overlooking views")

  fourth = ".findings li:nth-child(4)"
  tab.click(css("{fourth} .finding"))
  expect tab.texts(css("{fourth} :is(.places > *, .distance, .share)")) == [
    "Hazel · Living room",
    "overlooks No. 16 · Bedroom",
    "7.70 m",
    "In summer: 100% seen",
    "In winter: 100% seen",
  ]
  expect offers(tab).size == 5 and offers(tab).all(it => it.ends_with(" | 1.65 m"))

  tab.click("Preview: Screen along the fence")
  expect tab.has_text(css(".previewed"), "1.65 m high and 1.84 m long.")
  expect tab.has_text(css("figcaption"), "This line sets the height.") and tab.is_disabled("Undo")

  tab.click("Apply: Screen along the fence")
  expect tab.is_visible("Closed 1 view. 6 still open.")

  fix_them_all(tab)
  expect tab.is_visible("Closed 6 views. Nobody is overlooked now.")
  expect tab.texts(css(".fixes-made :is(strong, .size)")).chunks(2).map(it => it.join(" | ")) == [
    "Screen along the fence | 1.65 m",
    "Obscure the glass | 1.50 m",
    "Screen on Birch · Balcony | 1.60 m",
    "Shift the window | 1.80 m",
    "Screen on Birch · Balcony | 1.60 m",
    "Screen outside Hazel · Bedroom | 1.65 m",
    "Screen on Birch · Balcony | 1.60 m",
  ]
  expect tab.has_text(css(".fixes-made"), "from the floor of Alder · Bedroom.")
  expect tab.has_text(css(".fixes-made"), "Alder · Study moves west")

  open_whole_report(tab)
  expect tab.is_visible("Nobody is overlooked.") and tab.count(css(".schedule tbody tr")) == 7
  expect tab.texts(css(".screens tbody tr")) == [
    "Privacy screen S1 1.65 m 1.84 m",
    "Privacy screen S2 1.65 m 1.21 m",
    "Birch · Balcony, left 1.60 m 1.50 m",
    "Birch · Balcony, front 1.60 m 3.00 m",
    "Birch · Balcony, right 1.60 m 1.50 m",
  ]
}
