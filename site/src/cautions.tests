// What an offer says that it would cost others.
import test_tabs { BrowserTab, css, open_tab }
import ./pages { check_land, offers, open_whole_report, open_with }
import ./rules/site_plan { Plan }
import ./rules/sites { facing_kitchen, fence_site, limited, north_patio, plus, two_patios }

with test_tabs

test "a screen outside a new window says to check whose land it's on, and a neighbor's who agrees" {
  tab = open_with(limited(facing_kitchen(90, 210), 450))
  expect tab.texts(css(".offer :is(h3, .caution)"))[2..] == [
    "Screen outside No. 9 · Kitchen",
    "No. 9 would have to agree.",
    "Screen outside Home · Bedroom",
    check_land,
    "Obscure the glass",
  ]
}

test "a screen along a fence still says so once it's made" {
  tab = open_with(fence_site())
  tab.click("Apply: Screen along the fence")
  expect tab.has_text(css(".fixes-made"), check_land)
}

// Each offer's whole text is among `texts`.
fn expect_cautions_of_example(texts: [Text]) {
  for (title, ending) in [
    ("Screen along the fence", check_land),
    ("Screen on Birch · Balcony", "m²."),
    ("Screen beside No. 12 · Patio", "m². No. 12 would have to agree."),
  ] {
    found = texts.filter(offer => offer.starts_with(title))
    expect not found.is_empty() and found.all(offer => offer.ends_with(ending))
  }
}

test "on the example, each offer along a fence says to check, and those on a balcony don't" {
  tab = open_tab("/")
  var all = List<Text>()
  for _ in 0..7 {
    all.extend(offers(tab, also: ".detail, .caution").map(it => it.replace(" | ", " ")))
    tab.press("n")
  }

  expect_cautions_of_example(all)
}

test "the example's report says the same" {
  tab = open_tab("/")
  open_whole_report(tab)
  expect_cautions_of_example(tab.texts(css(".entry li")))
}

const south_warning = "The view from Home · Bedroom into South gets worse. "
  + "In winter it goes from 10.51 m and 36% seen to 8.97 m and 91% seen."

// Opens the page, and chooses the view into North.
fn open_at_north(plan: Plan) -> BrowserTab {
  tab = open_with(plan)
  tab.click(css(".finding", showing: "overlooks North"))
  expect offers(tab)[0] == "Shift the window | 2.00 m"
  tab
}

test "a shift names the view that it makes worse, on the offer, in the report and once it's made" {
  tab = open_at_north(two_patios())
  expect tab.texts(css(".offer:first-child .caution")) == [south_warning]
  open_whole_report(tab)
  expect tab.count(css(".entry li"), showing: south_warning) == 1
  tab.click("Close")
  tab.click("Apply: Shift the window")
  expect tab.has_text(css(".fixes-made"), south_warning)
  expect tab.texts(css(".distance")) == ["8.97 m"]
  expect tab.texts(css(".share"))[1] == "In winter: 91% seen"
}

test "a shift has a warning for each view that it makes worse, and none if there's none" {
  expect open_at_north(north_patio()).count(css(".offer:first-child .caution")) == 0
  both = plus(two_patios(), sites.square_patio(700, 850, 100), "Bench")
  expect open_at_north(both).count(css(".offer:first-child .caution")) == 2
}
