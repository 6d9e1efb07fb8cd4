import test_tabs { BrowserTab, css, open_tab }
import ./steps { open_sample, tap, totals }

with test_tabs

test "tapping furniture gives the totals that were worked out by hand in pricing.tests" {
  tab = open_tab("/")
  expect totals(tab) == ["0 cu ft", "0 lb", "0", "None yet"]
  tap(tab, ["Sofa", "Bookcase"])
  expect totals(tab) == ["82 cu ft", "500 lb", "6", "1 trip", "1½ – 2 h", "$310 – $351"]
}

test "a tile counts its taps, which last through a reload" {
  tab = open_tab("/")
  tap(tab, ["Shelf of books", "Shelf of books", "Rug"])
  tab.reload()
  expect tab.texts(css(".tile .count")) == ["1", "2"]
}

test "the search covers the whole catalog, and knows other names" {
  tab = open_tab("/")
  tab.type("Search the catalog", " Fridge ")
  expect tab.texts(css(".tile span")) == ["Refrigerator"]
  tab.type("Search the catalog", "book cases")
  expect tab.texts(css(".tile span")) == ["Bookcase"]
  tab.type("Search the catalog", "harp")
  expect tab.is_visible("The catalog has nothing by that name.")
  tab.type("Search the catalog", "")
  tab.click("Show all")
  expect tab.count(css(".tile")) == 57
}

// Whether it's on the screen, between the bars along the top and the bottom.
fn is_in_sight(tab: BrowserTab, target: Str) -> Bool {
  (box, top) = (tab.bounding_box(target), tab.bounding_box(css(".top")))
  box.y >= top.y + top.height and box.y + box.height <= tab.bounding_box(css(".totals")).y
}

test "on a phone, one tap leads from the tiles to the room's list, and another back" {
  set_time_limit(120s)
  tab = open_sample()
  expect not tab.is_visible("Room's list") and not tab.is_visible("Back to the tiles")
  tab.resize(360, 740)
  tab.click("Go to Living room")
  tab.click("Show all")
  expect is_in_sight(tab, "Room's list") and not is_in_sight(tab, css(".found-here header"))

  tab.click("Room's list")
  expect is_in_sight(tab, css(".found-here header")) and tab.is_focused(css(".found-here"))
  expect is_in_sight(tab, "Back to the tiles") and not is_in_sight(tab, "Add Sofa")

  tab.click("Back to the tiles")
  expect is_in_sight(tab, "Add Sofa") and tab.is_focused(css(".catalog"))
}

test "the button to the room's list is shown up to 719 px, and not at 720" {
  tab = open_sample()
  tab.resize(719, 844)
  expect tab.is_visible("Room's list")
  tab.resize(720, 844)
  expect not tab.is_visible("Room's list")
}
