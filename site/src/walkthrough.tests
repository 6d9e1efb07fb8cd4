import test_tabs { css, open_tab }
import ./steps { tap, totals }

with test_tabs

test "tapping furniture gives the totals that were worked out by hand in pricing.tests" {
  tab = open_tab("/")
  expect totals(tab) == ["0 cu ft", "0 lb", "0", "None yet"]
  tap(tab, ["Sofa", "Bookcase"])
  expect totals(tab) == ["82 cu ft", "500 lb", "6", "1 trip", "1½ – 2 h", "$310 – $351"]
}

test "a tile counts its taps, which last through a reload" {
  tab = open_tab("/")
  tap(tab, ["Shelf of books", "Shelf of books", "Rug"])
  tab.reload()
  expect tab.texts(css(".tile .count")) == ["1", "2"]
}

test "the search covers the whole catalog, and knows other names" {
  tab = open_tab("/")
  tab.type("Search the catalog", " Fridge ")
  expect tab.texts(css(".tile span")) == ["Refrigerator"]
  tab.type("Search the catalog", "harp")
  expect tab.is_visible("The catalog has nothing by that name.")
  tab.type("Search the catalog", "")
  tab.click("Show all")
  expect tab.count(css(".tile")) == 57
}
