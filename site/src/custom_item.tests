import test_tabs { css, open_tab }
import ./steps { add_custom, totals }

with test_tabs

test "an item of the mover's own counts like any other" {
  tab = open_tab("/")
  add_custom(tab, "Kiln", "18", "451")
  expect tab.texts(css(".about b")) == ["Kiln"]
  expect totals(tab)[..3] == ["18 cu ft", "451 lb", "0"]
  expect tab.is_visible("4 movers")
}

test "a weight that's missing or makes no sense adds nothing" {
  tab = open_tab("/")
  add_custom(tab, "Kiln", "18", each("", "0", "-5", "heavy", "10001"))
  expect tab.is_visible("What else is there?")
  tab.click("Cancel")
  expect totals(tab)[0] == "0 cu ft"
}

test "a search that found nothing becomes the name of the mover's own item" {
  tab = open_tab("/")
  tab.type("Search the catalog", "Harp")
  tab.click("Something else")
  expect tab.value("Name") == "Harp"
}
