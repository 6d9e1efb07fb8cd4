// What holds for the page as a whole. README.md says where each rule's tests are.
import test_tabs { css, open_tab }
import ./steps { open_sample, price, tap, totals }

with test_tabs

test "the example in README.md runs as shown" {
  tab = open_tab("/")
  tap(tab, ["Sofa", "Bookcase"])
  expect totals(tab)[..3] == ["82 cu ft", "500 lb", "6"] and price(tab) == "$310 – $351"
  tab.click("Stairs & route")
  for _ in 0..2 { tab.click("Increase New home flights") }
  expect price(tab) == "$330 – $376"
  tab.click("Truck & crew")
  expect tab.texts(css(".verdict h2")) == ["Small truck, 1 trip, 2 movers"]
  tab.click("Quote")
  expect tab.texts(css(".quote .range")) == ["$330 – $376"]
}

test "random use doesn't break the page" {
  set_time_limit(180s)
  tab = open_sample()
  tab.click(each("Rooms", "Stairs & route", "Truck & crew", "Rates"))
  tab.run_random_steps(60)
}

test "a stray tap beside a form doesn't throw away what was typed" {
  set_time_limit(120s)
  (form, field) = each(("Rates", "Company"), ("Edit room", "Name"), ("Something else", "Name"))
  tab = open_tab("/")
  tab.click(form)
  tab.type(field, "Swift")
  tab.point_at(css("dialog[open]"), -20.0, 20.0)
  tab.pointer_down()
  tab.pointer_up()
  expect tab.count(css("dialog[open]")) == 1 and tab.value(field) == "Swift"
  tab.press("escape")
  expect tab.count(css("dialog[open]")) == 0
}
