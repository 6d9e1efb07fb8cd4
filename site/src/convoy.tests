import test_tabs { css, open_tab }
import ./catalog { Kind }
import ./fixtures { job_with }
import ./job { Job }
import ./steps { add_custom, price, store_job, tap }

with test_tabs

test "safes need a second trip by weight, in a truck that's nearly empty" {
  tab = open_tab("/")
  tab.click("Show all")
  for _ in 0..6 { tap(tab, ["Safe"]) }
  tab.click("Truck & crew")
  expect tab.texts(css(".truck-small figcaption span"))
    == ["100 cu ft (17%)", "3,000 lb (86%)", "20 cu ft (4%)", "600 lb (18%)"]
  expect tab.texts(css(".truck-large figcaption span")) == ["120 cu ft (8%)", "3,600 lb (36%)"]
}

test "each piece that's moving is a block in its room's color" {
  tab = open_tab("/")
  tap(tab, ["Bookcase"])
  tab.click("Go to Kitchen")
  tap(tab, ["Stove", "Pantry"])
  tab.click("Pantry stays behind")
  tab.click("Truck & crew")
  expect tab.count(css(".truck-large .cargo rect")) == 8
  expect tab.count(css(".truck-large .cargo rect[fill='{room_color(2)}']")) == 1
  expect tab.texts(css(".legend li")) == ["Living room", "Kitchen"]
}

test "a long line of trips is cut short" {
  tab = open_tab("/")
  add_custom(tab, "Canoe", "400", "90")
  for _ in 0..7 { tab.click("One more Canoe") }
  tab.click("Truck & crew")
  expect tab.count(css(".truck-small figure")) == 6 and tab.is_visible("and 2 more")
}

test "twelve sofas and 88 shelves of books are spread over two small trips" {
  tab = open_tab("/")
  load = job_with(List.filled(12, Kind.sofa) + List.filled(88, Kind.books))
  store_job(tab, Job { ..load, timing: :moving_day })
  tab.click("Truck & crew")
  expect tab.texts(css(".truck-small figcaption span"))
    == ["388 cu ft (65%)", "2,840 lb (82%)", "388 cu ft (65%)", "2,840 lb (82%)"]
  expect tab.texts(css(".verdict h2")) == ["Small truck, 2 trips, 4 movers"]
  expect price(tab) == "$1,969 – $2,398"
}
