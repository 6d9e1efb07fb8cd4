import test_tabs { css, open_tab }
import ./steps { add_shelves, open_with, price, tap, totals }

with test_tabs

test "a bookcase that stays takes its cartons and its time out of the estimate" {
  tab = open_tab("/")
  tap(tab, ["Sofa"])
  sofa_alone = totals(tab)
  tap(tab, ["Bookcase"])
  tab.click("Take apart Bookcase")
  tab.click("Bookcase stays behind")
  expect totals(tab) == sofa_alone
  expect tab.texts(css(".figures")) == ["Not in the estimate", "50 cu ft · 180 lb"]
  expect tab.count(css(".house .stays")) == 1

  // Taking it apart adds 1,200 seconds to the 6,620.
  tab.click("Bookcase stays behind")
  expect totals(tab) == ["82 cu ft", "500 lb", "6", "1 trip", "1½ – 2 h", "$332 – $380"]
}

test "some of a line can stay" {
  tab = open_tab("/")
  tap(tab, ["Bookcase", "Bookcase"])
  tab.click("One more Bookcase")
  tab.type("Bookcase stays behind", "2 stay")
  expect tab.texts(css(".figures")) == ["32 cu ft · 320 lb · 6 book cartons"]
  tab.click("One fewer Bookcase")
  expect tab.texts(css(".stepper b")) == ["2"] and totals(tab)[0] == "0 cu ft"
}

test "how full a thing is sets its cartons" {
  tab = open_tab("/")
  tap(tab, ["Bookcase", "Rug"])
  tab.type("How full is Bookcase", "Crammed")
  expect tab.texts(css(".found-here header small")) == ["46 cu ft · 480 lb · 9 cartons"]
}

test "a piano calls for four movers until it's left behind" {
  tab = open_tab("/")
  tap(tab, ["Rug", "Upright piano"])
  expect tab.is_visible("Needs 4 movers") and tab.is_visible("4 movers")
  tab.click("Upright piano stays behind")
  expect not tab.is_visible("Needs 4 movers") and tab.is_visible("2 movers")
}

test "a line can be moved to another room, or removed" {
  tab = open_tab("/")
  tap(tab, ["Rug", "Sofa", "Sofa"])
  tab.click("More for Rug")
  tab.click("Move to Kitchen")
  expect tab.texts(css(".sign small")) == ["100 cu ft", "8 cu ft"]
  tab.click("More for Sofa")
  tab.click("Remove from the list")
  expect totals(tab)[0] == "8 cu ft"
}

test "all of a long line can stay, and go again" {
  tab = open_tab("/")
  for _ in 0..4 { tap(tab, ["Bookcase"]) }
  tab.type("Bookcase stays behind", "All stay")
  expect totals(tab) == ["0 cu ft", "0 lb", "0", "None yet"]
  tab.type("Bookcase stays behind", "All go")
  expect totals(tab)[..3] == ["128 cu ft", "1,280 lb", "24"]
}

test "a line's things share their cartons" {
  tab = open_tab("/")
  add_shelves(tab, 10, "Half full")
  expect totals(tab)[..3] == ["10 cu ft", "200 lb", "5"] and price(tab) == "$241 – $258"
  expect tab.texts(css(".figures")) == ["10 cu ft · 200 lb · 5 book cartons"]
  expect tab.texts(css(".found-here header small")) == ["10 cu ft · 200 lb · 5 cartons"]
  tab.type("How full is Shelf of books", "Crammed")
  expect totals(tab)[1..3] == ["600 lb", "15"] and price(tab) == "$367 – $418"
}

test "only the things that are moving fill a line's cartons" {
  tab = open_tab("/")
  add_shelves(tab, 10, "Half full")
  tab.type("Shelf of books stays behind", "3 stay")
  expect totals(tab)[1..3] == ["160 lb", "4"] and price(tab) == "$229 – $243"
  tab.type("Shelf of books stays behind", "9 stay")
  expect totals(tab)[2] == "1"
}

test "lines don't share cartons" {
  tab = open_tab("/")
  add_shelves(tab, 1, "Half full")
  tab.click("Go to Kitchen")
  tab.click("Show all")
  add_shelves(tab, 1, "Half full")
  expect totals(tab)[2] == "2"
  tab.click("More for Shelf of books")
  tab.click("Move to Living room")
  expect totals(tab)[2] == "2"
}

test "a treadmill and a patio table each have their own figures" {
  (name, volume, weight, dollars) = each(
    ("Treadmill", "35 cu ft", "250 lb", "$260 – $286"),
    ("Patio table", "25 cu ft", "70 lb", "$197 – $204"),
  )
  tab = open_tab("/")
  tab.click("Show all")
  tap(tab, [name])
  expect totals(tab)[..2] == [volume, weight] and price(tab) == dollars
}

test "a line stops at 99, and a tap on its tile starts another" {
  tab = open_with([(99, :chair)])
  tab.click("Rooms")
  expect tab.is_disabled("One more Chair")
  tab.click("Show all")
  tap(tab, ["Chair"])
  expect tab.texts(css(".stepper b")) == ["1", "99"] and tab.texts(css(".tile .count")) == ["100"]
  expect totals(tab)[..2] == ["500 cu ft", "1,500 lb"] and price(tab) == "$559 – $685"
}
