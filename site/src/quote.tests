import test_tabs { css, open_tab }
import ./steps { pick_team, tap }

with test_tabs

test "the quote has a line for each room, and they add up" {
  // The closet is four wardrobe cartons: 3,720 seconds, or 28 to 38 minutes, and $56.
  tab = open_tab("/")
  tap(tab, ["Sofa", "Bookcase"])
  tab.click("Go to Bedroom")
  tap(tab, ["Closet of clothes", "Armoire"])
  tab.click("Armoire stays behind")
  tab.click("Quote")
  expect tab.texts(css(".charges td")).filter(cell => not cell.is_empty()) == [
    "Living room", "82 cu ft", "500 lb", "6", "$133 – $174",
    "Bedroom", "52 cu ft", "180 lb", "4", "$124 – $148",
    "Truck and driving", "$177",
    "Total", "134 cu ft", "680 lb", "10", "$434 – $499",
  ]
  expect tab.texts(css(".range")) == ["$434 – $499"]
}

test "the quote names the customer, both doors and the team that was picked" {
  tab = open_tab("/")
  tab.type("Customer", "Ada")
  tap(tab, ["Sofa"])
  tab.click("Stairs & route")
  tab.type("New home address", "2 Elm Court")
  tab.type("New home flights", "3")
  tab.click("The crew brings the cartons and packs them")
  pick_team(tab, "large", 3)
  tab.click("Quote")
  expect tab.texts(css(".quote h2")) == ["Ada"]
  expect tab.texts(css(".facts dd")) == [
    "Street level, 25 ft to the truck",
    "2 Elm Court",
    "3 flights, 25 ft to the truck",
    "Large truck, 1 trip, 3 movers",
    "¾ – 1 h",
  ]
  expect tab.has_text(css(".terms"), "$225 an hour, plus $250 once. You supply the cartons")
}
