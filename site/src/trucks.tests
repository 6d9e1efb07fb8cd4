import test_tabs { BrowserTab, css, open_tab }
import ./model { Home }
import ./pricing { Range }
import ./steps { add_custom, bar_width, open_sample, pick_team, price, quoted, store_job, tap }

with test_tabs

test "each crew that can lift a piano gets a price, and the others are refused" {
  // The piano is 3,800 seconds of work. Four movers take 15 to 20 minutes, five 13 to 17, and six
  // 11 to 15. Each team also spends 40 minutes on the road.
  tab = open_tab("/")
  tap(tab, ["Upright piano"])
  tab.click("Truck & crew")
  expect tab.texts(css(".verdict h2")) == ["Small truck, 1 trip, 4 movers"]
  expect tab.texts(css(".truck-small .crew:disabled b")) == ["2 movers", "3 movers"]
  expect tab.texts(css(".truck-small .cost b")) == ["$314 – $335", "$355 – $375", "$391 – $416"]
  expect tab.texts(css(".truck-large .cost b")) == ["$507 – $531", "$547 – $569", "$582 – $608"]
}

test "the mover's pick is quoted until it's dropped" {
  tab = open_tab("/")
  tap(tab, ["Upright piano"])
  pick_team(tab, "large", 5)
  expect price(tab) == "$547 – $569"
  expect tab.is_visible("The quote uses your pick: Large truck, 1 trip, 5 movers.")
  tab.click("Drop my pick")
  expect price(tab) == "$314 – $335"
}

test "tapping the recommended row drops the pick, and the quote follows the recommendation" {
  tab = open_sample()
  pick_team(tab, "large", 6)
  expect tab.count(css(".pick")) == 1 and tab.count(css(".pick.warning")) == 0
  pick_team(tab, "small", 4)
  expect tab.count(css(".pick")) == 0
  tab.click("Stairs & route")
  tab.type("Drive in minutes", "1 h")
  tab.click("Truck & crew")
  expect quoted(tab) == ["Large truck", "4 movers", "7 – 9 h", "$2,459 – $2,987"]
  expect tab.count(css(".pick")) == 0
}

test "a piano that turns up later overrules a pick of two movers" {
  tab = open_tab("/")
  tap(tab, ["Sofa"])
  pick_team(tab, "large", 2)
  tab.click("Rooms")
  tap(tab, ["Upright piano"])
  tab.click("Truck & crew")
  expect tab.texts(css(".crew[aria-pressed=true] .who b")) == ["4 movers"]
  expect tab.has_text(css(".pick"), "can't do this move any more")
}

test "a truck that can't hold an item says which" {
  tab = open_tab("/")
  add_custom(tab, "Canoe", "700", "90")
  tab.click("Truck & crew")
  expect tab.texts(css(".truck-small .empty")) == ["Canoe is too much for this truck."]

  // On a slow day, three movers cost $944 and two cost $971.
  expect tab.texts(css(".verdict h2")) == ["Large truck, 1 trip, 3 movers"]
}

test "a job that has no plan says why" {
  tab = open_tab("/")
  tab.click("Truck & crew")
  expect tab.is_visible("Nothing to move yet")

  tab.click("Rooms")
  add_custom(tab, "Gazebo", "1700", "400")
  tab.click("Truck & crew")
  expect tab.is_visible("Neither truck will do")

  tab.click("Rooms")
  add_custom(tab, "Lathe", "40", "1200")
  tab.click("Truck & crew")
  expect tab.is_visible("This needs riggers") and price(tab) == "No quote"
}

test "each crew has its own hours, and one that may run past a day says so" {
  // Three canoes are 64,080 seconds of work, and their two trips are 100 minutes on the road. That
  // makes 581 to 741 minutes for two movers, and 426 to 535 for three.
  tab = open_tab("/")
  for _ in 0..3 { add_custom(tab, "Canoe", "700", "90") }
  tab.click("Truck & crew")
  expect tab.texts(css(".hours"))[..2] == ["9½ – 12½ h may take over a day", "7 – 9 h"]
  expect tab.is_visible("Each includes 1 h 40 min of driving and parking.")
  expect bar_width(tab, ".crew:nth-child(2) .track > :first-child") == "57%"
  expect bar_width(tab, ".crew:nth-child(2) .maybe") == "14%"
}

test "if nothing fits in a day, the quote tells the customer" {
  tab = open_tab("/")
  add_custom(tab, "Canoe", "700", "90")
  for _ in 0..5 { tab.click("One more Canoe") }
  tab.click("Truck & crew")
  expect tab.texts(css(".verdict h2")) == ["Large truck, 3 trips, 6 movers"]

  // That's 128,160 seconds of work and 160 minutes on the road, or 527 to 649 minutes.
  tab.click("Quote")
  expect tab.is_visible("8¾ – 11 h, which may take over a day")
}

test "a pick doesn't change what's recommended" {
  tab = open_tab("/")
  tap(tab, ["Sofa"])
  pick_team(tab, "large", 5)
  expect tab.texts(css(".verdict h2")) == ["Small truck, 1 trip, 2 movers"]
  expect tab.count(css(".crew .badge")) == 1
  expect tab.count(css(".truck-small .crew:first-child .badge")) == 1
  expect tab.texts(css(".truck-large .crew[aria-pressed=true] .who b")) == ["5 movers"]
  expect tab.texts(css(".totals .team dt")) == ["Large truck", "5 movers"]
}

test "each truck shows the trips, crews and prices of a plain model" (home: Home) {
  set_time_limit(360s)
  tab = open_tab("/")
  tab.click("Truck & crew")

  // With few movers free, many homes have no plan, so each is tried with all six too.
  for tried in [home, Home { ..home, free: 6 }] { expect_as_modeled(tab, tried) }
}

fn expect_as_modeled(tab: BrowserTab, home: Home) {
  store_job(tab, home.job())
  for size in TruckSize.all {
    offers = home.offers().filter(offer => offer.team.truck == size)
    expect tab.texts(css(".truck-{size.name} .crew:not(:disabled) .who b"))
      == offers.map(offer => "{offer.team.movers} movers")
    expect tab.texts(css(".truck-{size.name} .cost b"))
      == offers.map(offer => wording.money_range(Range {
        low: offer.dollars[0],
        high: offer.dollars[1],
      }))

    for offer in offers {
      mark = css(".truck-{size.name} .crew:nth-child({offer.team.movers - 1}) .packing-day")
      expect tab.is_visible(mark) == (offer.early is not none)
    }

    if offers.first() is some(offer) {
      expect tab.texts(css(".truck-{size.name} h3"))
        == ["{size.label}, {wording.trips(offer.trips)}"]
    }
  }
}
