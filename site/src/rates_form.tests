import test_tabs { BrowserTab, css, open_tab }
import ./actions { different_rates, edits, open_bob_with_ada_filed, perform }
import ./rates { Rates }
import ./steps { in_estimates, price, set_rate, stored, stored_text, tap, totals, trips }

with test_tabs

// What the form holds in these fields.
fn rates_shown(tab: BrowserTab, fields: [Str]) -> List<Text> {
  tab.click("Rates")
  shown = fields.map(field => tab.value(field))
  tab.click("Cancel")
  shown
}

test "a truck that's given a lower payload isn't overloaded" {
  tab = open_tab("/")
  tap(tab, ["Sofa", "Bookcase", "Rug"])
  expect trips(tab) == "1 trip"
  set_rate(tab, "Small truck payload in pounds", "539")
  expect tab.is_visible("Small truck") and trips(tab) == "2 trips"
}

test "a rate that's blank or wrong isn't saved, and nor is the rest of a canceled form" {
  tab = open_tab("/")
  tap(tab, ["Sofa", "Bookcase"])
  tab.click("Rates")
  tab.type("Small truck $ a move", "100")
  tab.type("Each mover, $ an hour", each("", "-1", "lots"))
  tab.click("Save")
  tab.click("Cancel")
  expect price(tab) == "$310 – $351"
}

test "new rates reach new estimates, but not one that was filed" {
  tab = open_tab("/")
  tap(tab, ["Sofa", "Bookcase"])
  in_estimates(tab, "New estimate")
  set_rate(tab, "Small truck $ a move", "100")
  in_estimates(tab, "Open Unnamed customer")
  expect price(tab) == "$310 – $351"

  in_estimates(tab, "New estimate")
  tap(tab, ["Sofa", "Bookcase"])
  expect price(tab) == "$330 – $371"
}

test "each figure reaches its own truck, and a filed estimate keeps its trucks" {
  tab = open_tab("/")
  tap(tab, ["Sofa", "Bookcase"])
  tab.click("Rates")
  for (truck, figures) in [("Large", [1200, 9000, 200, 70]), ("Small", [500, 3000, 50, 10])] {
    for at, field in ["usable cubic feet", "payload in pounds", "$ a move", "$ an hour"] {
      tab.type("{truck} truck {field}", "{figures[at]}")
    }
  }

  tab.click("Save")
  in_estimates(tab, "New estimate")
  set_rate(tab, "Large truck payload in pounds", "7000")
  in_estimates(tab, "Open Unnamed customer")
  tab.click("Truck & crew")
  expect tab.texts(css(".trucks hgroup p"))
    == ["Holds 1,200 cu ft and 9,000 lb", "Holds 500 cu ft and 3,000 lb"]

  // Two movers take 90 to 107 minutes, at $3 a minute with the large truck and $2 with the small.
  // The cartons are $12.
  expect tab.texts(css(".crew:first-child .cost b")) == ["$482 – $533", "$242 – $276"]
}

// Ada's estimate is at $55 a mover, and new ones are at $70.
fn open_old_estimate() -> BrowserTab {
  tab = open_tab("/")
  tab.type("Customer", "Ada")
  in_estimates(tab, "New estimate")
  set_rate(tab, "Each mover, $ an hour", "70")
  in_estimates(tab, "Open Ada")
  tab
}

test "saving an old estimate's rates untouched changes nothing" {
  tab = open_old_estimate()
  before = stored_text(tab)
  tab.click("Rates")
  tab.click("Save")
  expect tab.is_disabled("Undo") and stored_text(tab) == before
}

test "a company that's saved on an old estimate reaches new ones, without its old rate" {
  tab = open_old_estimate()
  tab.click("Rates")
  expect tab.has_text(css("dialog"), "Only the fields that you change also reach new estimates.")
  tab.type("Company", "Acme")
  tab.click("Save")
  expect rates_shown(tab, ["Company", "Each mover, $ an hour"]) == ["Acme", "55"]
  in_estimates(tab, "New estimate")
  expect rates_shown(tab, ["Company", "Each mover, $ an hour"]) == ["Acme", "70"]
}

test "a rate that's changed on an old estimate reaches new ones too" {
  tab = open_old_estimate()
  set_rate(tab, "Each mover, $ an hour", "60")
  expect rates_shown(tab, ["Company", "Each mover, $ an hour"]) == ["", "60"]
  in_estimates(tab, "New estimate")
  expect rates_shown(tab, ["Company", "Each mover, $ an hour"]) == ["", "60"]
}

test "undoing the rates on an old estimate gives new ones today's rates back" {
  tab = open_old_estimate()
  set_rate(tab, "Each mover, $ an hour", "60")
  tab.click("Undo")
  expect rates_shown(tab, ["Company", "Each mover, $ an hour"]) == ["", "55"]
  in_estimates(tab, "New estimate")
  expect rates_shown(tab, ["Company", "Each mover, $ an hour"]) == ["", "70"]
}

test "a form that was left open doesn't take back a payload that another tab has lowered" {
  (first, second) = (open_tab("/"), open_tab("/"))
  tap(first, ["Sofa", "Bookcase", "Rug"])
  first.click("Rates")
  first.type("Company", "Swift Movers")
  set_rate(second, "Small truck payload in pounds", "539")
  first.click("Save")
  expect totals(first)[1] == "540 lb" and trips(first) == "2 trips"
}

test "the packing day's rate reaches new estimates, but not one that was filed" {
  tab = open_tab("/")
  tab.type("Customer", "Ada")
  in_estimates(tab, "New estimate")
  set_rate(tab, "Packing day, $ a day", "50")
  in_estimates(tab, "Open Ada")
  expect rates_shown(tab, ["Packing day, $ a day"]) == ["150"]
  in_estimates(tab, "New estimate")
  expect rates_shown(tab, ["Packing day, $ a day"]) == ["50"]
}

test "no step changes a rate for new estimates, unless the mover changed that field" {
  set_time_limit(180s)
  step = edits[each(0..edits.size)]
  tab = open_bob_with_ada_filed(different_rates)
  perform(tab, step)
  (shown, usual) = (different_rates.bobs, different_rates.usual)
  mover_hourly = if step is :set_rate(typed) and typed != shown { typed } else { usual }
  expect stored(tab).rates == Rates { mover_hourly }
}
