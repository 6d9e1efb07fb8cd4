import test_tabs { open_tab }
import ./steps { tap, totals }

with test_tabs

test "a truck that's given a lower payload isn't overloaded" {
  tab = open_tab("/")
  tap(tab, ["Sofa", "Bookcase", "Rug"])
  expect totals(tab)[3] == "1 trip"
  tab.click("Rates")
  tab.type("Small truck payload in pounds", "539")
  tab.click("Save")
  expect tab.is_visible("Small truck") and totals(tab)[3] == "2 trips"
}

test "a rate that's blank or wrong isn't saved, and nor is the rest of a canceled form" {
  tab = open_tab("/")
  tap(tab, ["Sofa", "Bookcase"])
  tab.click("Rates")
  tab.type("Small truck $ a move", "100")
  tab.type("Each mover, $ an hour", each("", "-1", "lots"))
  tab.click("Save")
  tab.click("Cancel")
  expect totals(tab)[5] == "$310 – $351"
}

test "new rates reach new estimates, but not one that was filed" {
  tab = open_tab("/")
  tap(tab, ["Sofa", "Bookcase"])
  tab.click("Estimates")
  tab.click("New estimate")
  tab.click("Rates")
  tab.type("Small truck $ a move", "100")
  tab.click("Save")
  tab.click("Estimates")
  tab.click("Open Unnamed customer")
  expect totals(tab)[5] == "$310 – $351"

  tab.click("Estimates")
  tab.click("New estimate")
  tap(tab, ["Sofa", "Bookcase"])
  expect totals(tab)[5] == "$330 – $371"
}
