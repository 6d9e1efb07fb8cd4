import test_tabs { css, open_tab }
import ./steps { in_estimates, tap, totals }

with test_tabs

test "a new estimate files the old one, which can be opened again" {
  tab = open_tab("/")
  tab.type("Customer", "Ada")
  tap(tab, ["Sofa"])
  tab.click("Stairs & route")
  in_estimates(tab, "New estimate")
  expect tab.value("Customer") == "" and totals(tab)[0] == "0 cu ft"

  tab.reload()
  tab.click("Estimates")
  expect tab.texts(css(".list small")) == ["3 rooms · 0 cu ft", "3 rooms · 50 cu ft"]
  tab.click("Open Ada")
  expect totals(tab)[0] == "50 cu ft"

  // The blank one wasn't worth keeping.
  tab.click("Estimates")
  expect tab.texts(css(".list b")) == ["Ada"]
}

test "an estimate is deleted only once the mover agrees" {
  tab = open_tab("/")
  tab.type("Customer", "Ada")
  in_estimates(tab, "Sample home")
  in_estimates(tab, "Delete Ada")
  tab.click("Cancel")
  tab.click("Delete Ada")
  tab.click("Delete")
  expect tab.texts(css(".list b")) == ["The Alvarez family (sample)"]
}
