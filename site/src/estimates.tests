import test_tabs { css, in_row, open_tab }
import ./steps { choose_when, in_estimates, price, set_free, stored, tap, totals }

with test_tabs

test "a new estimate files the old one, which can be opened again" {
  tab = open_tab("/")
  tab.type("Customer", "Ada")
  tap(tab, ["Sofa"])
  tab.click("Stairs & route")
  in_estimates(tab, "New estimate")
  expect tab.value("Customer") == "" and totals(tab)[0] == "0 cu ft"

  tab.reload()
  tab.click("Estimates")
  expect tab.texts(css(".list small")) == ["3 rooms · 0 cu ft", "3 rooms · 50 cu ft"]
  tab.click("Open Ada")
  expect totals(tab)[0] == "50 cu ft"

  // The blank one wasn't worth keeping.
  tab.click("Estimates")
  expect tab.texts(css(".list b")) == ["Ada"]
}

test "an estimate is deleted only once the mover agrees" {
  tab = open_tab("/")
  tab.type("Customer", "Ada")
  in_estimates(tab, "Sample home")
  in_estimates(tab, "Delete Ada")
  tab.click("Cancel")
  tab.click("Delete Ada")
  tab.click("Delete")
  expect tab.texts(css(".list b")) == ["The Alvarez family (sample)"]
}

test "deleting one of two estimates for one name leaves the other" {
  tab = open_tab("/")
  for sofas in 1..=2 {
    tab.type("Customer", "Smith")
    for _ in 0..sofas { tap(tab, ["Sofa"]) }
    in_estimates(tab, "New estimate")
  }

  tab.click("Estimates")
  expect tab.texts(css(".list small"))[1..] == ["3 rooms · 100 cu ft", "3 rooms · 50 cu ft"]
  tab.click(in_row("3 rooms · 50 cu ft", "Delete Smith"))
  tab.click("Delete")
  expect tab.texts(css(".list small"))[1..] == ["3 rooms · 100 cu ft"]
  tab.click("Open Smith")
  expect price(tab) == "$260 – $286"
}

test "an empty estimate is filed for its movers free, but not for when the crew packs" {
  tab = open_tab("/")
  set_free(tab, 3)
  in_estimates(tab, "New estimate")
  filed = stored(tab).filed
  expect filed.map(job => job.movers_free) == [3]

  tap(tab, ["Bookcase"])
  choose_when(tab, "Beforehand")
  tab.click("Rooms")
  tab.click("One fewer Bookcase")
  in_estimates(tab, "New estimate")
  expect stored(tab).filed == filed
}
