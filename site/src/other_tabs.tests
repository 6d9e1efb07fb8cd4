// What two tabs may do to each other's work. merging.tests has two that save one form, and
// ids.tests has a step for a line or a room that another tab has removed.
import test_tabs { BrowserTab, css, open_tab, role }
import ./actions {
  Hourly, HourlyRates, begin, different_rates, edits, finish, open_bob_with_ada_filed, same_rates,
  sofa_estimate,
}
import ./binder { Binder }
import ./steps { in_estimates, store_binder, stored, tap, totals }

with test_tabs

fn save_elsewhere(tab: BrowserTab, is_heard: Bool, make_change: fn(edit Binder)) {
  var newest = stored(tab)
  make_change(edit newest)
  store_binder(tab, newest, is_heard: is_heard)
}

fn reopen_ada_elsewhere(tab: BrowserTab, is_heard: Bool = true) {
  ada = stored(tab).filed[0]
  save_elsewhere(tab, is_heard, it => it.reopen(ada))
}

test "two tabs add to the same estimate" {
  (first, second) = (open_tab("/"), open_tab("/"))
  tap(first, ["Sofa"])
  tap(second, ["Rug"])
  tap(first, ["Rug"])
  expect totals(first)[0] == "66 cu ft" and totals(second)[0] == "66 cu ft"
}

test "Undo can't erase another tab's work, or reach into another estimate" {
  (first, second) = (open_tab("/"), open_tab("/"))
  tap(first, ["Sofa"])
  tap(second, ["Rug"])
  expect first.is_disabled("Undo") and not second.is_disabled("Undo")
  in_estimates(second, "New estimate")
  expect second.is_disabled("Undo")
}

test "a room isn't removed from an estimate that another tab has opened meanwhile" {
  (first, second) = (open_bob_with_ada_filed(same_rates), open_tab("/"))
  first.click("Edit room")
  in_estimates(second, "Open Ada")
  if first.is_visible("Remove room") { first.click("Remove room") }
  expect stored(first).open == sofa_estimate("Ada", same_rates.adas)
}

test "Undo doesn't replace an estimate that another tab has just opened" {
  tab = open_bob_with_ada_filed(same_rates)
  tap(tab, ["Rug"])
  reopen_ada_elsewhere(tab, is_heard: false)
  tab.click("Undo")
  tab.click("Estimates")
  expect tab.texts(css(".list b")) == ["Ada", "Bob"]
}

test "no form or menu outlasts the estimate that it was opened for" {
  set_time_limit(180s)
  step = edits[each(0..edits.size)]
  adas = Hourly(each(55..=57))
  tab = open_bob_with_ada_filed(HourlyRates { ..same_rates, adas })
  begin(tab, step)
  reopen_ada_elsewhere(tab)
  expect tab.count(css("dialog[open]")) == 0 and tab.count(role(:menu)) == 0
}

test "no step or Undo reaches an estimate that the tab hasn't shown yet" {
  set_time_limit(180s)
  step = edits[each(0..edits.size)]
  tab = open_bob_with_ada_filed(different_rates)
  begin(tab, step)
  reopen_ada_elsewhere(tab, is_heard: false)
  theirs = stored(tab)
  finish(tab, step)
  expect stored(tab) == theirs and tab.is_disabled("Undo")
  tab.click("Rooms")
  expect tab.value("Customer") == "Ada"
}

test "Undo keeps another tab's work, whenever that's heard of" {
  set_time_limit(180s)
  step = edits[each(0..edits.size)]
  (is_heard, is_theirs_first) = (each(true, false), each(true, false))
  tab = open_bob_with_ada_filed(different_rates)
  tap(tab, ["Armchair"])
  begin(tab, step)
  if is_theirs_first {
    save_elsewhere(tab, is_heard, it => it.open.drive_minutes = 90)
  }

  finish(tab, step)
  if not is_theirs_first {
    save_elsewhere(tab, is_heard, it => it.open.drive_minutes = 90)
  }

  while not tab.is_disabled("Undo") { tab.click("Undo") }
  expect stored(tab).open.drive_minutes == 90
}
