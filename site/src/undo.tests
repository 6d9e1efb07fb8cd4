// Undo and Redo in one tab. other_tabs.tests has what they do to another tab's work.
import test_tabs { open_tab }
import ./actions { Action, Hourly, HourlyRates, edits, open_bob_with_ada_filed, perform }
import ./binder { Binder }
import ./steps { in_estimates, open_sample, price, set_rate, stored, tap, totals }

with test_tabs

test "Undo and Redo go a tap at a time, by button or by key" {
  tab = open_tab("/")
  expect tab.is_disabled("Undo")
  tap(tab, ["Sofa", "Rug", "Rug"])
  tab.press("ctrl+z")
  expect totals(tab)[0] == "58 cu ft"
  tab.click("Undo")
  expect totals(tab)[0] == "50 cu ft"
  tab.click("Redo")
  tab.press("ctrl+shift+z")
  expect totals(tab)[0] == "66 cu ft" and tab.is_disabled("Redo")
}

test "Undo goes back 200 steps" {
  set_time_limit(120s)
  tab = open_tab("/")
  for _ in 0..67 { tap(tab, ["Sofa", "Rug", "Armchair"]) }
  for _ in 0..200 { tab.click("Undo") }
  expect tab.is_disabled("Undo") and totals(tab)[0] == "50 cu ft"
}

test "Undo brings back a room with its furniture" {
  tab = open_tab("/")
  tap(tab, ["Sofa"])
  tab.click("Edit room")
  tab.click("Remove room")
  expect tab.is_visible("Living room was removed. Undo brings it back.")
  tab.click("Undo")
  expect totals(tab)[0] == "50 cu ft"
}

test "the changes to one field are one step for Undo" {
  tab = open_tab("/")
  tab.click("Stairs & route")
  tab.type("Old home address", "2 Elm Court")
  for flights in 1..=3 { tab.type("Old home flights", "{flights}") }
  tab.click("Undo")
  expect tab.value("Old home flights") == "0" and tab.value("Old home address") == "2 Elm Court"
}

test "each click on the drive's + is a step of its own for Undo" {
  tab = open_sample()
  tab.click("Stairs & route")
  for _ in 0..3 { tab.click("Increase Drive in minutes") }
  expect tab.value("Drive in minutes") == "40" and price(tab) == "$2,365 – $2,893"
  tab.click("Undo")
  expect tab.value("Drive in minutes") == "35" and price(tab) == "$2,342 – $2,870"
  for _ in 0..2 { tab.click("Undo") }
  expect tab.value("Drive in minutes") == "25" and tab.is_disabled("Undo")
}

test "a rate that was undone doesn't come back in the next estimate" {
  tab = open_tab("/")
  set_rate(tab, "Each mover, $ an hour", "550")
  tab.click("Undo")
  in_estimates(tab, "New estimate")
  tab.click("Rates")
  expect tab.value("Each mover, $ an hour") == "55"
}

test "Undo puts back all that a step changed, and Redo does it again" {
  set_time_limit(180s)
  step = edits[each(0..edits.size)]
  (bobs, usual) = (Hourly(each(55..=57)), Hourly(each(55..=57)))
  tab = open_bob_with_ada_filed(HourlyRates { bobs, adas: usual, usual })
  before = stored(tab)
  perform(tab, step)
  after = stored(tab)
  expect tab.is_disabled("Undo") == (after == before)
  if after == before { return }

  tab.click("Undo")
  expect stored(tab) == with_id_retired(before, step) and tab.is_disabled("Undo")
  tab.click("Redo")
  expect stored(tab) == after
}

// Undo keeps the id of what the step added out of use.
fn with_id_retired(take before: Binder, step: Action) -> Binder {
  match step {
    :add_line | :add_custom => before.open.rooms[0].retired_line_id = 2
    :move_line => before.open.rooms[1].retired_line_id = 1
    :add_room => before.open.retired_room_id = 4
    else => {}
  }

  before
}
