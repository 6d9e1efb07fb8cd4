import test_tabs { css, open_tab }
import ./catalog { Kind }
import ./job { Job }
import ./rates { Rates }
import ./room { Room }
import ./sample
import ./steps { add_custom, in_estimates, open_phone, open_sample, pick_team, set_free, set_rate, store_job, store_text, stored_text, tap, totals }

with test_tabs

test "Undo and Redo go a tap at a time, by button or by key" {
  tab = open_tab("/")
  expect tab.is_disabled("Undo")
  tap(tab, ["Sofa", "Rug", "Rug"])
  tab.press("ctrl+z")
  expect totals(tab)[0] == "58 cu ft"
  tab.click("Undo")
  expect totals(tab)[0] == "50 cu ft"
  tab.click("Redo")
  tab.press("ctrl+shift+z")
  expect totals(tab)[0] == "66 cu ft" and tab.is_disabled("Redo")
}

test "Undo goes back 200 steps" {
  set_time_limit(120s)
  tab = open_tab("/")
  for _ in 0..67 { tap(tab, ["Sofa", "Rug", "Armchair"]) }
  for _ in 0..200 { tab.click("Undo") }
  expect tab.is_disabled("Undo") and totals(tab)[0] == "50 cu ft"
}

test "Undo brings back a room with its furniture" {
  tab = open_tab("/")
  tap(tab, ["Sofa"])
  tab.click("Edit room")
  tab.click("Remove room")
  expect tab.is_visible("Living room was removed. Undo brings it back.")
  tab.click("Undo")
  expect totals(tab)[0] == "50 cu ft"
}

test "the changes to one field are one step" {
  tab = open_tab("/")
  tab.click("Stairs & route")
  tab.type("Old home address", "2 Elm Court")
  for flights in 1..=3 { tab.type("Old home flights", "{flights}") }
  tab.click("Undo")
  expect tab.value("Old home flights") == "0" and tab.value("Old home address") == "2 Elm Court"
}

test "a rate that was undone doesn't come back in the next estimate" {
  tab = open_tab("/")
  set_rate(tab, "Each mover, $ an hour", "550")
  tab.click("Undo")
  in_estimates(tab, "New estimate")
  tab.click("Rates")
  expect tab.value("Each mover, $ an hour") == "55"
}

test "Undo can't erase another tab's work, or reach into another estimate" {
  (first, second) = (open_tab("/"), open_tab("/"))
  tap(first, ["Sofa"])
  tap(second, ["Rug"])
  expect first.is_disabled("Undo") and not second.is_disabled("Undo")
  in_estimates(second, "New estimate")
  expect second.is_disabled("Undo")
}

test "every step fits a phone" {
  set_time_limit(120s)
  tab = open_phone(360, 740)
  tab.click("See a sample home")
  for shown in Step.all {
    tab.click(shown.label)
    expect not tab.overflows_horizontally(css("html"))
  }
}

test "the longest names fit a phone" {
  set_time_limit(120s)
  tab = open_tab("/")
  tab.resize(360, 740)
  tab.type("Customer", "W".repeat(80))

  // It's too much for the small truck, for both trucks, or for any crew.
  (cubic_feet, pounds) = each(("700", "400"), ("1700", "400"), ("10", "1000"))
  add_custom(tab, "W".repeat(40), cubic_feet, pounds)
  for (form, field, longest) in [("Edit room", "Name", 40), ("Rates", "Company", 80)] {
    tab.click(form)
    tab.type(field, "W".repeat(longest))
    tab.click("Save")
  }

  tab.click("Stairs & route")
  for home in ["Old home", "New home"] { tab.type("{home} address", "W".repeat(120)) }
  for shown in Step.all {
    tab.click(shown.label)
    expect not tab.overflows_horizontally(css("html"))
  }

  tab.click("Estimates")
  expect not tab.overflows_horizontally(css("dialog[open]"))
}

test "a packing day fits a phone, and so do terms that name a room" {
  set_time_limit(120s)
  var home = Job { ..sample.home(Rates {}), crew_packs: :nothing, timing: :beforehand }
  home.rooms[1] = Room { ..home.rooms[1], name: "W".repeat(40), crew_packs: :everything }
  tab = open_tab("/")
  tab.resize(360, 740)
  store_job(tab, home)
  for shown in [Step.trucks, Step.quote] {
    tab.click(shown.label)
    expect tab.has_text(css("main"), "2 packers") and not tab.overflows_horizontally(css("html"))
  }
}

test "the choice of movers free fits a phone, with a pick that isn't used or with no quote" {
  set_time_limit(120s)
  tab = open_sample()
  tab.resize(360, 740)
  pick_team(tab, "large", 6)
  set_free(tab, each(5, 3))
  expect tab.has_text(css("main"), "Not enough movers free")
  expect not tab.overflows_horizontally(css("html"))
    and not tab.overflows_horizontally(css(".free"))
}

test "saved text in which more stay than there are is refused, and the mover is told" {
  tab = open_tab("/")
  tap(tab, ["Sofa"])
  saved = stored_text(tab) else panic("the tap was saved")
  store_text(tab, saved.replace(`"staying":0`, `"staying":2`))
  tab.reload()
  expect tab.is_visible("Your saved estimates couldn't be read.")
  expect totals(tab)[0] == "0 cu ft"
}

test "a mansion with the whole catalog in each of 40 rooms prints every room" {
  set_time_limit(120s)
  var mansion = Job {}
  for at in 0..40 {
    mansion.add_room(:bedroom, :ground)
    for kind in Kind.all { mansion.rooms[at].add(:stock(kind)) }
  }

  tab = open_tab("/")
  store_job(tab, mansion)
  tab.click("Quote")
  tab.set_printing(true)
  expect tab.texts(css(".charges td")).count(cell => cell.starts_with("Bedroom")) == 40
  expect tab.count(css(".inventory h4")) == 40
}

test "random use doesn't break the page" {
  set_time_limit(180s)
  tab = open_sample()
  tab.click(each("Rooms", "Stairs & route", "Truck & crew", "Rates"))
  tab.run_random_steps(60)
}

test "a stray tap beside a form doesn't throw away what was typed" {
  set_time_limit(120s)
  (form, field) = each(("Rates", "Company"), ("Edit room", "Name"), ("Something else", "Name"))
  tab = open_tab("/")
  tab.click(form)
  tab.type(field, "Swift")
  tab.point_at(css("dialog[open]"), -20.0, 20.0)
  tab.pointer_down()
  tab.pointer_up()
  expect tab.count(css("dialog[open]")) == 1 and tab.value(field) == "Swift"
  tab.press("escape")
  expect tab.count(css("dialog[open]")) == 0
}
