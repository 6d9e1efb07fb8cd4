import test_tabs { BrowserTab, open_tab }
import ./job { Access, Job }
import ./rates { Rates }
import ./steps { store_job, store_text, stored_text }

with test_tabs

// The fields that are saved along with others. One that has no text is a switch.
table Field     | form: Str        | label: Str                      | text: Str? {
  company       | "Rates"          | "Company"                       | "Swift"
  mover_hourly  | "Rates"          | "Each mover, $ an hour"         | "70"
  packing_day   | "Rates"          | "Packing day, $ a day"          | "50"
  large_volume  | "Rates"          | "Large truck usable cubic feet" | "1200"
  large_payload | "Rates"          | "Large truck payload in pounds" | "9000"
  large_fee     | "Rates"          | "Large truck $ a move"          | "200"
  large_hourly  | "Rates"          | "Large truck $ an hour"         | "75"
  small_volume  | "Rates"          | "Small truck usable cubic feet" | "500"
  small_payload | "Rates"          | "Small truck payload in pounds" | "3000"
  small_fee     | "Rates"          | "Small truck $ a move"          | "50"
  small_hourly  | "Rates"          | "Small truck $ an hour"         | "10"
  room_name     | "Edit room"      | "Name"                          | "Den"
  room_floor    | "Edit room"      | "Floor"                         | "Basement"
  old_address   | "Stairs & route" | "Old home address"              | "2 Elm Court"
  old_flights   | "Stairs & route" | "Old home flights"              | "3"
  old_carry     | "Stairs & route" | "Old home carry in feet"        | "100"
  old_elevator  | "Stairs & route" | "Old home has an elevator"      | none
  new_address   | "Stairs & route" | "New home address"              | "9 Oak Lane"
  new_flights   | "Stairs & route" | "New home flights"              | "4"
  new_carry     | "Stairs & route" | "New home carry in feet"        | "150"
  new_elevator  | "Stairs & route" | "New home has an elevator"      | none
}

fn open_walk_up(browser: Str) -> BrowserTab {
  tab = open_tab("/", browser: browser)
  stairs = Access { flights: 1 }
  store_job(tab, Job { ..Job(Rates {}), origin: stairs, destination: stairs })
  tab
}

// Changes fields of the form that's open, and goes back to the rooms.
fn fill_in(tab: BrowserTab, changed: [Field]) {
  for one in changed {
    if one.text is some(text) { tab.type(one.label, text) } else { tab.click(one.label) }
  }

  tab.click(if tab.is_visible("Save") { "Save" } else { "Rooms" })
}

test "two tabs that change different fields end up as one tab would" {
  set_time_limit(180s)
  mine = Field.all[each(0..Field.all.size)]
  (tab, alone) = (open_walk_up("shared"), open_walk_up("alone"))
  tab.click(mine.form)
  for form in ["Rates", "Edit room", "Stairs & route"] {
    alone.click(form)
    fill_in(alone, Field.all.filter(theirs => theirs.form == form and theirs != mine))
  }

  store_text(tab, stored_text(alone), is_heard: each(true, false))
  fill_in(tab, [mine])
  alone.click(mine.form)
  fill_in(alone, [mine])
  expect stored_text(tab) == stored_text(alone)
}
