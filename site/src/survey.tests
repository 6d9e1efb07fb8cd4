// Generated sessions, which compare all that's saved, and not only what a step was meant to change.
import test_tabs { BrowserTab, css, open_tab, role }
import ./steps {
  act_unheard, in_estimates, is_warned, open_copy, set_rate, store_binder, store_text, stored,
  stored_text, tap,
}

with test_tabs

// There are few rates, so that the one that's typed is often one that's there already.
type Hourly = Int where 55 <= it <= 57

type Edit =
  | tap_rug
  | leave_sofa
  | move_sofa
  | remove_sofa
  | add_custom
  | add_room
  | rename_room
  | remove_room
  | name_customer
  | add_stairs
  | pick_team
  | choose_for_home
  | choose_for_room
  | choose_when
  | choose_free
  | set_rate(Hourly)

// Opens the step's form, menu or screen, and does all but the last press.
fn begin(tab: BrowserTab, step: Edit) {
  match step {
    :tap_rug | :leave_sofa | :name_customer | :choose_for_room => return
    :move_sofa | :remove_sofa => tab.click("More for Sofa")
    :add_custom => {
      tab.click("Something else")
      tab.type("Name", "Kiln")
      tab.type("Cubic feet", "18")
      tab.type("Pounds", "200")
    }
    :add_room => tab.click("Add a room")
    :rename_room | :remove_room => {
      tab.click("Edit room")
      tab.type("Name", "Den")
    }
    :add_stairs | :choose_for_home => tab.click("Stairs & route")
    :pick_team | :choose_when | :choose_free => tab.click("Truck & crew")
    :set_rate(dollars) => {
      tab.click("Rates")
      tab.type("Each mover, $ an hour", "{dollars}")
    }
  }
}

fn finish(tab: BrowserTab, step: Edit) {
  match step {
    :tap_rug => tap(tab, ["Rug"])
    :leave_sofa => tab.click("Sofa stays behind")
    :move_sofa => tab.click("Move to Kitchen")
    :remove_sofa => tab.click("Remove from the list")
    :add_custom => tab.click("Add it")
    :add_room => tab.click("Garage")
    :rename_room | :set_rate(_) => tab.click("Save")
    :remove_room => tab.click("Remove room")
    :name_customer => tab.type("Customer", "Cy")
    :add_stairs => tab.type("Old home flights", "2")
    :pick_team => tab.click(css(".truck-large .crew:last-child"))
    :choose_for_home => tab.type("The crew packs", "Breakables")
    :choose_for_room => tab.type("In this room the crew packs", "Nothing")
    :choose_when => tab.click("Beforehand")
    :choose_free => tab.click(css(".free button", text: "3"))
  }
}

fn estimate(customer: Str, mover_hourly: Hourly) -> Job {
  var home = Job { ..Job(Rates { mover_hourly }), customer }
  home.rooms[0].add(:stock(:sofa))
  home
}

// Bob's estimate is open, and Ada's is filed. Their rooms and sofas have the same ids.
fn open_binder(bobs: Hourly, adas: Hourly, usual: Hourly) -> BrowserTab {
  tab = open_tab("/")
  both = Binder {
    open: estimate("Bob", bobs),
    filed: [estimate("Ada", adas)],
    rates: Rates { mover_hourly: usual },
  }

  store_binder(tab, both)
  tab
}

test "Undo puts back all that a step changed, and Redo does it again" (
  step: Edit,
  own: Hourly,
  usual: Hourly,
) {
  set_time_limit(180s)
  tab = open_binder(own, usual, usual)
  before = stored(tab)
  begin(tab, step)
  finish(tab, step)
  after = stored(tab)
  expect tab.is_disabled("Undo") == (after == before)
  if after == before { return }

  tab.click("Undo")
  expect stored(tab) == with_id_retired(before, step) and tab.is_disabled("Undo")
  tab.click("Redo")
  expect stored(tab) == after
}

// Undo keeps the id of what the step added out of use.
fn with_id_retired(take before: Binder, step: Edit) -> Binder {
  match step {
    :tap_rug | :add_custom => before.open.rooms[0].retired_line_id = 2
    :move_sofa => before.open.rooms[1].retired_line_id = 1
    :add_room => before.open.retired_room_id = 4
    else => {}
  }

  before
}

test "no step changes a rate for new estimates, unless the mover changed that field" (step: Edit) {
  set_time_limit(180s)
  tab = open_binder(55, 56, 57)
  begin(tab, step)
  finish(tab, step)
  mover_hourly = if step is :set_rate(typed) and typed != 55 { typed } else { 57 }
  expect stored(tab).rates == Rates { mover_hourly }
}

// A tab hears of another's save only some time after it, and may act in between.
fn save_elsewhere(tab: BrowserTab, is_heard: Bool, make_change: fn(edit Binder)) {
  var newest = stored(tab)
  make_change(edit newest)
  store_binder(tab, newest, is_heard: is_heard)
}

test "a room isn't removed from an estimate that another tab has opened meanwhile" {
  (first, second) = (open_binder(55, 55, 55), open_tab("/"))
  first.click("Edit room")
  in_estimates(second, "Open Ada")
  if first.is_visible("Remove room") { first.click("Remove room") }
  expect stored(first).open == estimate("Ada", 55)
}

test "Undo doesn't replace an estimate that another tab has just opened" {
  tab = open_binder(55, 55, 55)
  tap(tab, ["Rug"])
  save_elsewhere(tab, false, it => it.reopen(estimate("Ada", 55)))
  tab.click("Undo")
  tab.click("Estimates")
  expect tab.texts(css(".list b")) == ["Ada", "Bob"]
}

test "no form or menu outlasts the estimate that it was opened for" (step: Edit, adas: Hourly) {
  set_time_limit(180s)
  tab = open_binder(55, adas, 55)
  begin(tab, step)
  save_elsewhere(tab, true, it => it.reopen(estimate("Ada", adas)))
  expect tab.count(css("dialog[open]")) == 0 and tab.count(role(:menu)) == 0
}

test "no step or Undo reaches an estimate that the tab hasn't shown yet" (step: Edit) {
  set_time_limit(180s)
  tab = open_binder(55, 56, 57)
  begin(tab, step)
  save_elsewhere(tab, false, it => it.reopen(estimate("Ada", 56)))
  theirs = stored(tab)
  finish(tab, step)
  expect stored(tab) == theirs and tab.is_disabled("Undo")
  tab.click("Rooms")
  expect tab.value("Customer") == "Ada"
}

test "Undo keeps another tab's work, whenever that's heard of" (
  step: Edit,
  is_heard: Bool,
  is_theirs_first: Bool,
) {
  set_time_limit(180s)
  tab = open_binder(55, 56, 57)
  tap(tab, ["Armchair"])
  begin(tab, step)
  if is_theirs_first {
    save_elsewhere(tab, is_heard, it => it.open.drive_minutes = 90)
  }

  finish(tab, step)
  if not is_theirs_first {
    save_elsewhere(tab, is_heard, it => it.open.drive_minutes = 90)
  }

  while not tab.is_disabled("Undo") { tab.click("Undo") }
  expect stored(tab).open.drive_minutes == 90
}

fn perform(tab: BrowserTab, step: Edit) {
  begin(tab, step)
  finish(tab, step)
}

test "a step for a sofa that has gone doesn't reach the piano that came after it" {
  step = each(Edit.leave_sofa, :move_sofa, :remove_sofa)
  tab = open_binder(55, 55, 55)
  begin(tab, step)
  act_unheard(tab, other => {
    other.click("One fewer Sofa")
    tap(other, ["Upright piano"])
  })

  theirs = stored(tab)
  finish(tab, step)
  expect stored(tab) == theirs and not tab.is_checked("Upright piano stays behind")
}

test "a step for a room that has gone doesn't reach the garage that came after it" {
  step = each(Edit.remove_room, :move_sofa, :rename_room, :add_custom)
  tab = open_binder(55, 55, 55)
  tab.click("Go to Bedroom")
  perform(tab, :remove_room)
  tab.reload()
  if step != :move_sofa { tab.click("Go to Kitchen") }
  begin(tab, step)
  act_unheard(tab, other => {
    other.click("Go to Kitchen")
    perform(other, :remove_room)
    perform(other, :add_room)
  })

  theirs = stored(tab)
  finish(tab, step)
  expect stored(tab) == theirs and tab.texts(css(".sign b")) == ["Living room", "Garage"]
  expect not tab.is_visible("Kitchen was removed. Undo brings it back.")
}

test "a step for a line that was undone doesn't reach the one that came after it" {
  tab = open_binder(55, 55, 55)
  tap(tab, ["Rug"])
  other = open_copy(tab)
  tab.click("Undo")
  tap(tab, ["Upright piano"])
  store_text(other, stored_text(tab), is_heard: false)
  other.click(each("Rug stays behind", "One more Rug", "One fewer Rug"))
  expect stored(other) == stored(tab)
}

// The steps that make lines and rooms come and go.
type Churn = add_line | remove_line | move_line | add_room | remove_room | undo | redo | reload
type Churns = List<Churn> where it.size <= 8

// Does nothing if the page doesn't offer the step.
fn churn(tab: BrowserTab, step: Churn) {
  (rooms, lines) = (tab.count(css(".sign")), tab.count(css(".about")))
  match step {
    :add_line => if tab.texts(css(".tile:not(.found) > span")).first() is some(name) {
      tap(tab, [name])
    }
    :remove_line => if lines > 0 {
      tab.click(css(".found-here li:first-child .stepper > :first-child"))
    }
    :move_line => if lines > 0 and rooms > 1 {
      tab.click(css(".found-here li:first-child button.more"))
      tab.click(tab.texts(role(:menuitem))[0])
    }
    :add_room => {
      tab.click("Add a room")
      tab.click(css("dialog button", text: "Garage"))
    }
    :remove_room => if rooms > 0 { perform(tab, :remove_room) }
    :undo => if tab.is_enabled("Undo") { tab.click("Undo") }
    :redo => if tab.is_enabled("Redo") { tab.click("Redo") }
    :reload => tab.reload()
  }
}

// How a step would name each room, and each line in it.
fn ids(home: Job) -> List<(Int, Int?)> {
  var found = List<(Int, Int?)>()
  for one in home.rooms {
    found.push((one.id, none))
    for line in one.items { found.push((one.id, line.id)) }
  }

  found
}

test "no new line or room has an id that a tab could know for another" (session: Churns) {
  set_time_limit(180s)
  tab = open_binder(55, 55, 55)
  var known = ids(stored(tab).open)
  for step in session {
    before = ids(stored(tab).open)
    churn(tab, step)
    for id in ids(stored(tab).open) {
      if before.has(id) { continue }
      expect known.has(id) == (step is :undo | :redo)
      known.push(id)
    }
  }
}

// Takes the steps in a tab whose storage may be full, and in a twin whose storage never is.
fn act_with_twin(tab: BrowserTab, twin: BrowserTab, is_full: Bool, take_steps: fn(BrowserTab)) {
  before = stored(twin)
  tab.set_storage_full(is_full)
  take_steps(tab)
  take_steps(twin)
  if tab.is_visible("Dismiss") { tab.click("Dismiss") }
  if stored(tab) != stored(twin) { expect is_warned(tab) }
  if not is_full and stored(twin) != before {
    expect stored(tab) == stored(twin) and not is_warned(tab)
  }
}

type Sequel = change_nothing | undo | redo | add_line | start_estimate | reopen | delete
type Sequels = List<(Sequel, Bool)> where it.size <= 4

fn follow_up(tab: BrowserTab, sequel: Sequel) {
  tab.click("Rooms")
  match sequel {
    :change_nothing => {
      tab.click("Truck & crew")
      tab.click(css(".free [aria-pressed=true]"))
    }
    :undo => churn(tab, :undo)
    :redo => churn(tab, :redo)
    :add_line => churn(tab, :add_line)
    :start_estimate => in_estimates(tab, "New estimate")
    :reopen | :delete => {
      tab.click("Estimates")
      if sequel == :reopen and tab.is_visible("Open Ada") { return tab.click("Open Ada") }
      if tab.is_visible("Delete Ada") {
        tab.click("Delete Ada")
        tab.click("Delete")
      }

      tab.click("Close")
    }
  }
}

test "the page warns whenever a reload would lose a change, and not once it's saved" (
  step: Edit,
  sequels: Sequels,
) {
  set_time_limit(180s)
  tab = open_binder(55, 56, 57)
  twin = open_copy(tab)
  act_with_twin(tab, twin, true, it => perform(it, step))
  for (sequel, is_full) in sequels {
    act_with_twin(tab, twin, is_full, it => follow_up(it, sequel))
  }
}
