import sim
import test_tabs { BrowserTab, css, open_tab, role }
import ./actions {
  Action, Hourly, HourlyRates, begin, different_rates, edits, finish, open_bob_with_ada_filed,
  perform, perform_if_offered, same_rates, sofa_estimate,
}
import ./steps {
  act_unheard, in_estimates, is_warned, open_copy, store_binder, store_text, stored, stored_text,
  tap,
}

with test_tabs

test "Undo puts back all that a step changed, and Redo does it again" {
  set_time_limit(180s)
  step = edits[each(0..edits.size)]
  (bobs, usual) = (Hourly(each(55..=57)), Hourly(each(55..=57)))
  tab = open_bob_with_ada_filed(HourlyRates { bobs, adas: usual, usual })
  before = stored(tab)
  perform(tab, step)
  after = stored(tab)
  expect tab.is_disabled("Undo") == (after == before)
  if after == before { return }

  tab.click("Undo")
  expect stored(tab) == with_id_retired(before, step) and tab.is_disabled("Undo")
  tab.click("Redo")
  expect stored(tab) == after
}

// Undo keeps the id of what the step added out of use.
fn with_id_retired(take before: Binder, step: Action) -> Binder {
  match step {
    :add_line | :add_custom => before.open.rooms[0].retired_line_id = 2
    :move_line => before.open.rooms[1].retired_line_id = 1
    :add_room => before.open.retired_room_id = 4
    else => {}
  }

  before
}

test "no step changes a rate for new estimates, unless the mover changed that field" {
  set_time_limit(180s)
  step = edits[each(0..edits.size)]
  tab = open_bob_with_ada_filed(different_rates)
  perform(tab, step)
  (shown, usual) = (different_rates.bobs, different_rates.usual)
  mover_hourly = if step is :set_rate(typed) and typed != shown { typed } else { usual }
  expect stored(tab).rates == Rates { mover_hourly }
}

fn save_elsewhere(tab: BrowserTab, is_heard: Bool, make_change: fn(edit Binder)) {
  var newest = stored(tab)
  make_change(edit newest)
  store_binder(tab, newest, is_heard: is_heard)
}

fn reopen_ada_elsewhere(tab: BrowserTab, is_heard: Bool = true) {
  ada = stored(tab).filed[0]
  save_elsewhere(tab, is_heard, it => it.reopen(ada))
}

test "a room isn't removed from an estimate that another tab has opened meanwhile" {
  (first, second) = (open_bob_with_ada_filed(same_rates), open_tab("/"))
  first.click("Edit room")
  in_estimates(second, "Open Ada")
  if first.is_visible("Remove room") { first.click("Remove room") }
  expect stored(first).open == sofa_estimate("Ada", same_rates.adas)
}

test "Undo doesn't replace an estimate that another tab has just opened" {
  tab = open_bob_with_ada_filed(same_rates)
  tap(tab, ["Rug"])
  reopen_ada_elsewhere(tab, is_heard: false)
  tab.click("Undo")
  tab.click("Estimates")
  expect tab.texts(css(".list b")) == ["Ada", "Bob"]
}

test "no form or menu outlasts the estimate that it was opened for" {
  set_time_limit(180s)
  step = edits[each(0..edits.size)]
  adas = Hourly(each(55..=57))
  tab = open_bob_with_ada_filed(HourlyRates { ..same_rates, adas })
  begin(tab, step)
  reopen_ada_elsewhere(tab)
  expect tab.count(css("dialog[open]")) == 0 and tab.count(role(:menu)) == 0
}

test "no step or Undo reaches an estimate that the tab hasn't shown yet" {
  set_time_limit(180s)
  step = edits[each(0..edits.size)]
  tab = open_bob_with_ada_filed(different_rates)
  begin(tab, step)
  reopen_ada_elsewhere(tab, is_heard: false)
  theirs = stored(tab)
  finish(tab, step)
  expect stored(tab) == theirs and tab.is_disabled("Undo")
  tab.click("Rooms")
  expect tab.value("Customer") == "Ada"
}

test "Undo keeps another tab's work, whenever that's heard of" {
  set_time_limit(180s)
  step = edits[each(0..edits.size)]
  (is_heard, is_theirs_first) = (each(true, false), each(true, false))
  tab = open_bob_with_ada_filed(different_rates)
  tap(tab, ["Armchair"])
  begin(tab, step)
  if is_theirs_first {
    save_elsewhere(tab, is_heard, it => it.open.drive_minutes = 90)
  }

  finish(tab, step)
  if not is_theirs_first {
    save_elsewhere(tab, is_heard, it => it.open.drive_minutes = 90)
  }

  while not tab.is_disabled("Undo") { tab.click("Undo") }
  expect stored(tab).open.drive_minutes == 90
}

test "a step for a sofa that has gone doesn't reach the piano that came after it" {
  step = each(Action.leave_line, :move_line, :remove_line)
  tab = open_bob_with_ada_filed(same_rates)
  begin(tab, step)
  act_unheard(tab, other => {
    other.click("One fewer Sofa")
    tap(other, ["Upright piano"])
  })

  theirs = stored(tab)
  finish(tab, step)
  expect stored(tab) == theirs and not tab.is_checked("Upright piano stays behind")
}

test "a step for a room that has gone doesn't reach the garage that came after it" {
  step = each(Action.remove_room, :move_line, :rename_room, :add_custom)
  tab = open_bob_with_ada_filed(same_rates)
  tab.click("Go to Bedroom")
  perform(tab, :remove_room)
  tab.reload()
  if step != :move_line { tab.click("Go to Kitchen") }
  begin(tab, step)
  act_unheard(tab, other => {
    other.click("Go to Kitchen")
    perform(other, :remove_room)
    perform(other, :add_room)
  })

  theirs = stored(tab)
  finish(tab, step)
  expect stored(tab) == theirs and tab.texts(css(".sign b")) == ["Living room", "Garage"]
  expect not tab.is_visible("Kitchen was removed. Undo brings it back.")
}

test "a step for a line that was undone doesn't reach the one that came after it" {
  tab = open_bob_with_ada_filed(same_rates)
  tap(tab, ["Rug"])
  other = open_copy(tab)
  tab.click("Undo")
  tap(tab, ["Upright piano"])
  store_text(other, stored_text(tab), is_heard: false)
  other.click(each("Rug stays behind", "One more Rug", "One fewer Rug"))
  expect stored(other) == stored(tab)
}

const adds_and_removals: List<Action> = [
  :add_line, :remove_one, :move_line, :add_room, :remove_room, :undo, :redo, :reload,
]

// The ids are checked after each step, so a session also tries the shorter ones that it starts
// with.
type SessionLength = Int where 4 <= it <= 8

// How a step would name each room, and each line in it.
fn ids(home: Job) -> List<(Int, Int?)> {
  var found = List<(Int, Int?)>()
  for one in home.rooms {
    found.push((one.id, none))
    for line in one.items { found.push((one.id, line.id)) }
  }

  found
}

test "no new line or room has an id that a tab could know for another" (length: SessionLength) {
  set_time_limit(180s)
  tab = open_bob_with_ada_filed(same_rates)
  var known = ids(stored(tab).open)
  for _ in 0..length {
    step = sim.one_of(adds_and_removals)
    before = ids(stored(tab).open)
    perform_if_offered(tab, step)
    for id in ids(stored(tab).open) {
      if before.has(id) { continue }
      expect known.has(id) == (step is :undo | :redo)
      known.push(id)
    }
  }
}

// Takes the steps in a tab whose storage may be full, and in a twin whose storage never is.
fn act_with_twin(tab: BrowserTab, twin: BrowserTab, is_full: Bool, take_steps: fn(BrowserTab)) {
  before = stored(twin)
  tab.set_storage_full(is_full)
  take_steps(tab)
  take_steps(twin)
  if tab.is_visible("Dismiss") { tab.click("Dismiss") }
  if stored(tab) != stored(twin) { expect is_warned(tab) }
  if not is_full and stored(twin) != before {
    expect stored(tab) == stored(twin) and not is_warned(tab)
  }
}

// One action for each way that the page saves, and one that leaves it nothing to save.
const ways_to_save: List<Action> = [
  :add_line, :undo, :redo, :start_estimate, :reopen_ada, :delete_ada, :change_nothing,
]

// Whether storage is full at each step after the first.
type FullOrNot = List<Bool> where it.size <= 4

test "the page warns whenever a reload would lose a change, and not once it's saved" (
  later: FullOrNot,
) {
  set_time_limit(180s)
  tab = open_bob_with_ada_filed(different_rates)
  twin = open_copy(tab)
  first = sim.one_of(edits)
  act_with_twin(tab, twin, true, it => perform(it, first))
  for is_full in later {
    step = sim.one_of(ways_to_save)
    act_with_twin(tab, twin, is_full, it => {
      it.click("Rooms")
      perform_if_offered(it, step)
    })
  }
}
