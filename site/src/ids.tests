// An id is never given out twice, so a step for a line or a room that has gone does nothing.
import sim
import test_tabs { css }
import ./actions {
  Action, begin, finish, open_bob_with_ada_filed, perform, perform_if_offered, same_rates,
}
import ./job { Job }
import ./steps { act_unheard, open_copy, store_text, stored, stored_text, tap }

with test_tabs

test "a step for a sofa that has gone doesn't reach the piano that came after it" {
  step = each(Action.leave_line, :move_line, :remove_line)
  tab = open_bob_with_ada_filed(same_rates)
  begin(tab, step)
  act_unheard(tab, other => {
    other.click("One fewer Sofa")
    tap(other, ["Upright piano"])
  })

  theirs = stored(tab)
  finish(tab, step)
  expect stored(tab) == theirs and not tab.is_checked("Upright piano stays behind")
}

test "a step for a room that has gone doesn't reach the garage that came after it" {
  step = each(Action.remove_room, :move_line, :rename_room, :add_custom)
  tab = open_bob_with_ada_filed(same_rates)
  tab.click("Go to Bedroom")
  perform(tab, :remove_room)
  tab.reload()
  if step != :move_line { tab.click("Go to Kitchen") }
  begin(tab, step)
  act_unheard(tab, other => {
    other.click("Go to Kitchen")
    perform(other, :remove_room)
    perform(other, :add_room)
  })

  theirs = stored(tab)
  finish(tab, step)
  expect stored(tab) == theirs and tab.texts(css(".sign b")) == ["Living room", "Garage"]
  expect not tab.is_visible("Kitchen was removed. Undo brings it back.")
}

test "a step for a line that was undone doesn't reach the one that came after it" {
  tab = open_bob_with_ada_filed(same_rates)
  tap(tab, ["Rug"])
  other = open_copy(tab)
  tab.click("Undo")
  tap(tab, ["Upright piano"])
  store_text(other, stored_text(tab), is_heard: false)
  other.click(each("Rug stays behind", "One more Rug", "One fewer Rug"))
  expect stored(other) == stored(tab)
}

const adds_and_removals: List<Action> = [
  :add_line, :remove_one, :move_line, :add_room, :remove_room, :undo, :redo, :reload,
]

// The ids are checked after each step, so a session also tries the shorter ones that it starts
// with.
type SessionLength = Int where 4 <= it <= 8

// How a step would name each room, and each line in it.
fn ids(home: Job) -> List<(Int, Int?)> {
  var found = List<(Int, Int?)>()
  for one in home.rooms {
    found.push((one.id, none))
    for line in one.items { found.push((one.id, line.id)) }
  }

  found
}

test "no new line or room has an id that a tab could know for another" (length: SessionLength) {
  set_time_limit(180s)
  tab = open_bob_with_ada_filed(same_rates)
  var known = ids(stored(tab).open)
  for _ in 0..length {
    step = sim.one_of(adds_and_removals)
    before = ids(stored(tab).open)
    perform_if_offered(tab, step)
    for id in ids(stored(tab).open) {
      if before.has(id) { continue }
      expect known.has(id) == (step is :undo | :redo)
      known.push(id)
    }
  }
}
