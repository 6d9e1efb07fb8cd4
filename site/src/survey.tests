// Generated sessions, which compare all that's saved, and not only what a step was meant to change.
import json
import test_tabs { BrowserTab, css, open_tab }
import ./steps { add_custom, in_estimates, pick_team, set_hourly, tap }

with test_tabs

// There are few rates, so that the one that's typed is often one that's there already.
type Hourly = Int where 55 <= it <= 57

type Edit =
  | tap_rug
  | leave_sofa
  | move_sofa
  | remove_sofa
  | add_custom
  | add_room
  | rename_room
  | remove_room
  | name_customer
  | add_stairs
  | pick_team
  | set_rate(Hourly)

fn make(tab: BrowserTab, step: Edit) {
  match step {
    :tap_rug => tap(tab, ["Rug"])
    :leave_sofa => tab.click("Sofa stays behind")
    :move_sofa => click_each(tab, ["More for Sofa", "Move to Kitchen"])
    :remove_sofa => click_each(tab, ["More for Sofa", "Remove from the list"])
    :add_custom => add_custom(tab, "Kiln", "18", "200")
    :add_room => click_each(tab, ["Add a room", "Garage"])
    :rename_room => {
      tab.click("Edit room")
      tab.type("Name", "Den")
      tab.click("Save")
    }
    :remove_room => click_each(tab, ["Edit room", "Remove room"])
    :name_customer => tab.type("Customer", "Cy")
    :add_stairs => {
      tab.click("Stairs & route")
      tab.type("Old home flights", "2")
    }
    :pick_team => pick_team(tab, "large", 5)
    :set_rate(dollars) => set_hourly(tab, dollars)
  }
}

fn click_each(tab: BrowserTab, labels: [Str]) {
  for label in labels { tab.click(label) }
}

fn estimate(customer: Str, mover_hourly: Hourly) -> Job {
  var home = Job { ..Job(Rates { mover_hourly }), customer }
  home.rooms[0].add(:stock(:sofa))
  home
}

// Bob's estimate is open, and Ada's is filed. Their rooms and sofas have the same ids.
fn open_binder(bobs: Hourly, adas: Hourly, usual: Hourly) -> BrowserTab {
  tab = open_tab("/")
  both = Binder {
    open: estimate("Bob", bobs),
    filed: [estimate("Ada", adas)],
    rates: Rates { mover_hourly: usual },
  }

  tab.store(:unsent, "estimates", json.encode(both))
  tab
}

fn stored(tab: BrowserTab) -> Binder {
  text = tab.stored(:unsent, "estimates") else panic("something was saved")
  json.try_decode<Binder>(text) else panic("what was saved can be read")
}

test "Undo puts back all that a step changed, and Redo does it again" (
  step: Edit,
  own: Hourly,
  usual: Hourly,
) {
  set_time_limit(180s)
  tab = open_binder(own, usual, usual)
  before = stored(tab)
  make(tab, step)
  after = stored(tab)
  expect tab.is_disabled("Undo") == (after == before)
  if after == before { return }

  tab.click("Undo")
  expect stored(tab) == before and tab.is_disabled("Undo")
  tab.click("Redo")
  expect stored(tab) == after
}

// A tab hears of another's save only some time after it, and may act in between.
fn save_elsewhere(tab: BrowserTab, is_heard: Bool, make_change: fn(edit Binder)) {
  var newest = stored(tab)
  make_change(edit newest)
  tab.store(:unsent, "estimates", json.encode(newest), is_heard: is_heard)
}

test "a room isn't removed from an estimate that another tab has opened meanwhile" {
  (first, second) = (open_binder(55, 55, 55), open_tab("/"))
  first.click("Edit room")
  in_estimates(second, "Open Ada")
  if first.is_visible("Remove room") { first.click("Remove room") }
  expect stored(first).open == estimate("Ada", 55)
}

test "Undo doesn't replace an estimate that another tab has just opened" {
  tab = open_binder(55, 55, 55)
  tap(tab, ["Rug"])
  save_elsewhere(tab, false, it => it.reopen(estimate("Ada", 55)))
  tab.click("Undo")
  tab.click("Estimates")
  expect tab.texts(css(".list b")) == ["Ada", "Bob"]
}
