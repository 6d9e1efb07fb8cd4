// The page says so while a change isn't saved, and when what was saved can't be read.
import sim
import test_tabs { BrowserTab, css, open_tab, wait }
import ./actions {
  Action, different_rates, edits, open_bob_with_ada_filed, perform, perform_if_offered,
}
import ./steps {
  in_estimates, is_warned, open_copy, open_phone, price, store_text, stored, stored_text, tap,
  totals,
}

with test_tabs

fn is_warning_in_sight(tab: BrowserTab, height: Int) -> Bool {
  box = tab.bounding_box(css(".unsaved"))

  // This fails if anything covers it.
  for x in [4.0, box.width - 4.0] { tab.point_at(css(".unsaved"), x, box.height / 2.0) }
  box.y >= 0.0 and box.y + box.height <= F64(height)
}

test "with storage full, a warning stays in sight until a save succeeds, and isn't printed" {
  set_time_limit(120s)
  (width, height) = each((320, 568), (844, 390), (1280, 800))
  tab = open_phone(width, height)
  tab.click("See a sample home")
  expect not is_warned(tab)
  tab.set_storage_full(true)
  in_estimates(tab, "New estimate")
  expect is_warned(tab)
  tap(tab, ["Sofa", "Sofa"])
  wait(1m)
  expect is_warned(tab) and price(tab) == "$260 – $286" and not tab.is_visible("Dismiss")
  for shown in ["Rooms", "Stairs & route", "Truck & crew", "Quote"] {
    tab.click(shown)
    for distance in [0.0, 300.0, 9000.0] {
      tab.scroll_by(css(".totals"), 0.0, distance)
      expect is_warning_in_sight(tab, height)
    }
  }

  tab.click("Rates")
  expect not tab.bounding_box(css("dialog[open]")).overlaps(tab.bounding_box(css(".unsaved")))
  tab.press("escape")

  tab.set_printing(true)
  expect not is_warned(tab)
  tab.set_printing(false)

  tab.set_storage_full(false)
  tab.click("Rooms")
  expect is_warned(tab)
  tab.type("Customer", "Ada")
  expect not is_warned(tab)
  tab.reload()
  expect tab.value("Customer") == "Ada" and tab.texts(css(".stepper b")) == ["2"]
}

fn is_above_warning(tab: BrowserTab, target: Str) -> Bool {
  box = tab.bounding_box(target)
  box.y >= 0.0 and box.y + box.height <= tab.bounding_box(css(".unsaved")).y
}

test "on a phone, the button to the room's list, a form and a toast are all above the warning" {
  set_time_limit(120s)
  tab = open_phone(390, 844)
  tab.set_storage_full(true)
  tap(tab, ["Sofa"])
  expect is_above_warning(tab, "Room's list")
  tab.click("Edit room")
  wait(1s)
  expect is_above_warning(tab, css("dialog[open]"))
  tab.click("Remove room")
  wait(1s)
  expect tab.has_text(css(".toasts"), "was removed") and is_above_warning(tab, css(".toasts"))
}

test "another tab's save doesn't take away the warning, or the changes that it's about" {
  (first, second) = (open_tab("/"), open_tab("/"))
  first.set_storage_full(true)
  tap(first, ["Sofa"])
  first.set_storage_full(false)
  tap(second, ["Rug"])
  tap(first, ["Sofa"])
  expect is_warned(first) and totals(first)[0] == "100 cu ft"
  expect not is_warned(second) and totals(second)[0] == "8 cu ft"
}

// Takes the steps in a tab whose storage may be full, and in a twin whose storage never is.
fn act_with_twin(tab: BrowserTab, twin: BrowserTab, is_full: Bool, take_steps: fn(BrowserTab)) {
  before = stored(twin)
  tab.set_storage_full(is_full)
  take_steps(tab)
  take_steps(twin)
  if tab.is_visible("Dismiss") { tab.click("Dismiss") }
  if stored(tab) != stored(twin) { expect is_warned(tab) }
  if not is_full and stored(twin) != before {
    expect stored(tab) == stored(twin) and not is_warned(tab)
  }
}

// One action for each way that the page saves, and one that leaves it nothing to save.
const ways_to_save: List<Action> = [
  :add_line, :undo, :redo, :start_estimate, :reopen_ada, :delete_ada, :change_nothing,
]

// Whether storage is full at each step after the first.
type FullOrNot = List<Bool> where it.size <= 4

test "the page warns whenever a reload would lose a change, and not once it's saved" (
  later: FullOrNot,
) {
  set_time_limit(180s)
  tab = open_bob_with_ada_filed(different_rates)
  twin = open_copy(tab)
  first = sim.one_of(edits)
  act_with_twin(tab, twin, true, it => perform(it, first))
  for is_full in later {
    step = sim.one_of(ways_to_save)
    act_with_twin(tab, twin, is_full, it => {
      it.click("Rooms")
      perform_if_offered(it, step)
    })
  }
}

test "saved text in which more stay than there are is refused, and the mover is told" {
  tab = open_tab("/")
  tap(tab, ["Sofa"])
  saved = stored_text(tab) else panic("the tap was saved")
  store_text(tab, saved.replace(`"staying":0`, `"staying":2`))
  tab.reload()
  expect tab.is_visible("Your saved estimates couldn't be read.")
  expect totals(tab)[0] == "0 cu ft"
}
