// What a mover can do in a generated session, and the estimates that such a session starts from.
// Its tests compare all that's saved, and not only what a step was meant to change.
import test_tabs { BrowserTab, css, open_tab, role }
import ./binder { Binder }
import ./job { Job }
import ./rates { Rates }
import ./steps { set_rate, store_binder, tap }

// There are few rates, so that the one that's typed is often one that's there already.
pub type Hourly = Int where 55 <= it <= 57

// A mover's hourly rate in Bob's estimate, in Ada's, and for new ones.
pub data HourlyRates { bobs: Hourly, adas: Hourly, usual: Hourly }

pub const same_rates = HourlyRates { bobs: 55, adas: 55, usual: 55 }
pub const different_rates = HourlyRates { bobs: 55, adas: 56, usual: 57 }

pub fn sofa_estimate(customer: Str, mover_hourly: Hourly) -> Job {
  var home = Job { ..Job(Rates { mover_hourly }), customer }
  home.rooms[0].add(:stock(:sofa))
  home
}

// Bob's estimate is open, and Ada's is filed. Their rooms and sofas have the same ids.
pub fn open_bob_with_ada_filed(hourly: HourlyRates) -> BrowserTab {
  tab = open_tab("/")
  store_binder(tab, Binder {
    open: sofa_estimate("Bob", hourly.bobs),
    filed: [sofa_estimate("Ada", hourly.adas)],
    rates: Rates { mover_hourly: hourly.usual },
  })

  tab
}

// Each starts from Rooms. One that's about a line takes the room's latest. A test draws from a list
// of those that it wants, since a type that's narrowed by `where` gives far fewer sessions.
pub type Action =
  | add_line
  | remove_one
  | leave_line
  | move_line
  | remove_line
  | add_custom
  | add_room
  | rename_room
  | remove_room
  | name_customer
  | add_stairs
  | pick_team
  | choose_for_home
  | choose_for_room
  | choose_when
  | choose_free
  | set_rate(Hourly)
  | change_nothing
  | undo
  | redo
  | reload
  | start_estimate
  | reopen_ada
  | delete_ada

// The actions that change the open estimate, as a step for Undo.
pub const edits: List<Action> = [
  :add_line, :remove_one, :leave_line, :move_line, :remove_line, :add_custom, :add_room,
  :rename_room, :remove_room, :name_customer, :add_stairs, :pick_team, :choose_for_home,
  :choose_for_room, :choose_when, :choose_free, :set_rate(55), :set_rate(56), :set_rate(57),
]

fn in_latest_line(selector: Str) -> Text { css(".found-here li:first-child {selector}") }

fn untapped_tiles(tab: BrowserTab) -> List<Text> { tab.texts(css(".tile:not(.found) > span")) }

// Opens the action's form, menu or screen, and does all but the last press.
pub fn begin(tab: BrowserTab, step: Action) {
  match step {
    :add_line | :remove_one | :leave_line | :name_customer | :choose_for_room => return
    :undo | :redo | :reload => return
    :move_line | :remove_line => tab.click(in_latest_line("button.more"))
    :add_custom => {
      tab.click("Something else")
      tab.type("Name", "Kiln")
      tab.type("Cubic feet", "18")
      tab.type("Pounds", "200")
    }
    :add_room => tab.click("Add a room")
    :rename_room | :remove_room => {
      tab.click("Edit room")
      tab.type("Name", "Den")
    }
    :add_stairs | :choose_for_home => tab.click("Stairs & route")
    :pick_team | :choose_when | :choose_free | :change_nothing => tab.click("Truck & crew")
    :set_rate(dollars) => {
      tab.click("Rates")
      tab.type("Each mover, $ an hour", "{dollars}")
    }
    :start_estimate | :reopen_ada | :delete_ada => tab.click("Estimates")
  }
}

pub fn finish(tab: BrowserTab, step: Action) {
  match step {
    :add_line => tap(tab, [untapped_tiles(tab)[0]])
    :remove_one => tab.click(in_latest_line(".stepper > :first-child"))
    :leave_line => tab.click(in_latest_line("[aria-label$='stays behind']"))
    :move_line => tab.click(tab.texts(role(:menuitem))[0])
    :remove_line => tab.click("Remove from the list")
    :add_custom => tab.click("Add it")
    :add_room => tab.click(css("dialog button", text: "Garage"))
    :rename_room | :set_rate(_) => tab.click("Save")
    :remove_room => tab.click("Remove room")
    :name_customer => tab.type("Customer", "Cy")
    :add_stairs => tab.type("Old home flights", "2")
    :pick_team => tab.click(css(".truck-large .crew:last-child"))
    :choose_for_home => tab.type("The crew packs", "Breakables")
    :choose_for_room => tab.type("In this room the crew packs", "Nothing")
    :choose_when => tab.click("Beforehand")
    :choose_free => tab.click(css(".free button", text: "3"))
    :change_nothing => tab.click(css(".free [aria-pressed=true]"))
    :undo => tab.click("Undo")
    :redo => tab.click("Redo")
    :reload => tab.reload()
    :start_estimate => tab.click("New estimate")
    :reopen_ada => tab.click(if tab.is_visible("Open Ada") { "Open Ada" } else { "Close" })
    :delete_ada => {
      if tab.is_visible("Delete Ada") {
        tab.click("Delete Ada")
        tab.click("Delete")
      }

      tab.click("Close")
    }
  }
}

pub fn perform(tab: BrowserTab, step: Action) {
  begin(tab, step)
  finish(tab, step)
}

// For a session whose earlier steps may have left this one with nothing to act on.
pub fn perform_if_offered(tab: BrowserTab, step: Action) {
  (rooms, lines) = (tab.count(css(".sign")), tab.count(css(".about")))
  is_offered = match step {
    :add_line => not untapped_tiles(tab).is_empty()
    :remove_one => lines > 0
    :move_line => lines > 0 and rooms > 1
    :remove_room => rooms > 0
    :undo => tab.is_enabled("Undo")
    :redo => tab.is_enabled("Redo")
    else => true
  }

  if is_offered { perform(tab, step) }
}
