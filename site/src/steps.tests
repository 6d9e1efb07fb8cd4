// Steps and questions that the page tests share.
import json
import test_tabs { BrowserTab, css, open_blank_tab, open_tab, role }
import ./binder { Binder }
import ./catalog { Kind }
import ./fixtures { job_with }
import ./job { Job }

pub fn tap(tab: BrowserTab, labels: [Str]) {
  for label in labels { tab.click("Add {label}") }
}

// All the running totals: the volume, weight and cartons, the trips and hours, and the price. A
// phone leaves out the trips and hours, and so does a job with no quote, so only the first three
// have fixed places. The helpers below find the others by name.
pub fn totals(tab: BrowserTab) -> List<Text> { tab.texts(css(".totals dd")) }

pub fn price(tab: BrowserTab) -> Text { tab.texts(css(".totals .price dd"))[0] }

pub fn trips(tab: BrowserTab) -> Text { tab.texts(css(".totals .team dd"))[0] }

// The truck, the movers, moving day's hours and the whole price, as the running totals give them.
pub fn quoted(tab: BrowserTab) -> List<Text> {
  hours = tab.texts(css(".totals .team dd"))[1]
  tab.texts(css(".totals .team dt")) + [hours, price(tab)]
}

pub fn add_custom(tab: BrowserTab, name: Str, cubic_feet: Str, pounds: Str) {
  tab.click("Something else")
  tab.type("Name", name)
  tab.type("Cubic feet", cubic_feet)
  tab.type("Pounds", pounds)
  tab.click("Add it")
}

pub fn pick_team(tab: BrowserTab, truck: Str, movers: Int) {
  tab.click("Truck & crew")
  tab.click(css(".truck-{truck} .crew:nth-child({movers - 1})"))
}

pub fn bar_width(tab: BrowserTab, selector: Str) -> Text {
  style = tab.attribute(css(selector), "style") else panic("a bar has a width")
  style.replace("width:", "").replace(";", "").trim()
}

// Changes one field of Rates, and saves the form.
pub fn set_rate(tab: BrowserTab, field: Str, typed: Str) {
  tab.click("Rates")
  tab.type(field, typed)
  tab.click("Save")
}

// Presses one of the buttons in the list of estimates.
pub fn in_estimates(tab: BrowserTab, button: Str) {
  tab.click("Estimates")
  tab.click(button)
}

pub fn add_shelves(tab: BrowserTab, count: Size, fullness: Str) {
  for _ in 0..count { tap(tab, ["Shelf of books"]) }
  tab.type("How full is Shelf of books", fullness)
}

pub fn open_sample() -> BrowserTab {
  tab = open_tab("/")
  tab.click("See a sample home")
  tab
}

pub fn open_phone(width: Int, height: Int) -> BrowserTab {
  tab = open_blank_tab()
  tab.add_touch_screen()
  tab.resize(width, height)
  tab.visit("/")
  tab
}

pub fn choose_for_home(tab: BrowserTab, crew_packs: Str) {
  tab.click("Stairs & route")
  tab.type("The crew packs", crew_packs)
}

pub fn choose_for_room(tab: BrowserTab, room: Str, crew_packs: Str) {
  tab.click("Rooms")
  tab.click("Go to {room}")
  tab.type("In this room the crew packs", crew_packs)
}

pub fn choose_when(tab: BrowserTab, timing: Str) {
  tab.click("Truck & crew")
  tab.click(timing)
}

pub fn set_free(tab: BrowserTab, movers: Int) {
  tab.click("Truck & crew")
  tab.click(css(".free button", text: "{movers}"))
}

pub fn has_packers(tab: BrowserTab, words: Str) -> Bool {
  tab.has_text(css(".when"), "takes {words}")
}

pub fn open_with(things: [(Size, Kind)]) -> BrowserTab {
  tab = open_tab("/")
  store_job(tab, job_with(things.flat_map(((count, kind)) => List.filled(count, kind))))
  tab.click("Truck & crew")
  tab
}

// The rows of the quote's spreadsheet, without their quotation marks. The first has the headings.
pub fn download_inventory(tab: BrowserTab) -> List<Text> {
  tab.click("Download inventory")
  tab.downloads()[0].text().replace("\"", "").lines().map(row => Text(row))
}

pub fn is_warned(tab: BrowserTab) -> Bool {
  tab.count(role(:alert), showing: "couldn't be saved") == 1
}

// The page's own key is written out again here, so that changing it there fails the tests.
const storage_key = "estimates"

pub fn stored_text(tab: BrowserTab) -> Text? { tab.stored(:unsent, storage_key) }

pub fn stored(tab: BrowserTab) -> Binder {
  text = stored_text(tab) else panic("something was saved")
  json.try_decode<Binder>(text) else panic("what was saved can be read")
}

// The page takes this for a save in another tab. It hears of one only some time after it's made,
// and may act in between, which is what `is_heard: false` stands for.
pub fn store_text(tab: BrowserTab, text: Str?, is_heard: Bool = true) {
  tab.store(:unsent, storage_key, text, is_heard: is_heard)
}

pub fn store_binder(tab: BrowserTab, binder: Binder, is_heard: Bool = true) {
  store_text(tab, json.encode(binder), is_heard: is_heard)
}

pub fn store_job(tab: BrowserTab, job: Job) { store_binder(tab, Binder { open: job }) }

pub fn open_stored(text: Str) -> BrowserTab {
  tab = open_tab("/")
  store_text(tab, text)
  tab.reload()
  tab
}

// A tab with the same estimates in another browser, so that neither hears of the other's saves.
pub fn open_copy(tab: BrowserTab) -> BrowserTab {
  other = open_tab("/", browser: "other")
  store_text(other, stored_text(tab))
  other
}

// Saves the steps that are taken in a copy of this tab, which doesn't hear of them.
pub fn act_unheard(tab: BrowserTab, take_steps: fn(BrowserTab)) {
  other = open_copy(tab)
  take_steps(other)
  store_text(tab, stored_text(other), is_heard: false)
}
