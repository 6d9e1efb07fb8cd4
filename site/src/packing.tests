// Who packs and when, as the mover and the customer see it.
import test_tabs { BrowserTab, css, open_tab }
import ./steps { choose_for_home, open_sample, tap, totals }

with test_tabs

fn price(tab: BrowserTab) -> Text { totals(tab)[5] }

test "at Breakables, only the dish and picture cartons are charged" {
  tab = open_sample()
  choose_for_home(tab, "Breakables")
  expect price(tab) == "$1,729 – $2,103"
  expect tab.texts(css(".work b"))[1] == "2 h"
  tab.click("Rooms")
  tab.click("Go to Bedroom")
  tap(tab, ["Picture or mirror"])
  expect totals(tab)[2] == "49" and price(tab) == "$1,754 – $2,132"
}

// What the page stored for the sample when packing was one switch.
const switched_off: Str = embed "golden/sample_with_switch_off.json"

fn open_stored(text: Str) -> BrowserTab {
  tab = open_tab("/")
  tab.store(:unsent, "estimates", text)
  tab.reload()
  tab
}

test "the sample that was saved with the switch opens as that was, at its old price" {
  (was_on, choice, dollars) =
    each((true, "everything", "$2,265 – $2,744"), (false, "nothing", "$1,574 – $1,910"))
  tab = open_stored(switched_off.replace(`"does_crew_pack":false`, "\"does_crew_pack\":{was_on}"))
  tab.click("Stairs & route")
  expect tab.value("The crew packs") == choice and price(tab) == dollars
}
