// Who packs and when, as the mover and the customer see it.
import test_tabs { BrowserTab, css, open_tab }
import ./steps { choose_for_home, choose_for_room, open_sample, tap, totals }

with test_tabs

fn price(tab: BrowserTab) -> Text { totals(tab)[5] }

test "at Breakables, only the dish and picture cartons are charged" {
  tab = open_sample()
  choose_for_home(tab, "Breakables")
  expect price(tab) == "$1,729 – $2,103"
  expect tab.texts(css(".work b"))[1] == "2 h" and cartons(tab)[0] == ["4 dish"]
  tab.click("Rooms")
  tab.click("Go to Bedroom")
  tap(tab, ["Picture or mirror"])
  expect totals(tab)[2] == "49" and price(tab) == "$1,754 – $2,132"
  expect cartons(tab)[0] == ["4 dish", "1 picture"]
}

fn open_with_just_the_kitchen() -> BrowserTab {
  tab = open_sample()
  choose_for_room(tab, "Kitchen", "Everything")
  choose_for_home(tab, "Nothing")
  tab
}

test "a room keeps its own choice when the home's changes, until that's taken back" {
  tab = open_with_just_the_kitchen()
  expect price(tab) == "$1,768 – $2,155"
  tab.click("Truck & crew")
  expect tab.texts(css(".truck-small figcaption span:nth-child(2)"))
    == ["599 cu ft (100%)", "172 cu ft (29%)"]
  choose_for_room(tab, "Kitchen", "Same as the home (Nothing)")
  expect price(tab) == "$1,574 – $1,910"
  choose_for_home(tab, "Everything")
  expect price(tab) == "$2,265 – $2,744"
}

test "a line that's moved follows its new room" {
  tab = open_with_just_the_kitchen()
  tab.click("Rooms")
  tab.click("More for Pots and pans")
  tab.click("Move to Living room")
  expect price(tab) == "$1,729 – $2,099" and cartons(tab)[0] == ["4 dish"]
  tab.click("Undo")
  expect price(tab) == "$1,768 – $2,155"
}

test "a room can be left to the customer, which another tab sees and a reload keeps" {
  (tab, other) = (open_sample(), open_tab("/"))
  choose_for_room(tab, "Kitchen", "Nothing")
  expect price(tab) == "$2,071 – $2,499" and price(other) == "$2,071 – $2,499"
  tab.reload()
  expect tab.value("In this room the crew packs") == ""
  tab.click("Go to Kitchen")
  expect tab.value("In this room the crew packs") == "nothing"
}

// The cartons that we pack, and those that you pack.
fn cartons(tab: BrowserTab) -> List<List<Text>> {
  tab.click("Quote")
  ["crew", "customer"].map(party => tab.texts(css(".cartons.by-{party} li")))
}

fn headings(tab: BrowserTab) -> List<Text> { tab.texts(css(".quote h3")) }

test "the quote counts each side's cartons, and marks the lines that the customer packs" {
  tab = open_with_just_the_kitchen()
  expect cartons(tab)[0] == ["3 medium", "4 dish"]
  expect cartons(tab)[1] == ["17 book", "8 medium", "8 large", "8 wardrobe"]
  expect headings(tab) == ["We pack", "You pack", "Inventory"]
  expect tab.texts(css(".inventory li small")).filter(remark => not remark.is_empty())[..5] == [
    "1 medium carton, you pack",
    "12 book cartons, you pack",
    "taken apart",
    "4 dish cartons",
    "3 medium cartons",
  ]
}

test "a heading with no cartons is left out" {
  tab = open_sample()
  expect cartons(tab)[1].is_empty() and headings(tab) == ["We pack", "Inventory"]
  choose_for_home(tab, "Nothing")
  expect cartons(tab)[0].is_empty() and headings(tab) == ["You pack", "Inventory"]
}

test "the spreadsheet says who packs each line that has cartons" {
  tab = open_with_just_the_kitchen()
  tab.click("Quote")
  tab.click("Download inventory")
  rows = tab.downloads()[0].text().replace("\"", "").lines().map(row => Text(row))
  expect rows[0].ends_with(",Pounds,Packed by")
  expect rows.has("Kitchen,Pots and pans,1,0,3,9,90,Crew")
  expect rows.has("Kids' room,Toys,1,0,3,15,75,Customer")
  expect rows.has("Living room,Sofa,1,0,0,50,180,")
}

// What the page stored for the sample when packing was one switch.
const switched_off: Str = embed "golden/sample_with_switch_off.json"

fn open_stored(text: Str) -> BrowserTab {
  tab = open_tab("/")
  tab.store(:unsent, "estimates", text)
  tab.reload()
  tab
}

test "the sample that was saved with the switch opens as that was, at its old price" {
  (was_on, choice, dollars) =
    each((true, "everything", "$2,265 – $2,744"), (false, "nothing", "$1,574 – $1,910"))
  tab = open_stored(switched_off.replace(`"does_crew_pack":false`, "\"does_crew_pack\":{was_on}"))
  tab.click("Stairs & route")
  expect tab.value("The crew packs") == choice and price(tab) == dollars
}
