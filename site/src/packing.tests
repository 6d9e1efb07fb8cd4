// Who packs and when, as the mover and the customer see it.
import test_tabs { BrowserTab, css, open_tab }
import ./steps {
  choose_for_home, choose_for_room, choose_when, download_inventory, has_packers, in_estimates,
  open_sample, open_stored, open_with, pick_team, price, quoted, set_rate, tap, totals,
}

with test_tabs

test "at Breakables, only the dish and picture cartons are charged" {
  tab = open_sample()
  choose_for_home(tab, "Breakables")
  expect price(tab) == "$1,729 – $2,103"
  expect tab.texts(css(".work b"))[1] == "2 h" and cartons(tab)[0] == ["4 dish"]
  tab.click("Rooms")
  tab.click("Go to Bedroom")
  tap(tab, ["Picture or mirror"])
  expect totals(tab)[2] == "49" and price(tab) == "$1,754 – $2,132"
  expect cartons(tab)[0] == ["4 dish", "1 picture"]
}

fn open_with_just_the_kitchen() -> BrowserTab {
  tab = open_sample()
  choose_for_room(tab, "Kitchen", "Everything")
  choose_for_home(tab, "Nothing")
  tab
}

test "a room keeps its own choice when the home's changes, until that's taken back" {
  tab = open_with_just_the_kitchen()
  expect price(tab) == "$1,768 – $2,155"
  tab.click("Truck & crew")
  expect tab.texts(css(".truck-small figcaption span:nth-child(2)"))
    == ["599 cu ft (100%)", "172 cu ft (29%)"]
  choose_for_room(tab, "Kitchen", "Same as the home (Nothing)")
  expect price(tab) == "$1,574 – $1,910"
  choose_when(tab, "Beforehand")
  expect price(tab) == "$1,574 – $1,910" and tab.count(css(".packing-day")) == 0
  choose_when(tab, "On moving day")
  choose_for_home(tab, "Everything")
  expect price(tab) == "$2,265 – $2,744"
}

test "a line that's moved follows its new room's choice of who packs" {
  tab = open_with_just_the_kitchen()
  tab.click("Rooms")
  tab.click("More for Pots and pans")
  tab.click("Move to Living room")
  expect price(tab) == "$1,729 – $2,099" and cartons(tab)[0] == ["4 dish"]
  tab.click("Undo")
  expect price(tab) == "$1,768 – $2,155"
}

test "a room can be left to the customer, which another tab sees and a reload keeps" {
  (tab, other) = (open_sample(), open_tab("/"))
  choose_for_room(tab, "Kitchen", "Nothing")
  expect price(tab) == "$2,071 – $2,499" and price(other) == "$2,071 – $2,499"
  tab.reload()
  expect tab.value("In this room the crew packs") == ""
  tab.click("Go to Kitchen")
  expect tab.value("In this room the crew packs") == "nothing"
}

// The cartons that we pack, and those that you pack.
fn cartons(tab: BrowserTab) -> List<List<Text>> {
  tab.click("Quote")
  ["crew", "customer"].map(party => tab.texts(css(".cartons.by-{party} li")))
}

fn headings(tab: BrowserTab) -> List<Text> { tab.texts(css(".quote h3")) }

test "the quote counts each side's cartons, and marks the lines that the customer packs" {
  tab = open_with_just_the_kitchen()
  expect cartons(tab)[0] == ["3 medium", "4 dish"]
  expect cartons(tab)[1] == ["17 book", "8 medium", "8 large", "8 wardrobe"]
  expect headings(tab) == ["We pack", "You pack", "Inventory"]
  expect tab.texts(css(".inventory li small")).filter(remark => not remark.is_empty())[..5] == [
    "1 medium carton, you pack",
    "12 book cartons, you pack",
    "taken apart",
    "4 dish cartons",
    "3 medium cartons",
  ]
}

test "the quote leaves out \"We pack\" or \"You pack\" if it has no cartons" {
  tab = open_sample()
  expect cartons(tab)[1].is_empty() and headings(tab) == ["We pack", "Inventory"]
  choose_for_home(tab, "Nothing")
  expect cartons(tab)[0].is_empty() and headings(tab) == ["You pack", "Inventory"]
}

test "the spreadsheet says who packs each line that has cartons" {
  tab = open_with_just_the_kitchen()
  tab.click("Quote")
  rows = download_inventory(tab)
  expect rows[0].ends_with(",Pounds,Packed by")
  expect rows.has("Kitchen,Pots and pans,1,0,3,9,90,Crew")
  expect rows.has("Kids' room,Toys,1,0,3,15,75,Customer")
  expect rows.has("Living room,Sofa,1,0,0,50,180,")
}

fn timing(tab: BrowserTab) -> List<Text> {
  tab.click("Truck & crew")
  tab.texts(css(".when [aria-pressed=true]"))
}

fn has_packing_day(tab: BrowserTab) -> Bool {
  tab.is_visible(css(".crew[aria-pressed=true] .packing-day"))
}

test "the sample has a packing day only if it's asked for, or cheap enough" {
  tab = open_sample()
  expect timing(tab) == ["Whichever is better"] and not has_packing_day(tab)
  expect quoted(tab) == ["Small truck", "4 movers", "7½ – 9½ h", "$2,265 – $2,744"]

  tab.click("Beforehand")
  expect quoted(tab) == ["Small truck", "4 movers", "6 – 7½ h", "$2,356 – $2,814"]
  expect has_packing_day(tab) and has_packers(tab, "2 packers for 3 – 4 h.")

  tab.click("Whichever is better")
  set_rate(tab, "Packing day, $ a day", "50")
  expect quoted(tab) == ["Small truck", "4 movers", "6 – 7½ h", "$2,256 – $2,714"]
}

test "where the time goes counts the packing, whichever day it's on" {
  // That's 17 × 6, 11 × 10, 8 × 8, 4 × 30 and 8 × 6 minutes.
  tab = open_sample()
  choose_when(tab, each("On moving day", "Beforehand"))
  tab.click("Stairs & route")
  expect tab.texts(css(".work b"))[1] == "7 h 24 min"
}

test "a large home gets a packing day, with the mover's pick too" {
  tab = open_with([(20, :sofa), (30, :dishes)])
  expect quoted(tab) == ["Large truck", "4 movers", "4¾ – 6½ h", "$3,861 – $4,775"]
  expect has_packers(tab, "4 packers for 7 – 9½ h.")
  expect tab.is_visible("Recommended, with packing beforehand")

  pick_team(tab, "small", 3)
  expect price(tab) == "$3,958 – $4,845" and has_packing_day(tab)
  expect tab.has_text(css(".crew[aria-pressed=true]"), "may take over a day")

  tab.click("Drop my pick")
  tab.click("On moving day")
  expect quoted(tab) == ["Large truck", "6 movers", "8¾ – 11¾ h", "$4,274 – $5,347"]
  expect tab.texts(css(".when .muted")) == ["No plan has a packing day."]
}

test "more dishes take more packers, and then a second day" {
  (cupboards, packers, mark, dollars) = each(
    (16, "2 packers for 7 – 9¾ h.", "Packing day", "$1,610 – $1,942"),
    (17, "3 packers for 5 – 7 h.", "Packing day", "$1,709 – $2,063"),
    (43, "6 packers for 7¼ – 10 h.", "Packing day", "$4,230 – $5,219"),
    (44, "6 packers for 7½ – 10¼ h, over 2 days.", "2 packing days", "$4,465 – $5,481"),
  )
  tab = open_with([(cupboards, :dishes)])
  tab.click("Beforehand")
  expect has_packers(tab, packers) and price(tab) == dollars
  expect tab.texts(css(".crew[aria-pressed=true] .packing-day")) == [mark]
}

test "wardrobe cartons alone don't get a packing day" {
  tab = open_with([(2, :closet), (1, :dishes)])
  tab.click("Beforehand")
  expect has_packers(tab, "2 packers for ¼ – ¾ h.") and price(tab) == "$657 – $722"
  tab.click("Rooms")
  tab.click("Cupboard of dishes stays behind")
  expect timing(tab) == ["Beforehand"] and price(tab) == "$425 – $471"
  expect tab.texts(css(".when .muted"))
    == ["The crew has nothing to pack beforehand, so there's no packing day."]
}

// What the page stored for the sample when packing was one switch.
const switched_off: Str = embed "golden/sample_with_switch_off.json"

test "the sample that was saved with the switch for packing opens as that was, at its old price" {
  (was_on, choice, dollars) =
    each((true, "everything", "$2,265 – $2,744"), (false, "nothing", "$1,574 – $1,910"))
  tab = open_stored(switched_off.replace(`"does_crew_pack":false`, "\"does_crew_pack\":{was_on}"))
  tab.click("Stairs & route")
  expect tab.value("The crew packs") == choice and price(tab) == dollars
  expect timing(tab) == ["On moving day"]
}

test "a saved estimate keeps its price until the mover chooses, and a new one isn't held to that" {
  tab = open_stored(
    `{"open":{"does_crew_pack":true,"rooms":[{"id":1,"name":"Den","kind":"living","floor":"ground",`
      + `"items":[{"id":1,"article":{"stock":"sofa"},"count":12},`
      + `{"id":2,"article":{"stock":"books"},"count":88}]}]}}`
  )
  expect timing(tab) == ["On moving day"] and price(tab) == "$1,969 – $2,398"
  tab.click("Whichever is better")
  tab.reload()
  expect timing(tab) == ["Whichever is better"] and has_packers(tab, "2 packers")
  expect quoted(tab)[..2] == ["Small truck", "2 movers"] and price(tab) == "$1,919 – $2,342"

  tab.click("On moving day")
  choose_for_home(tab, "Nothing")
  in_estimates(tab, "New estimate")
  tap(tab, ["Bookcase"])
  expect timing(tab) == ["Whichever is better"] and cartons(tab)[0] == ["6 book"]
}
