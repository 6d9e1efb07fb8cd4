// Planning with only the movers who are free, as the mover and the customer see it.
import test_tabs { BrowserTab, css, open_tab }
import ./steps {
  act_unheard, add_custom, has_packers, in_estimates, open_sample, open_stored, open_with,
  pick_team, price, quoted, set_free,
}

with test_tabs

fn free(tab: BrowserTab) -> Text {
  tab.click("Truck & crew")
  tab.texts(css(".free [aria-pressed=true]")).join(" and ")
}

// The rows that can't be picked, with all that they say.
fn refused(tab: BrowserTab, truck: Str) -> List<Text> {
  tab.texts(css(".truck-{truck} .crew:disabled > *"))
}

fn open_large_home() -> BrowserTab { open_with([(20, :sofa), (30, :dishes)]) }

test "a crew of more than are free keeps its row, with no hours or price" {
  tab = open_large_home()
  expect tab.texts(css(".free button")) == ["2", "3", "4", "5", "6"] and free(tab) == "6"
  expect refused(tab, "large").is_empty() and price(tab) == "$3,861 – $4,775"
  set_free(tab, 4)
  expect quoted(tab) == ["Large truck", "4 movers", "4¾ – 6½ h", "$3,861 – $4,775"]
  expect has_packers(tab, "4 packers for 7 – 9½ h.")
  expect refused(tab, each("large", "small"))
    == ["5 movers", "Not enough movers free", "6 movers", "Not enough movers free"]
}

test "each crew that's refused says why" {
  tab = open_with([(1, :sleeper_sofa)])
  set_free(tab, 5)
  expect refused(tab, "small")
    == ["2 movers", "Too few for the heaviest item", "6 movers", "Not enough movers free"]
}

test "three who are free pack over two days, and the quote doesn't say why" {
  tab = open_large_home()
  set_free(tab, 3)
  expect quoted(tab) == ["Large truck", "3 movers", "6 – 8¼ h", "$4,002 – $4,921"]
  expect has_packers(tab, "3 packers for 9 – 12¼ h, over 2 days.")
  expect tab.screen().contains("free")

  tab.click("Quote")
  expect tab.texts(css(".quote .range")) == ["$4,002 – $4,921"]
  expect tab.is_visible("3 packers") and tab.is_visible("Large truck, 1 trip, 3 movers")
  expect fee(tab) == "$300" and not tab.screen().lower_ascii().contains("free")
}

// The last price on the quote before its total.
fn fee(tab: BrowserTab) -> Text {
  tab.click("Quote")
  tab.texts(css(".charges td")).filter(cell => cell.starts_with("$")).reversed()[1]
}

test "if nothing fits in a day, the quickest crew that's free is recommended" {
  tab = open_large_home()
  tab.click("On moving day")
  expect quoted(tab) == ["Large truck", "6 movers", "8¾ – 11¾ h", "$4,274 – $5,347"]
  set_free(tab, 4)
  expect quoted(tab) == ["Large truck", "4 movers", "11¾ – 15¾ h", "$4,132 – $5,182"]
  expect tab.has_text(css(".crew[aria-pressed=true]"), "may take over a day")
}

test "fewer movers can call for the other truck, and Undo brings them back" {
  tab = open_with([(12, :sofa), (88, :books)])
  tab.click("On moving day")
  expect quoted(tab)[..2] == ["Small truck", "4 movers"] and price(tab) == "$1,969 – $2,398"
  set_free(tab, 3)
  expect quoted(tab) == ["Large truck", "3 movers", "7¼ – 9½ h", "$2,058 – $2,553"]
  tab.click("Undo")
  expect free(tab) == "6" and price(tab) == "$1,969 – $2,398"
}

test "two who are free pack for as many days as it takes" {
  (cupboards, packers, days_fee, dollars) = each(
    (16, "2 packers for 7 – 9¾ h.", "$150", "$1,610 – $1,942"),
    (17, "2 packers for 7½ – 10¼ h, over 2 days.", "$300", "$1,843 – $2,193"),
    (44, "2 packers for 19¾ – 26½ h, over 3 days.", "$450", "$4,301 – $5,213"),
  )
  tab = open_with([(cupboards, :dishes)])
  tab.click("Beforehand")
  set_free(tab, 2)
  expect has_packers(tab, packers) and price(tab) == dollars and fee(tab) == days_fee
}

test "a pick of too many isn't used, and holds again once enough are free" {
  tab = open_sample()
  pick_team(tab, "large", 6)
  expect price(tab) == "$2,423 – $2,950"
  set_free(tab, 5)
  expect quoted(tab) == ["Small truck", "4 movers", "7½ – 9½ h", "$2,265 – $2,744"]
  expect tab.texts(css(".pick span")) == [
    "Your pick of the large truck with 6 movers isn't used until enough are free, "
      + "so the quote uses the recommended plan.",
  ]

  set_free(tab, 6)
  expect price(tab) == "$2,423 – $2,950"
  expect tab.is_visible("The quote uses your pick: Large truck, 1 trip, 6 movers.")
}

test "a pick whose truck is too small isn't said to be waiting for movers" {
  tab = open_with([(1, :sofa)])
  pick_team(tab, "small", 6)
  set_free(tab, 5)
  tab.click("Rooms")
  add_custom(tab, "Canoe", "700", "90")
  tab.click("Truck & crew")
  expect tab.has_text(css(".pick"), "can't do this move any more")
}

test "if too few are free to lift the piano there's no quote, and the choice stays in reach" {
  tab = open_sample()
  set_free(tab, 3)
  for step in ["Quote", "Truck & crew"] {
    tab.click(step)
    expect tab.texts(css(".no-quote h2")) == ["Not enough movers free"]
    expect tab.has_text(
      css(".no-quote"),
      "Upright piano (500 lb) needs at least 4 movers, and only 3 are free.",
    )
  }

  expect price(tab) == "No quote" and free(tab) == "3"
  set_free(tab, 4)
  expect price(tab) == "$2,265 – $2,744"
}

test "what six couldn't lift still needs riggers, however few are free" {
  tab = open_with([])
  set_free(tab, 2)
  expect tab.is_visible("Nothing to move yet")
  tab.click("Rooms")
  add_custom(tab, "Lathe", "40", "1200")
  expect free(tab) == "2" and tab.is_visible("This needs riggers")
}

test "the number of movers free belongs to its estimate, and outlasts a reload" {
  tab = open_large_home()
  set_free(tab, 3)
  tab.reload()
  expect free(tab) == "3" and price(tab) == "$4,002 – $4,921"
  in_estimates(tab, each("New estimate", "Sample home"))
  expect free(tab) == "6"
  in_estimates(tab, "Open Unnamed customer")
  expect free(tab) == "3" and price(tab) == "$4,002 – $4,921"
}

test "another tab follows the number of movers free" {
  (tab, other) = (open_large_home(), open_tab("/"))
  set_free(tab, 3)
  expect free(other) == "3" and price(other) == "$4,002 – $4,921"
}

test "a tab that hasn't heard that fewer are free can't get six movers quoted" {
  tab = open_large_home()
  act_unheard(tab, other => set_free(other, 3))
  pick_team(tab, "large", 6)
  expect free(tab) == "3" and quoted(tab)[1] == "3 movers"
  expect tab.has_text(css(".pick"), "isn't used until enough are free")
}

// What the page stored before this choice, for the sample with six movers picked and a packing day.
const saved_earlier: Str = embed "golden/sample_before_movers_free.json"

test "an estimate that was saved before Movers free opens with six free, at its old price" {
  tab = open_stored(saved_earlier)
  expect free(tab) == "6"
  expect quoted(tab) == ["Large truck", "6 movers", "3¾ – 5 h", "$2,465 – $2,958"]
}
