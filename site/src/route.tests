import test_tabs { BrowserTab, css, open_tab }
import ./job { Job }
import ./steps { bar_width, price, store_job, tap, totals }

with test_tabs

// With its two cartons, an armoire is 71 cubic feet and 310 pounds.
fn open_with_armoire() -> BrowserTab {
  tab = open_tab("/")
  tab.click("Go to Bedroom")
  tap(tab, ["Armoire"])
  tab.click("Stairs & route")
  tab
}

fn work(tab: BrowserTab) -> List<Text> { tab.texts(css(".work b")) }

test "stairs and long carries add time, and are drawn" {
  tab = open_with_armoire()
  expect work(tab) == ["57 min", "12 min", "1 h", "0 min", "0 min"]
  tab.type("Old home flights", "2")
  tab.type("New home flights", "4")
  tab.type("New home carry in feet", "250")
  expect work(tab) == ["57 min", "12 min", "1 h", "31 min", "19 min"]
  expect tab.count(css(".flight")) == 6 and tab.texts(css(".carry text")) == ["25 ft", "250 ft"]
  expect tab.count(css(".badge", text: "Long carry")) == 1

  tab.click("New home has an elevator")
  expect work(tab)[3] == "16 min" and tab.count(css(".elevator")) == 1
}

test "a customer who packs saves the packing time, but the cartons still go" {
  tab = open_with_armoire()
  tab.type("The crew packs", "Nothing")
  expect work(tab)[..2] == ["57 min", "0 min"]
  expect totals(tab)[..3] == ["71 cu ft", "310 lb", "2"]
}

test "a new home on one level halves the stairs indoors" {
  tab = open_with_armoire()
  tab.click("Rooms")
  tab.click("Edit room")
  tab.type("Floor", "Third floor")
  tab.click("Save")
  tab.click("Stairs & route")
  expect work(tab)[3] == "21 min"
  tab.click("The new home is all on one level")
  expect work(tab)[3] == "11 min"
}

test "an hour more on the road costs an hour of the team" {
  tab = open_with_armoire()
  expect price(tab) == "$346 – $392"
  tab.type("Drive in minutes", "80")
  expect price(tab) == "$491 – $537"
}

test "a bar's length is its share of the work" {
  // Carrying is 3,370 of the armoire's 7,690 seconds.
  expect bar_width(open_with_armoire(), ".work li:first-child .track > span") == "43%"
}

test "the stairs, a carry and the drive each step through all their values, and no further" {
  (name, step, most, words) = each(
    ("Old home flights", 1, 20, "20 flights"),
    ("New home carry in feet", 25, 500, "500 ft"),
    ("Drive in minutes", 5, 240, "4 h"),
  )
  tab = open_with_armoire()
  choices = tab.texts(css("select[aria-label='{name}'] option"))
  expect choices.size == most / step + 1 and choices.last() == words
  tab.type(name, "0")
  expect tab.is_disabled("Decrease {name}")
  for amount in step..=most by step {
    tab.click("Increase {name}")
    expect tab.value(name) == "{amount}"
  }

  expect tab.is_disabled("Increase {name}")
}

test "a saved drive that lies between two steps is shown as it is" {
  tab = open_with_armoire()
  store_job(tab, Job { drive_minutes: 22 })
  expect tab.value("Drive in minutes") == "22"
  (button, minutes) = each(("Decrease", "20"), ("Increase", "25"))
  tab.click("{button} Drive in minutes")
  expect tab.value("Drive in minutes") == minutes
}
