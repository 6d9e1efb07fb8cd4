import test_tabs { css, open_tab }
import ./steps { price, tap, totals }

with test_tabs

test "each room shows its own furniture and volume" {
  tab = open_tab("/")
  tap(tab, ["Sofa", "Bookcase"])
  tab.click("Go to Bedroom")
  tap(tab, ["Closet of clothes"])
  expect tab.texts(css(".sign small")) == ["82 cu ft", "52 cu ft"]
  expect tab.count(css(".room[aria-pressed=true] .picture")) == 1
}

test "a new room goes on its floor, and the mover walks into it" {
  tab = open_tab("/")
  tab.click("Add a room")
  tab.type("Floor", "Second floor")
  tab.click(css("dialog button", text: "Bedroom"))
  expect tab.texts(css(".catalog h2")) == ["Bedroom 2"]
  expect tab.texts(css(`.storey[aria-label="Second floor"] b`)) == ["Bedroom 2"]
}

test "a room upstairs costs more" {
  // Two flights for 500 pounds add 1,000 seconds to the 6,620 on the ground floor.
  tab = open_tab("/")
  tap(tab, ["Sofa", "Bookcase"])
  tab.click("Edit room")
  tab.type("Name", " Loft ")
  tab.type("Floor", "Second floor")
  tab.click("Save")
  expect tab.texts(css(".catalog h2")) == ["Loft"]
  expect price(tab) == "$330 – $376"
}

test "a room's blank name isn't saved, and a canceled edit is forgotten" {
  tab = open_tab("/")
  tab.click("Edit room")
  tab.type("Name", "  ")
  expect tab.is_disabled("Save")
  tab.press("escape")
  tab.click("Edit room")
  expect tab.value("Name") == "Living room"
}

test "every room can be removed, along with what's in it" {
  tab = open_tab("/")
  tap(tab, ["Sofa"])
  for _ in 0..3 {
    tab.click("Edit room")
    tab.click("Remove room")
  }

  expect totals(tab) == ["0 cu ft", "0 lb", "0", "None yet"]
  expect tab.is_visible("This home has no rooms yet. Add one to start the inventory.")
}
