// Scrolling never changes an estimate.
import test_tabs { BrowserTab, css }
import ./steps { open_phone, price }

with test_tabs

const amounts: List<Text> = [
  "Old home flights",
  "Old home carry in feet",
  "New home flights",
  "New home carry in feet",
  "Drive in minutes",
]

fn open_route() -> BrowserTab {
  tab = open_phone(390, 844)
  tab.click("See a sample home")
  tab.click("Stairs & route")
  tab
}

fn scrolled(tab: BrowserTab) -> F64 { -tab.bounding_box(css(".page")).y }

test "a swipe from the stairs, a carry or the drive only scrolls" {
  set_time_limit(120s)
  tab = open_route()
  for amount in amounts {
    for distance in [-60.0, 60.0] {
      tab.focus(amount)
      (box, before) = (tab.bounding_box(amount), scrolled(tab))
      tab.finger_down(amount, box.width / 2.0, box.height / 2.0)
      tab.finger_move(amount, box.width / 2.0, box.height / 2.0 + distance)
      tab.finger_up()
      expect if distance < 0.0 { scrolled(tab) > before } else { scrolled(tab) < before }
    }
  }

  expect amounts.map(amount => tab.value(amount)) == ["0", "75", "1", "25", "25"]
  expect tab.is_disabled("Undo") and price(tab) == "$2,265 – $2,744"
  tab.reload()
  expect price(tab) == "$2,265 – $2,744"
}
