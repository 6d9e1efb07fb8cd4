// Scrolling never changes an estimate.
import test_tabs { BrowserTab, css }
import ./fixtures { job_with }
import ./steps { open_phone, price, store_job, stored_text }

with test_tabs

const amounts: List<Text> = [
  "Old home flights",
  "Old home carry in feet",
  "New home flights",
  "New home carry in feet",
  "Drive in minutes",
]

fn open_route() -> BrowserTab {
  tab = open_phone(390, 844)
  tab.click("See a sample home")
  tab.click("Stairs & route")
  tab
}

fn values(tab: BrowserTab) -> List<Text> { amounts.map(amount => tab.value(amount)) }

fn scrolled(tab: BrowserTab) -> F64 { -tab.bounding_box(css(".page")).y }

test "a swipe from the stairs, a carry or the drive only scrolls" {
  set_time_limit(120s)
  tab = open_route()
  for amount in amounts {
    for distance in [-60.0, 60.0] {
      tab.focus(amount)
      (box, before) = (tab.bounding_box(amount), scrolled(tab))
      tab.finger_down(amount, box.width / 2.0, box.height / 2.0)
      tab.finger_move(amount, box.width / 2.0, box.height / 2.0 + distance)
      tab.finger_up()
      expect if distance < 0.0 { scrolled(tab) > before } else { scrolled(tab) < before }
    }
  }

  expect values(tab) == ["0", "75", "1", "25", "25"]
  expect tab.is_disabled("Undo") and price(tab) == "$2,265 – $2,744"
  tab.reload()
  expect price(tab) == "$2,265 – $2,744"
}

// The browser acts on a control by itself, so no claim can cover this. It tries whatever controls
// there are, including any that's added later.
test "no swipe from any control, on any step, changes the estimate" {
  set_time_limit(240s)
  (tab, page) = (open_phone(390, 844), css(".page"))
  store_job(tab, job_with([:bookcase, :bookcase, :sofa]))
  tab.click(each("Rooms", "Stairs & route", "Truck & crew", "Quote"))
  saved = stored_text(tab)
  top = scrolled(tab)
  for box in tab.bounding_boxes(css("main :is(input, select, button, [role=slider]):not(.jump)")) {
    y = top + box.y + box.height / 2.0

    // A thumb seldom goes quite straight.
    for (across, drift, distance) in [(0.1, 20.0, -60.0), (0.8, -20.0, 60.0)] {
      x = box.x + across * box.width
      tab.scroll_by(css(".totals"), 0.0, y - scrolled(tab) - 400.0)
      tab.finger_down(page, x, y)
      tab.finger_move(page, x + drift, y + distance)
      tab.finger_up()
      expect stored_text(tab) == saved and tab.is_disabled("Undo")
    }
  }
}

test "the stairs, the carries and the drive can be set by finger, mouse or keyboard" {
  set_time_limit(120s)
  tab = open_route()
  for _ in 0..2 { tab.tap("Increase Old home flights") }
  expect tab.value("Old home flights") == "2" and price(tab) == "$2,492 – $2,996"
  for amount in amounts { tab.click("Decrease {amount}") }
  expect values(tab) == ["1", "50", "0", "0", "20"]
  for amount in amounts { tab.press_in(amount, "down") }
  expect values(tab) == ["2", "75", "1", "25", "25"]
  for amount in amounts { tab.press_in(amount, "end") }
  expect values(tab) == ["20", "500", "20", "500", "240"]
}
