// A line's + and − stay under the finger as its count changes.
import test_tabs { BoundingBox, BrowserTab, css }
import ./steps { open_phone, price, tap }

with test_tabs

// Touches the middle of that part of the screen, whatever is there by now.
fn tap_spot(tab: BrowserTab, spot: BoundingBox) {
  page = tab.bounding_box(css(".page"))
  tab.finger_down(
    css(".page"),
    spot.x + spot.width / 2.0 - page.x,
    spot.y + spot.height / 2.0 - page.y,
  )
  tab.finger_up()
}

test "four taps on one spot add four bookcases, and four on another take them off" {
  set_time_limit(120s)
  tab = open_phone(each(360, 320, 390), 740)
  tap(tab, ["Bookcase", "Sofa"])
  tab.click("Room's list")
  (plus, minus) = (tab.bounding_box("One more Bookcase"), tab.bounding_box("One fewer Bookcase"))
  for _ in 0..4 { tap_spot(tab, plus) }
  expect tab.texts(css(".stepper b")) == ["1", "5"] and price(tab) == "$688 – $824"
  for _ in 0..4 { tap_spot(tab, minus) }
  expect tab.texts(css(".stepper b")) == ["1", "1"] and price(tab) == "$310 – $351"
}
