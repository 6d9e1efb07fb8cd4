// A line's + and − stay under the finger as its count changes.
import test_tabs { BoundingBox, BrowserTab, css }
import ./catalog { Kind }
import ./fixtures { job_with }
import ./item { Count, Item }
import ./steps { open_phone, price, store_job, tap }

with test_tabs

// Touches the middle of that part of the screen, whatever is there by now.
fn tap_spot(tab: BrowserTab, spot: BoundingBox) {
  page = tab.bounding_box(css(".page"))
  tab.finger_down(
    css(".page"),
    spot.x + spot.width / 2.0 - page.x,
    spot.y + spot.height / 2.0 - page.y,
  )
  tab.finger_up()
}

test "four taps on one spot add four bookcases, and four on another take them off" {
  set_time_limit(120s)
  tab = open_phone(each(360, 320, 390), 740)
  tap(tab, ["Bookcase", "Sofa"])
  tab.click("Room's list")
  (plus, minus) = (tab.bounding_box("One more Bookcase"), tab.bounding_box("One fewer Bookcase"))
  for _ in 0..4 { tap_spot(tab, plus) }
  expect tab.texts(css(".stepper b")) == ["1", "5"] and price(tab) == "$688 – $824"
  for _ in 0..4 { tap_spot(tab, minus) }
  expect tab.texts(css(".stepper b")) == ["1", "1"] and price(tab) == "$310 – $351"
}

// Where the first line's buttons are, to the pixel. One that's pressed shrinks about its middle.
fn middles(tab: BrowserTab) -> List<(F64, F64)> {
  tab.bounding_boxes(css("li:first-child .stepper button"))
    .map(box => ((box.x + box.width / 2.0).round(), (box.y + box.height / 2.0).round()))
}

// Each of these changes what a line or its room shows: a digit, a comma, a plural, a select in
// place of a checkbox, or nothing moving at all. They're the thing, its count, and how many stay.
const lines: List<(Kind, Count, Count)> = [
  (:armoire, 1, 0), (:books, 1, 0), (:bookcase, 3, 0), (:closet, 9, 0), (:rug, 9, 8),
  (:grand_piano, 1, 1), (:china_cabinet, 2, 2), (:shelving, 98, 0),
]

// At the foot of the page, a line that got shorter would bring everything down.
test "no change of count moves a line's buttons, at any width or at the foot of the page" {
  set_time_limit(240s)
  tab = open_phone(each(320, 340, 360, 390, 430, 720, 1152), 740)
  for (kind, count, staying) in lines {
    var home = job_with([:sofa, kind])
    home.rooms[0].items[1] = Item { ..home.rooms[0].items[1], count, staying }
    store_job(tab, home)
    tab.reload()
    buttons = ["One more {kind.label}", "One fewer {kind.label}"]
    for button in buttons {
      tab.scroll_by(css(".totals"), 0.0, 9000.0)
      tab.focus(button)
      before = middles(tab)
      tap_spot(tab, tab.bounding_box(button))
      expect middles(tab) == before
      expect tab.texts(css(".stepper b"))[0]
        == "{if button == buttons[0] { count + 1 } else { count }}"
    }
  }
}
