// While a change isn't saved, the page says so.
import test_tabs { BrowserTab, css, open_tab, wait }
import ./steps { in_estimates, is_warned, open_phone, price, tap, totals }

with test_tabs

fn is_warning_in_sight(tab: BrowserTab, height: Int) -> Bool {
  box = tab.bounding_box(css(".unsaved"))

  // This fails if anything covers it.
  for x in [4.0, box.width - 4.0] { tab.point_at(css(".unsaved"), x, box.height / 2.0) }
  box.y >= 0.0 and box.y + box.height <= F64(height)
}

test "with storage full, a warning stays in sight until a save succeeds, and isn't printed" {
  set_time_limit(120s)
  (width, height) = each((320, 568), (844, 390), (1280, 800))
  tab = open_phone(width, height)
  tab.click("See a sample home")
  expect not is_warned(tab)
  tab.set_storage_full(true)
  in_estimates(tab, "New estimate")
  expect is_warned(tab)
  tap(tab, ["Sofa", "Sofa"])
  wait(1m)
  expect is_warned(tab) and price(tab) == "$260 – $286" and not tab.is_visible("Dismiss")
  for shown in ["Rooms", "Stairs & route", "Truck & crew", "Quote"] {
    tab.click(shown)
    for distance in [0.0, 300.0, 9000.0] {
      tab.scroll_by(css(".totals"), 0.0, distance)
      expect is_warning_in_sight(tab, height)
    }
  }

  tab.click("Rates")
  expect not tab.bounding_box(css("dialog[open]")).overlaps(tab.bounding_box(css(".unsaved")))
  tab.press("escape")

  tab.set_printing(true)
  expect not is_warned(tab)
  tab.set_printing(false)

  tab.set_storage_full(false)
  tab.click("Rooms")
  expect is_warned(tab)
  tab.type("Customer", "Ada")
  expect not is_warned(tab)
  tab.reload()
  expect tab.value("Customer") == "Ada" and tab.texts(css(".stepper b")) == ["2"]
}

test "another tab's save doesn't take away the warning, or the changes that it's about" {
  (first, second) = (open_tab("/"), open_tab("/"))
  first.set_storage_full(true)
  tap(first, ["Sofa"])
  first.set_storage_full(false)
  tap(second, ["Rug"])
  tap(first, ["Sofa"])
  expect is_warned(first) and totals(first)[0] == "100 cu ft"
  expect not is_warned(second) and totals(second)[0] == "8 cu ft"
}
