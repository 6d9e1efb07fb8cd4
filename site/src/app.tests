// What holds for the page as a whole. README.md says where each rule's tests are.
import test_tabs { css, open_tab }
import ./steps { open_sample }

with test_tabs

test "random use doesn't break the page" {
  set_time_limit(180s)
  tab = open_sample()
  tab.click(each("Rooms", "Stairs & route", "Truck & crew", "Rates"))
  tab.run_random_steps(60)
}

test "a stray tap beside a form doesn't throw away what was typed" {
  set_time_limit(120s)
  (form, field) = each(("Rates", "Company"), ("Edit room", "Name"), ("Something else", "Name"))
  tab = open_tab("/")
  tab.click(form)
  tab.type(field, "Swift")
  tab.point_at(css("dialog[open]"), -20.0, 20.0)
  tab.pointer_down()
  tab.pointer_up()
  expect tab.count(css("dialog[open]")) == 1 and tab.value(field) == "Swift"
  tab.press("escape")
  expect tab.count(css("dialog[open]")) == 0
}
