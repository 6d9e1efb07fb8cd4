// Nothing sticks out past the side of a phone.
import test_tabs { css, open_tab }
import ./app { Step }
import ./job { Job }
import ./rates { Rates }
import ./room { Room }
import ./sample
import ./steps { add_custom, open_phone, open_sample, pick_team, set_free, store_job }

with test_tabs

test "every step fits a phone" {
  set_time_limit(120s)
  tab = open_phone(360, 740)
  tab.click("See a sample home")
  for shown in Step.all {
    tab.click(shown.label)
    expect not tab.overflows_horizontally(css("html"))
  }
}

test "the longest names fit a phone" {
  set_time_limit(120s)
  tab = open_tab("/")
  tab.resize(360, 740)
  tab.type("Customer", "W".repeat(80))

  // It's too much for the small truck, for both trucks, or for any crew.
  (cubic_feet, pounds) = each(("700", "400"), ("1700", "400"), ("10", "1000"))
  add_custom(tab, "W".repeat(40), cubic_feet, pounds)
  for (form, field, longest) in [("Edit room", "Name", 40), ("Rates", "Company", 80)] {
    tab.click(form)
    tab.type(field, "W".repeat(longest))
    tab.click("Save")
  }

  tab.click("Stairs & route")
  for home in ["Old home", "New home"] { tab.type("{home} address", "W".repeat(120)) }
  for shown in Step.all {
    tab.click(shown.label)
    expect not tab.overflows_horizontally(css("html"))
  }

  tab.click("Estimates")
  expect not tab.overflows_horizontally(css("dialog[open]"))
}

test "a packing day fits a phone, and so do terms that name a room" {
  set_time_limit(120s)
  var home = Job { ..sample.home(Rates {}), crew_packs: :nothing, timing: :beforehand }
  home.rooms[1] = Room { ..home.rooms[1], name: "W".repeat(40), crew_packs: :everything }
  tab = open_tab("/")
  tab.resize(360, 740)
  store_job(tab, home)
  for shown in [Step.trucks, Step.quote] {
    tab.click(shown.label)
    expect tab.has_text(css("main"), "2 packers") and not tab.overflows_horizontally(css("html"))
  }
}

test "the choice of movers free fits a phone, with a pick that isn't used or with no quote" {
  set_time_limit(120s)
  tab = open_sample()
  tab.resize(360, 740)
  pick_team(tab, "large", 6)
  set_free(tab, each(5, 3))
  expect tab.has_text(css("main"), "Not enough movers free")
  expect not tab.overflows_horizontally(css("html"))
    and not tab.overflows_horizontally(css(".free"))
}
