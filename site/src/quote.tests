import test_tabs { BrowserTab, css, open_tab }
import ./catalog { Kind }
import ./fixtures { job_with }
import ./steps { add_custom, choose_when, open_sample, pick_team, set_rate, store_job, tap }

with test_tabs

test "the quote has a line for each room, and they add up" {
  // The closet is four wardrobe cartons: 3,720 seconds, or 28 to 38 minutes, and $56.
  tab = open_tab("/")
  tap(tab, ["Sofa", "Bookcase"])
  tab.click("Go to Bedroom")
  tap(tab, ["Closet of clothes", "Armoire"])
  tab.click("Armoire stays behind")
  tab.click("Quote")
  expect charges(tab) == [
    "Living room", "82 cu ft", "500 lb", "6", "$133 – $174",
    "Bedroom", "52 cu ft", "180 lb", "4", "$124 – $148",
    "Truck and driving", "$177",
    "Total", "134 cu ft", "680 lb", "10", "$434 – $499",
  ]
  expect tab.texts(css(".range")) == ["$434 – $499"]
}

test "the quote names the customer, both doors and the team that was picked" {
  tab = open_tab("/")
  tab.type("Customer", "Ada")
  tap(tab, ["Sofa"])
  tab.click("Stairs & route")
  tab.type("New home address", "2 Elm Court")
  tab.type("New home flights", "3")
  tab.type("The crew packs", "Nothing")
  pick_team(tab, "large", 3)
  tab.click("Quote")
  expect tab.texts(css(".quote h2")) == ["Ada"]
  expect tab.texts(css(".facts dd")) == [
    "Street level, 25 ft to the truck",
    "2 Elm Court",
    "3 flights, 25 ft to the truck",
    "Large truck, 1 trip, 3 movers",
    "¾ – 1 h",
  ]
  expect tab.has_text(css(".terms"), "$225 an hour, plus $250 once. You supply the cartons")
}

test "the quote's price and its lines are those of the team that was picked" {
  // Five movers and the large truck are $335 an hour, for 13 to 17 minutes and 40 on the road.
  tab = open_tab("/")
  tap(tab, ["Upright piano"])
  pick_team(tab, "large", 5)
  tab.click("Quote")
  expect tab.texts(css(".range")) == ["$547 – $569"]
  expect tab.texts(css(".charges td")).filter(cell => cell.starts_with("$"))
    == ["$73 – $95", "$474", "$547 – $569"]
}

test "there's no quote for what no crew can lift, until it stays behind" {
  tab = open_tab("/")
  tap(tab, ["Sofa", "Bookcase"])
  add_custom(tab, "Lathe", "40", "901")
  tab.click("Quote")
  expect tab.is_visible("This needs riggers") and tab.count(css(".range")) == 0
  tab.click("Rooms")
  tab.click("Lathe stays behind")
  tab.click("Quote")
  expect tab.texts(css(".range")) == ["$310 – $351"]
}

test "a piano that's tapped in another tab raises the crew on an open quote" {
  (first, second) = (open_tab("/"), open_tab("/"))
  tap(first, ["Sofa"])
  pick_team(first, "large", 2)
  first.click("Quote")
  tap(second, ["Upright piano"])
  expect first.texts(css(".facts dd b")) == ["Small truck, 1 trip, 4 movers"]
  second.click("Upright piano stays behind")
  expect first.texts(css(".facts dd b")) == ["Large truck, 1 trip, 2 movers"]
}

test "the quote names the company, an elevator and a long carry" {
  tab = open_tab("/")
  tap(tab, ["Sofa"])
  set_rate(tab, "Company", "Swift Movers")
  tab.click("Stairs & route")
  tab.type("Old home flights", "4")
  tab.click("Old home has an elevator")
  tab.type("Old home carry in feet", "100")
  tab.click("Quote")
  expect tab.is_visible("Prepared by Swift Movers")
  expect tab.texts(css(".facts dd"))[..2]
    == ["By elevator, 100 ft to the truck", "Street level, 25 ft to the truck"]
}

fn charges(tab: BrowserTab) -> List<Text> {
  tab.texts(css(".charges td")).filter(cell => not cell.is_empty())
}

test "the quote gives both crews, and the packing day's fee on its own line" {
  tab = open_sample()
  choose_when(tab, "Beforehand")
  tab.click("Quote")
  expect tab.texts(css(".facts dt"))[2..] == ["Packing day", "Moving day"]
  expect tab.texts(css(".facts dd"))[4..]
    == ["2 packers", "3 – 4 h", "Small truck, 2 trips, 4 movers", "6 – 7½ h"]
  expect charges(tab)[5..10] == ["Kitchen", "79 cu ft", "480 lb", "7", "$281 – $355"]
  expect charges(tab)[30..] == [
    "Truck and driving", "$569",
    "Packing day", "$150",
    "Total", "771 cu ft", "4,217 lb", "48", "$2,356 – $2,814",
  ]
  expect tab.has_text(
    css(".terms"),
    "The crew and truck are $255 an hour, plus $80 once. "
      + "The packers are $110 an hour, plus $150 a day. We supply and pack all the cartons. "
      + "We pack beforehand, on a packing day, except the wardrobe cartons,",
  )

  choose_when(tab, "On moving day")
  tab.click("Quote")
  expect tab.has_text(
    css(".terms"),
    "$80 once. We supply and pack all the cartons. We pack on moving day.",
  )
  expect tab.texts(css(".facts dt"))[2..] == ["The plan"] and not charges(tab).has("Packing day")
}

test "two packing days are charged twice" {
  tab = open_tab("/")
  store_job(tab, Job { ..job_with(List.filled(44, :dishes)), timing: :beforehand })
  tab.click("Quote")
  expect charges(tab)[7..9] == ["2 packing days", "$300"]
  expect tab.has_text(css(".terms"), "The packers are $330 an hour, plus $150 a day.")
  expect tab.has_text(css(".terms"), "We pack beforehand, over 2 packing days.")
}

test "nothing of the printed table sticks out past the sheet" {
  tab = open_sample()
  tab.click("Quote")
  tab.resize(720, 960)
  tab.set_printing(true)
  expect not tab.overflows_horizontally(css("html"))
}

test "a mansion with the whole catalog in each of 40 rooms prints every room" {
  set_time_limit(120s)
  var mansion = Job {}
  for at in 0..40 {
    mansion.add_room(:bedroom, :ground)
    for kind in Kind.all { mansion.rooms[at].add(:stock(kind)) }
  }

  tab = open_tab("/")
  store_job(tab, mansion)
  tab.click("Quote")
  tab.set_printing(true)
  expect tab.texts(css(".charges td")).count(cell => cell.starts_with("Bedroom")) == 40
  expect tab.count(css(".inventory h4")) == 40
}
