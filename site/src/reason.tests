// What the mover is told about why a plan is recommended.
import test_tabs { BrowserTab, css, open_tab }
import ./model { Home, Offer, Thing, sixes }
import ./steps {
  add_custom, choose_when, has_packers, open_sample, open_with, pick_team, price, quoted, set_free,
}

with test_tabs

const cheapest = "It's the cheapest way to finish in a 10-hour day."

fn said(tab: BrowserTab) -> Text { tab.texts(css(".reason")).join(" ") }

test "if only packing beforehand fits in a day, the reason names it" {
  tab = open_with([(20, :sofa), (30, :dishes)])
  choose_when(tab, "On moving day")
  expect quoted(tab) == ["Large truck", "6 movers", "8¾ – 11¾ h", "$4,274 – $5,347"]
  expect said(tab)
    == "This may run past a 10-hour day. Choose Beforehand to finish within one: 4¾ – 6½ h at $3,861 – $4,775."
  choose_when(tab, each("Beforehand", "Whichever is better"))
  expect said(tab) == cheapest
}

test "if packing on moving day costs less, the reason names it, but the quote doesn't" {
  tab = open_sample()
  choose_when(tab, "Beforehand")
  expect said(tab)
    == "This finishes in a 10-hour day. Choose On moving day to do so for less: 7½ – 9½ h at $2,265 – $2,744."
      + " Upright piano (500 lb) needs at least 4 movers."
  expect price(tab) == "$2,356 – $2,814"
    and tab.texts(css(".when [aria-pressed=true]")) == ["Beforehand"]
  tab.click("Quote")
  expect tab.has_text(css("main"), "$2,814") and not tab.has_text(css("main"), "$2,744")
}

test "a tie with the other choice of when to pack leaves the plan the cheapest" {
  tab = open_with([(20, :sofa)])
  choose_when(tab, "Beforehand")
  expect said(tab) == cheapest and price(tab) == "$1,127 – $1,395"
}

test "if nothing fits and packing beforehand is quicker, the reason names it" {
  tab = open_with([(24, :sofa), (4, :dishes)])
  set_free(tab, 2)
  choose_when(tab, each("Whichever is better", "On moving day"))
  expect quoted(tab)[2..] == ["9¼ – 12½ h", "$1,935 – $2,434"]
  expect said(tab)
    == "This may run past a 10-hour day. Choose Beforehand for a shorter moving day: 7½ – 10¼ h at $1,977 – $2,440."
      + " Only 2 movers are free."
  choose_when(tab, "Beforehand")
  expect said(tab)
    == "Nothing is sure to finish in a 10-hour day, and this is the quickest. Only 2 movers are free."
}

test "if nothing fits under any choice, the reason calls the plan the quickest" {
  tab = open_tab("/")
  add_custom(tab, "Canoe", "700", "90")
  for _ in 0..5 { tab.click("One more Canoe") }
  tab.click("Truck & crew")
  expect said(tab) == "Nothing is sure to finish in a 10-hour day, and this is the quickest."
}

test "the reason says how many are free, unless that's all six" {
  tab = open_with([(20, :sofa), (30, :dishes)])
  expect said(tab) == cheapest
  set_free(tab, 5)
  expect said(tab) == "{cheapest} Only 5 movers are free."
  tab.click("On moving day")
  set_free(tab, 2)
  expect said(tab)
    == "This may run past a 10-hour day. Choose Beforehand for a shorter moving day: 8¾ – 11¾ h at $4,081 – $5,037. Only 2 movers are free."

  tab.click("Beforehand")
  expect quoted(tab)[2..] == ["8¾ – 11¾ h", "$4,081 – $5,037"]
  expect said(tab)
    == "Nothing is sure to finish in a 10-hour day, and this is the quickest. Only 2 movers are free."
}

test "the reason names an item that needs more than two movers" {
  expect said(open_with([(1, :upright_piano)]))
    == "{cheapest} Upright piano (500 lb) needs at least 4 movers."
}

test "a pick doesn't change the reason" {
  tab = open_with([(1, :sofa)])
  pick_team(tab, "large", 5)
  expect said(tab) == cheapest
}

test "a pick is quoted while the reason is still about the recommended plan" {
  tab = open_sample()
  choose_when(tab, "Beforehand")
  set_free(tab, 5)
  pick_team(tab, "large", 5)
  expect quoted(tab)[2..] == ["4 – 5½ h", "$2,392 – $2,886"]
  expect tab.is_visible("The quote uses your pick: Large truck, 1 trip, 5 movers.")
  expect said(tab)
    == "This finishes in a 10-hour day. Choose On moving day to do so for less: 7½ – 9½ h at $2,265 – $2,744."
      + " Only 5 movers are free. Upright piano (500 lb) needs at least 4 movers."
  set_free(tab, 4)
  expect tab.has_text(css(".pick.warning"), "isn't used until enough are free")
  expect price(tab) == "$2,356 – $2,814"
}

test "Whichever is better takes the cheaper way if neither fits, and the dearer if it alone does" {
  tab = open_with([(13, :desk), (18, :king_bed)])
  expect quoted(tab) == ["Large truck", "6 movers", "8¼ – 10¾ h", "$3,539 – $4,410"]
  expect tab.texts(css(".verdict > .eyebrow")) == ["Recommended"]
  expect said(tab)
    == "This may run past a 10-hour day. Choose Beforehand for a shorter moving day: 7¾ – 10¼ h at $3,655 – $4,508."

  tab.click("Rooms")
  tab.type("Desk stays behind", "1 stays")
  tab.click("Truck & crew")
  expect quoted(tab)[2..] == ["7¾ – 10 h", "$3,616 – $4,462"]
  expect has_packers(tab, "2 packers for ¾ – 1¼ h.") and said(tab) == cheapest
  tab.click("On moving day")
  expect quoted(tab)[2..] == ["8¼ – 10½ h", "$3,504 – $4,355"]
}

type Sofas = Int where 0 <= it <= 5
type Cupboards = Int where 0 <= it <= 5

// A plan is better than those with a higher rank.
fn rank(offer: Offer) -> (Bool, Int) {
  if offer.minutes[1] <= 600 { (false, offer.dollars[1]) } else { (true, offer.minutes[1]) }
}

// The sofas and cupboards bring more homes near ten hours.
test "the reason is the one that a plain model's plans call for" (
  home: Home,
  sofas: Sofas,
  cupboards: Cupboards,
) {
  added = sixes(sofas, Thing.tapped(:sofa)) + sixes(cupboards, Thing.tapped(:dishes))
  batches = home.batches[..min(home.batches.size, 6)] + added
  for timing in Timing.all { expect_reason_as_modeled(Home { ..home, batches, timing }) }
}

fn expect_reason_as_modeled(home: Home) {
  mine = home.offers().min_by(rank) else return
  found = compare(home.job()) else panic("the model has a plan")
  given = found.reason(home.job())
  for timing in [Timing.moving_day, Timing.beforehand] {
    best = Home { ..home, timing }.offers().min_by(rank) else panic("each choice has a plan")
    if rank(best) >= rank(mine) { continue }
    :outdone(named, plan) = given else panic("{timing.label} should be named")
    expect named == timing and plan.team == best.team
    expect [plan.price.minutes.low, plan.price.minutes.high] == best.minutes
    expect [plan.price.dollars.low, plan.price.dollars.high] == best.dollars
    return
  }

  expect given == if mine.minutes[1] <= 600 { Reason.cheapest } else { Reason.quickest }
}
