// What the mover is told about why a plan is recommended.
import test_tabs { BrowserTab, css }
import ./steps { choose_when, open_sample, open_with, price, quoted, set_free }

with test_tabs

const cheapest = "It's the cheapest way to finish in a 10-hour day."

fn said(tab: BrowserTab) -> Text { tab.texts(css(".reason"))[0] }

test "if only packing beforehand fits in a day, the reason names it" {
  tab = open_with([(20, :sofa), (30, :dishes)])
  choose_when(tab, "On moving day")
  expect quoted(tab) == ["Large truck", "6 movers", "8¾ – 11¾ h", "$4,274 – $5,347"]
  expect said(tab)
    == "This may run past a 10-hour day. Choose Beforehand to finish within one: 4¾ – 6½ h at $3,861 – $4,775."
  choose_when(tab, each("Beforehand", "Whichever is better"))
  expect said(tab) == cheapest
}

test "if packing on moving day costs less, the reason names it, but the quote doesn't" {
  tab = open_sample()
  choose_when(tab, "Beforehand")
  expect said(tab)
    == "This finishes in a 10-hour day. Choose On moving day to do so for less: 7½ – 9½ h at $2,265 – $2,744."
      + " Upright piano (500 lb) needs at least 4 movers."
  expect price(tab) == "$2,356 – $2,814"
    and tab.texts(css(".when [aria-pressed=true]")) == ["Beforehand"]
  tab.click("Quote")
  expect tab.has_text(css("main"), "$2,814") and not tab.has_text(css("main"), "$2,744")
}

test "a tie with the other choice leaves the plan the cheapest" {
  tab = open_with([(20, :sofa)])
  choose_when(tab, "Beforehand")
  expect said(tab) == cheapest and price(tab) == "$1,127 – $1,395"
}

test "if nothing fits and packing beforehand is quicker, the reason names it" {
  tab = open_with([(24, :sofa), (4, :dishes)])
  set_free(tab, 2)
  choose_when(tab, each("Whichever is better", "On moving day"))
  expect quoted(tab)[2..] == ["9¼ – 12½ h", "$1,935 – $2,434"]
  expect said(tab)
    == "This may run past a 10-hour day. Choose Beforehand for a shorter moving day: 7½ – 10¼ h at $1,977 – $2,440."
      + " Only 2 movers are free."
  choose_when(tab, "Beforehand")
  expect said(tab)
    == "Nothing is sure to finish in a 10-hour day, and this is the quickest. Only 2 movers are free."
}
