// How figures are written, so that they read the same all over the page.
import ./catalog { Carton }
import ./crew { HeavyItem }
import ./packers { Packers }
import ./plans { Plan }
import ./pricing { Range }

pub fn volume(cubic_feet: Int) -> Text { "{cubic_feet.with_commas()} cu ft" }

pub fn weight(pounds: Int) -> Text { "{pounds.with_commas()} lb" }

pub fn cartons(count: Int) -> Text { count.with_noun("carton", "cartons") }

pub fn cartons_of(count: Int, carton: Carton) -> Text {
  count.with_noun("{carton.name} carton", "{carton.name} cartons")
}

pub fn trips(count: Int) -> Text { count.with_noun("trip", "trips") }

pub fn plan(chosen: Plan) -> Text {
  "{chosen.team.truck.label}, {trips(chosen.trips.size)}, {chosen.team.movers} movers"
}

pub fn packing_days(days: Int) -> Text {
  if days == 1 { "Packing day" } else { "{days} packing days" }
}

pub fn packers(hired: Packers) -> Text {
  days = if hired.days == 1 { "" } else { ", over {hired.days} days" }
  "{hired.count} packers for {hours_range(hired.minutes)}{days}"
}

pub fn needs_movers(heavy: HeavyItem) -> Text {
  "{heavy.article.name()} ({weight(heavy.article.pounds())}) needs at least {heavy.movers_needed} movers"
}

pub fn list(names: [Text]) -> Text {
  if names.size < 2 { return names.join("") }
  "{names[..names.size - 1].join(", ")} and {names[names.size - 1]}"
}

pub fn money(dollars: Int) -> Text { "${dollars.with_commas()}" }

pub fn money_range(dollars: Range) -> Text {
  if dollars.low == dollars.high { return money(dollars.low) }
  "{money(dollars.low)} – {money(dollars.high)}"
}

pub fn time(minutes: Int) -> Text {
  if minutes < 60 { return "{minutes} min" }
  if minutes % 60 == 0 { "{minutes / 60} h" } else { "{minutes / 60} h {minutes % 60} min" }
}

// Rounds outward to quarter hours, so that the range that's shown holds the one that was worked
// out.
pub fn hours_range(minutes: Range) -> Text {
  "{quarters(minutes.low / 15)} – {quarters(minutes.high.ceil_div(15))} h"
}

fn quarters(count: Int) -> Text {
  fraction = ["", "¼", "½", "¾"][count % 4]
  if 0 < count < 4 { fraction } else { "{count / 4}{fraction}" }
}

expect time(59) == "59 min" and time(120) == "2 h" and time(61) == "1 h 1 min"
expect list(["A"]) == "A" and list(["A", "B", "C"]) == "A, B and C"
expect hours_range(Range { low: 44, high: 106 }) == "½ – 2 h"
expect money_range(Range { low: 950, high: 1200 }) == "$950 – $1,200"
