// The quote's small print: the rates, and who packs what.
import ./job { Job }
import ./manifest
import ./packing { Party, Service }
import ./plans { Plan }
import ./pricing
import ./room { Room }
import ./wording

pub fn terms(job: Job, plan: Plan) -> Text {
  truck = job.rates.truck(plan.team.truck)
  rate = wording.money(pricing.hourly(job, truck, plan.team.movers))
  "The crew and truck are {rate} an hour, plus {wording.money(truck.fee)} once. {who_packs(job)} "
    + "The range runs from a good day to a slow one, and isn't a fixed price."
}

fn who_packs(job: Job) -> Text {
  (ours, yours) = (rooms_packed_by(job, :crew), rooms_packed_by(job, :customer))
  if ours.is_empty() {
    if yours.is_empty() and job.crew_packs != :nothing { return "There are no cartons to pack." }
    return "You supply the cartons, and pack them before the crew comes."
  }

  what = if yours.is_empty() { "all the cartons" } else { crews_share(job, ours, yours) }
  rest = if yours.is_empty() {
    ""
  } else {
    " You supply the others, and pack them before moving day."
  }

  "We supply and pack {what}. Each room's price includes those cartons and their packing.{rest}"
}

fn rooms_packed_by(job: Job, party: Party) -> List<Room> {
  job.rooms.filter(
    room => room.items.any(item => manifest.packed_by(job, room, item) == some(party))
  )
}

fn crews_share(job: Job, ours: [Room], yours: [Room]) -> Text {
  breakables = "the dish and picture cartons"
  if ours.all(room => job.service_in(room) == :breakables)
      and yours.all(room => job.service_in(room) == :breakables) {
    return breakables
  }

  var parts = List<Text>()
  for (service, cartons) in [
    (Service.everything, "the cartons"),
    (Service.breakables, breakables),
  ] {
    names = ours.filter(room => job.service_in(room) == service).map(room => room.name)
    if not names.is_empty() { parts.push("{cartons} in {wording.list(names)}") }
  }

  parts.join(", and ")
}
