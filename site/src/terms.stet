// The quote's small print: the rates, and who packs what and when.
import ./job { Job }
import ./manifest
import ./packers { Packers }
import ./packing { Party, Service }
import ./plans { Plan }
import ./pricing
import ./room { Room }
import ./wording

pub fn terms(job: Job, plan: Plan) -> Text {
  "{rates(job, plan)} {who_packs(job, plan.price.packers)} "
    + "The range runs from a good day to a slow one, and isn't a fixed price."
}

fn rates(job: Job, plan: Plan) -> Text {
  truck = job.rates.truck(plan.team.truck)
  rate = wording.money(pricing.hourly(job, truck, plan.team.movers))
  movers = "The crew and truck are {rate} an hour, plus {wording.money(truck.fee)} once."
  hired = plan.price.packers else return movers
  (wage, fee) = (pricing.packers_hourly(job, hired), job.rates.packing_day)
  "{movers} The packers are {wording.money(wage)} an hour, plus {wording.money(fee)} a day."
}

fn who_packs(job: Job, hired: Packers?) -> Text {
  (ours, yours) = (rooms_packed_by(job, :crew), rooms_packed_by(job, :customer))
  if ours.is_empty() {
    if yours.is_empty() and job.crew_packs != :nothing { return "There are no cartons to pack." }
    return "You supply the cartons, and pack them before the crew comes."
  }

  what = if yours.is_empty() { "all the cartons" } else { crews_share(job, ours, yours) }
  crews = "We supply and pack {what}. {when(job, hired)} "
    + "Each room's price includes its packing, and the cartons that we supply."
  if yours.is_empty() {
    crews
  } else {
    "{crews} You supply the other cartons, and pack them before moving day."
  }
}

fn when(job: Job, hired: Packers?) -> Text {
  days = hired?.days else return "We pack on moving day."
  span = if days == 1 { "on a packing day" } else { "over {days} packing days" }
  if manifest.cartons_needed(job, :crew, :wardrobe) == 0 { return "We pack beforehand, {span}." }
  "We pack beforehand, {span}, except the wardrobe cartons, which we pack on moving day."
}

fn rooms_packed_by(job: Job, party: Party) -> List<Room> {
  job.rooms.filter(
    room => room.items.any(item => manifest.packed_by(job, room, item) == some(party))
  )
}

fn crews_share(job: Job, ours: [Room], yours: [Room]) -> Text {
  breakables = "the dish and picture cartons"
  if ours.all(room => job.service_in(room) == :breakables)
      and yours.all(room => job.service_in(room) == :breakables) {
    return breakables
  }

  var parts = List<Text>()
  for (service, cartons) in [
    (Service.everything, "the cartons"),
    (Service.breakables, breakables),
  ] {
    names = ours.filter(room => job.service_in(room) == service).map(room => room.name)
    if not names.is_empty() { parts.push("{cartons} in {wording.list(names)}") }
  }

  parts.join(", and ")
}
