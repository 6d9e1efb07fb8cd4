// Works out every team that can do the job, and recommends one.
import ./crew { Movers }
import ./item { Item }
import ./job { Job, Team }
import ./loading { Trip }
import ./packers { Packers }
import ./packing { Timing }
import ./pricing { Price }
import ./rates { Truck, TruckSize }
import ./room { Room }
import ./tally

part one_price_proofs
part staying_proofs
part packing_proofs
part movers_free_proofs
part reason

pub data Plan { team: Team, trips: List<Trip>, price: Price }

// The plan takes every piece, and so the job's whole volume and weight. No trip is over either of
// the truck's limits, and the crew is large enough for each item that's moving.
spec fn is_safe(plan: Plan, job: Job) -> Bool {
  loading.carries(plan.trips, loading.all_moving_pieces(job), job.rates.truck(plan.team.truck))
    and plan.trips.sum(trip => trip.cubic_feet) == tally.job_volume(job)
    and plan.trips.sum(trip => trip.pounds) == tally.job_weight(job)
    and crew.can_lift_everything(plan.team.movers, job)
}

// The price is for this plan's own truck, crew and trips, of which no two could have been one.
spec fn is_priced(plan: Plan, job: Job) -> Bool {
  truck = job.rates.truck(plan.team.truck)
  crew.smallest <= plan.team.movers <= crew.largest
    and pricing.is_price_of(plan.price, job, truck, plan.team.movers, plan.trips.size)
    and loading.has_no_spare_trip(plan.trips, truck)
}

// It has a packing day just when the mover's choice calls for one, with the right packers.
spec fn is_timed(plan: Plan, job: Job) -> Bool {
  has_packing_day = plan.price.packers is not none
  if plan.price.packers is some(hired) and not packers.are_right_for(hired, job) { return false }
  if not packers.has_early_packing(job) { return not has_packing_day }
  match job.timing {
    :moving_day => not has_packing_day
    :beforehand => has_packing_day
    :whichever => any other: Price { is_other_way(other, plan, job) and beats(plan.price, other) }
  }
}

spec fn is_plan_for(plan: Plan, job: Job) -> Bool { is_priced(plan, job) and is_timed(plan, job) }

// Whether it's the same team's price with a packing day if the plan has none, or else without.
spec fn is_other_way(other: Price, plan: Plan, job: Job) -> Bool {
  is_priced(Plan { ..plan, price: other }, job) and match other.packers {
    some(hired) => plan.price.packers is none and packers.are_right_for(hired, job)
    none => plan.price.packers is not none
  }
}

// It alone fits in ten hours, or else it's cheaper, or else it's the one with no packing day.
spec fn beats(chosen: Price, other: Price) -> Bool {
  if (chosen.minutes.high <= 600) != (other.minutes.high <= 600) {
    return chosen.minutes.high <= 600
  }

  chosen.dollars.high < other.dollars.high
    or (chosen.dollars.high == other.dollars.high and chosen.packers is none)
}

// Whether there's something to move, and the truck can hold each piece of it.
spec fn can_take(job: Job, size: TruckSize) -> Bool {
  (pieces, truck) = (loading.all_moving_pieces(job), job.rates.truck(size))
  not pieces.is_empty() and every piece in pieces {
    piece.cubic_feet <= truck.cubic_feet and piece.pounds <= truck.pounds
  }
}

spec fn can_do(job: Job, size: TruckSize, movers: Int) -> Bool {
  can_take(job, size) and 2 <= movers <= job.movers_free and crew.can_lift_everything(movers, job)
}

spec fn offers(plans: [Plan], size: TruckSize, movers: Int) -> Bool {
  any plan in plans { plan.team.truck == size and plan.team.movers == movers }
}

// If any plan fits in ten hours, this is the cheapest of those, and otherwise it's the quickest.
spec fn is_best(best: Plan, plans: [Plan]) -> Bool {
  every plan in plans {
    if plan.price.minutes.high <= 600 {
      best.price.minutes.high <= 600 and best.price.dollars.high <= plan.price.dollars.high
    } else {
      best.price.minutes.high <= plan.price.minutes.high
    }
  }
}

pub data Comparison {
  plans: List<Plan>,
  recommended: Plan,
  // The plan that the customer is quoted. It's the mover's pick, for as long as that's offered.
  quoted: Plan,
}

// Returns none if nothing is moving, or if something is too much for all the movers who are free
// or for both trucks.
pub fn compare(job: Job) -> Comparison? {
  claim (result is not none)
    == (can_do(job, :large, job.movers_free) or can_do(job, :small, job.movers_free))
  claim if result is some(found) {
    is_safe(found.recommended, job)
      and is_safe(found.quoted, job)
      and every plan in found.plans { is_safe(plan, job) }
  }

  // The teams on offer are just those that can do the job, each at its own price.
  claim if result is some(found) {
    every size: TruckSize {
      every movers: Int {
        offers(found.plans, size, movers) == can_do(job, size, movers)
      }
    }
  }

  claim if result is some(found) {
    every plan in found.plans { is_priced(plan, job) and is_timed(plan, job) }
  }

  claim if result is some(found) {
    found.plans.has(found.recommended) and is_best(found.recommended, found.plans)
  }

  // The mover's pick is quoted if it can do the job, and otherwise the recommended plan is.
  claim if result is some(found) {
    if job.preferred is some(pick) and can_do(job, pick.truck, pick.movers) {
      found.quoted.team == pick and found.plans.has(found.quoted)
    } else {
      found.quoted == found.recommended
    }
  }

  plans = plans_with(job, :large) + plans_with(job, :small)
  recommended = try recommend(plans)
  quoted = plans.first_where(plan => some(plan.team) == job.preferred) else recommended
  Comparison { plans, recommended, quoted }
}

fn plans_with(job: Job, size: TruckSize) -> List<Plan> {
  claim every plan in result { is_safe(plan, job) }
  claim every plan in result { is_priced(plan, job) }
  claim every plan in result { is_timed(plan, job) }
  claim every plan in result {
    plan.team.truck == size and can_do(job, size, plan.team.movers)
  }

  claim every movers: Int {
    if can_do(job, size, movers) { offers(result, size, movers) }
  }

  // With the claims above, this leaves just one answer, which staying_proofs.stet relies on.
  claim every at, plan in result {
    plan.team.movers == job.movers_free + 1 - result.size + at
      and loading.pieces_of(job) returns _
      and loading.load(loading.pieces_of(job), job.rates.truck(size)) == some(plan.trips)
  }

  truck = job.rates.truck(size)
  trips = loading.load(loading.pieces_of(job), truck) else return []
  if trips.is_empty() { return [] }

  hired = packers.hire(job)
  var plans = List<Plan>()
  for movers in crew.needed(job)..=job.movers_free {
    price = timed_price(job, truck, movers, trips.size, hired)
    plans.push(Plan { team: Team { truck: size, movers }, trips, price })
  }

  plans
}

// `hired` are the packers who would come, if the packing were done beforehand.
fn timed_price(job: Job, truck: Truck, movers: Movers, trips: Size, hired: Packers?) -> Price {
  if hired is none or job.timing == :moving_day { return pricing.price(job, truck, movers, trips) }
  beforehand = pricing.price(job, truck, movers, trips, packers: hired)
  if job.timing == :beforehand { return beforehand }

  same_day = pricing.price(job, truck, movers, trips)
  if is_better_way_to_pack(beforehand, same_day) { beforehand } else { same_day }
}

// Which of two plans to recommend, going by the top of each range. One that fits in a day beats
// one that doesn't. If both fit the cheaper is better, and if neither does, the quicker.
fn is_better(one: Price, other: Price) -> Bool {
  match (one.fits_in_a_day(), other.fits_in_a_day()) {
    (true, true) => is_cheaper(one, other)
    (true, false) => true
    (false, true) => false
    (false, false) => one.minutes.high < other.minutes.high
  }
}

// Which of one team's two prices "Whichever is better" takes. It differs from `is_better` in one
// case, on purpose: if neither way fits in a day, this takes the cheaper and not the quicker. The
// reason then tells the mover if the other way would give a shorter moving day.
fn is_better_way_to_pack(one: Price, other: Price) -> Bool {
  neither_fits = not one.fits_in_a_day() and not other.fits_in_a_day()
  if neither_fits { is_cheaper(one, other) } else { is_better(one, other) }
}

fn is_cheaper(one: Price, other: Price) -> Bool { one.dollars.high < other.dollars.high }

// The best of the plans, or the earliest on a tie.
fn recommend(plans: [Plan]) -> Plan? {
  claim (result is none) == plans.is_empty()
  claim if result is some(best) { plans.has(best) and is_best(best, plans) }

  if plans.is_empty() { return none }
  var best = 0
  for at, plan in plans {
    if is_better(plan.price, plans[best].price) { best = at }
  }

  plans[best]
}

// The volume and the weight on the quote are those that the trips carry, in every plan.
pub proof fn trips_carry_what_is_quoted(job: Job) {
  claim if compare(job) returns some(found) and tally.of_job(job) returns total {
    every plan in found.plans {
      plan.trips.sum(trip => trip.cubic_feet) == total.cubic_feet
        and plan.trips.sum(trip => trip.pounds) == total.pounds
    }
  }
}

// No mover's share of anything that's put on a truck, even a carton, is over 150 pounds.
pub proof fn nobody_lifts_too_much(job: Job) {
  claim if compare(job) returns some(found) {
    every plan in found.plans { has_light_shares(plan) }
  }

  prove every plan: Plan {
    if is_safe(plan, job) and plan.team.movers >= 2 { has_light_shares(plan) }
  } by {
    safe_plans_have_light_shares(plan, job)
  }
}

spec fn has_light_shares(plan: Plan) -> Bool {
  every trip in plan.trips {
    every piece in trip.pieces { piece.pounds <= plan.team.movers * 150 }
  }
}

proof fn safe_plans_have_light_shares(plan: Plan, job: Job) {
  require is_safe(plan, job) and plan.team.movers >= 2
  claim has_light_shares(plan)

  pieces = loading.all_moving_pieces(job)
  loading.loads_only_its_pieces(plan.trips, pieces, job.rates.truck(plan.team.truck))
  prove every room in job.rooms {
    every item in room.items {
      every piece in loading.moving_pieces(item, room.id) { piece.pounds <= plan.team.movers * 150 }
    }
  }
}
