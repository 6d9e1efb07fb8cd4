// Works out every team that can do the job, and recommends one.
import ./crew
import ./job { Job, Team }
import ./loading { Trip }
import ./pricing { Price }
import ./rates { TruckSize }
import ./tally

pub const working_day_minutes = 10 * 60

pub data Plan { team: Team, trips: List<Trip>, price: Price }

// The plan takes every piece, no trip is over the truck's volume or weight limit, and the crew is
// large enough for each item that's moving.
spec fn is_safe(plan: Plan, job: Job) -> Bool {
  loading.carries(plan.trips, loading.all_moving_pieces(job), job.rates.truck(plan.team.truck))
    and plan.trips.sum(trip => trip.cubic_feet) == tally.job_volume(job)
    and plan.trips.sum(trip => trip.pounds) == tally.job_weight(job)
    and crew.can_lift_everything(plan.team.movers, job)
}

// Whether there's something to move, and this truck and the largest crew can manage each piece.
spec fn is_possible(job: Job, size: TruckSize) -> Bool {
  pieces = loading.all_moving_pieces(job)
  not pieces.is_empty()
    and crew.needed(job) <= crew.largest
    and every piece in pieces { loading.can_hold(job.rates.truck(size), piece) }
}

pub data Comparison {
  plans: List<Plan>,
  recommended: Plan,
  // The plan that the customer is quoted. It's the mover's pick, for as long as that's offered.
  quoted: Plan,
}

// Returns none if nothing is moving, or if something is too much for every crew or for both trucks.
pub fn compare(job: Job) -> Comparison? {
  claim if is_possible(job, :large) or is_possible(job, :small) { result is not none }
  claim if result is some(found) {
    is_safe(found.recommended, job)
      and is_safe(found.quoted, job)
      and every plan in found.plans { is_safe(plan, job) }
  }

  plans = plans_with(job, :large) + plans_with(job, :small)
  recommended = try recommend(plans)
  quoted = plans.first_where(plan => some(plan.team) == job.preferred) else recommended
  Comparison { plans, recommended, quoted }
}

fn plans_with(job: Job, size: TruckSize) -> List<Plan> {
  claim every plan in result { is_safe(plan, job) }
  claim if is_possible(job, size) { not result.is_empty() }

  truck = job.rates.truck(size)
  trips = loading.load(loading.pieces_of(job), truck) else return []
  if trips.is_empty() { return [] }

  var plans = List<Plan>()
  for movers in crew.needed(job)..=crew.largest {
    price = pricing.price(job, truck, movers, trips.size)
    plans.push(Plan { team: Team { truck: size, movers }, trips, price })
  }

  plans
}

// Whether it's done in one working day, even if that's a slow one.
pub fn Plan.fits_in_a_day(self) -> Bool { @price.minutes.high <= working_day_minutes }

// The cheapest plan that fits in a day, going by the top of its range. If none fits, the quickest.
fn recommend(plans: [Plan]) -> Plan? {
  claim (result is none) == plans.is_empty()
  claim if result is some(best) { plans.has(best) }
  claim if result is some(best) {
    every plan in plans {
      if plan.fits_in_a_day() {
        best.fits_in_a_day() and best.price.dollars.high <= plan.price.dollars.high
      }
    }
  }

  in_a_day = plans.filter(plan => plan.fits_in_a_day())
  if in_a_day.is_empty() { return plans.min_by(plan => plan.price.minutes.high) }
  in_a_day.min_by(plan => plan.price.dollars.high)
}

// The volume and the weight on the quote are those that the trips carry, in every plan.
pub proof fn trips_carry_what_is_quoted(job: Job) {
  claim if compare(job) returns some(found) and tally.of_job(job) returns total {
    every plan in found.plans {
      plan.trips.sum(trip => trip.cubic_feet) == total.cubic_feet
        and plan.trips.sum(trip => trip.pounds) == total.pounds
    }
  }
}
