// What can truly be said for the recommended plan, given the other choices of when to pack.
part of plans

pub type Reason =
  // It fits in a day, and nothing that does costs less.
  | cheapest
  // Nothing fits in a day, and nothing is quicker.
  | quickest
  // That choice of when to pack would recommend this better plan.
  | outdone(timing: Timing, better: Plan)

// `job` is the one that was compared.
pub fn Comparison.reason(self, job: Job) -> Reason {
  for timing in [Timing.moving_day, Timing.beforehand] {
    if recommend(repriced(@plans, job, timing)) is some(other)
        and is_better(other.price, @recommended.price) {
      return :outdone(timing, other)
    }
  }

  if @recommended.price.fits_in_a_day() { :cheapest } else { :quickest }
}

// When the crew packs changes no trip or crew, so this skips the slow work of loading the trucks.
fn repriced(plans: [Plan], job: Job, timing: Timing) -> List<Plan> {
  claim result.size == plans.size
  claim every at, plan in result {
    plan.team == plans[at].team and plan.trips == plans[at].trips
  }

  claim every at, plan in result {
    if is_priced(plans[at], job) { is_plan_for(plan, Job { ..job, timing }) }
  }

  retimed = Job { ..job, timing }
  hired = packers.hire(retimed)
  var found = List<Plan>()
  for plan in plans {
    truck = job.rates.truck(plan.team.truck)
    price = timed_price(retimed, truck, plan.team.movers, plan.trips.size, hired)
    found.push(Plan { ..plan, price })
  }

  found
}

// No team, with any choice of when to pack, proves "cheapest", "quickest" or "nothing fits" wrong.
pub proof fn no_choice_disproves_the_reason(job: Job, timing: Timing) {
  claim if compare(job) returns some(found)
      and found.reason(job) returns said
      and compare(Job { ..job, timing }) returns some(other) {
    every plan in other.plans { not disproves(plan.price, said, found.recommended.price) }
  }

  retimed = Job { ..job, timing }
  packing_changes_no_trip_or_crew(job, retimed)
  if compare(job) returns some(found)
      and found.reason(job) returns said
      and compare(retimed) returns some(other) {
    prove every plan in other.plans {
      not disproves(plan.price, said, found.recommended.price)
    } by {
      // Even under "Whichever is better", each plan is one that the two other choices offer.
      way: Timing = if plan.price.packers is none { :moving_day } else { :beforehand }
      prove offers(found.plans, plan.team.truck, plan.team.movers)
      is_plan_for_its_way(plan, job, timing, way)
      repricing_finds(plan, found.plans, job, way)
    }
  }
}

// A choice is named only with the best plan that it offers, and only if that beats the mover's.
pub proof fn the_named_plan_is_better(job: Job, timing: Timing) {
  claim if compare(job) returns some(found)
      and found.reason(job) returns :outdone(named, better)
      and named == timing
      and compare(Job { ..job, timing }) returns some(other) {
    mine = found.recommended.price
    other.plans.has(better)
      and is_best(better, other.plans)
      and disproves(
        better.price,
        if mine.minutes.high <= 600 { :cheapest } else { :quickest },
        mine,
      )
  }

  retimed = Job { ..job, timing }
  packing_changes_no_trip_or_crew(job, retimed)
  if compare(job) returns some(found)
      and compare(retimed) returns some(other)
      and repriced(found.plans, job, timing) returns again {
    prove every plan in other.plans { again.has(plan) } by {
      prove offers(found.plans, plan.team.truck, plan.team.movers)
      repricing_finds(plan, found.plans, job, timing)
    }

    prove every plan in again { other.plans.has(plan) } by {
      prove offers(other.plans, plan.team.truck, plan.team.movers)
      is_among(plan, other.plans, retimed)
    }
  }
}

spec fn has_trips_of(plans: [Plan], plan: Plan) -> Bool {
  any other in plans { other.team == plan.team and other.trips == plan.trips }
}

proof fn is_plan_for_its_way(plan: Plan, job: Job, timing: Timing, way: Timing) {
  require is_plan_for(plan, Job { ..job, timing })
  require way == (if plan.price.packers is none { Timing.moving_day } else { Timing.beforehand })
  claim is_plan_for(plan, Job { ..job, timing: way })
}

proof fn repricing_finds(plan: Plan, plans: [Plan], job: Job, timing: Timing) {
  require is_plan_for(plan, Job { ..job, timing }) and has_trips_of(plans, plan)
  require every other in plans { is_priced(other, job) }
  claim if repriced(plans, job, timing) returns again { again.has(plan) }

  if repriced(plans, job, timing) returns again { is_among(plan, again, Job { ..job, timing }) }
}

proof fn is_among(plan: Plan, plans: [Plan], job: Job) {
  require is_plan_for(plan, job) and has_trips_of(plans, plan)
  require every other in plans { is_plan_for(other, job) }
  claim plans.has(plan)

  prove every other in plans {
    if other.team == plan.team and other.trips == plan.trips { other == plan }
  } by {
    if other.team == plan.team and other.trips == plan.trips { has_one_price(job, other, plan) }
  }
}

spec fn disproves(other: Price, said: Reason, mine: Price) -> Bool {
  match said {
    :cheapest => mine.minutes.high > 600
      or (other.minutes.high <= 600 and other.dollars.high < mine.dollars.high)
    :quickest => other.minutes.high <= 600 or other.minutes.high < mine.minutes.high
    :outdone(_, _) => false
  }
}
