// Proves that a team and its number of trips have just one price in a job. The proofs about the
// reason and about what stays behind both rest on that.
part of plans

proof fn has_one_price(job: Job, first: Plan, second: Plan) {
  require is_plan_for(first, job) and is_plan_for(second, job)
  require first.team == second.team and first.trips.size == second.trips.size
  claim first.price == second.price

  // If just one had a packing day, each would be the other way, and so each would beat the other.
  if (first.price.packers is none) != (second.price.packers is none) {
    is_the_other_way(job, first, second)
    is_the_other_way(job, second, first)
  }

  has_one_price_for_its_packers(job, first, second)
}

proof fn is_the_other_way(job: Job, first: Plan, second: Plan) {
  require is_plan_for(second, job)
  require first.team == second.team and first.trips.size == second.trips.size
  require (first.price.packers is none) != (second.price.packers is none)
  claim every other: Price {
    if is_other_way(other, first, job) { other == second.price }
  }

  prove every other: Price {
    if is_other_way(other, first, job) { other == second.price }
  } by {
    if is_other_way(other, first, job) {
      has_one_price_for_its_packers(job, Plan { ..first, price: other }, second)
    }
  }
}

proof fn has_one_price_for_its_packers(job: Job, first: Plan, second: Plan) {
  require is_priced(first, job) and is_priced(second, job)
  require first.team == second.team and first.trips.size == second.trips.size
  require first.price.packers == second.price.packers
  claim first.price == second.price
}
