// Proves that the number of movers free limits each plan's crews, and that six free limit nothing.
part of plans

spec fn sends_at_most(plan: Plan, people: Int) -> Bool {
  plan.team.movers <= people and (plan.price.packers?.count else 0) <= people
}

// No quote has more movers, or more packers, than are free, whatever the mover picked.
pub proof fn only_the_free_are_sent(job: Job) {
  claim if compare(job) returns some(found) {
    sends_at_most(found.quoted, job.movers_free)
      and sends_at_most(found.recommended, job.movers_free)
      and every plan in found.plans { sends_at_most(plan, job.movers_free) }
  }
}

// These are the rules for crews and packers from before the mover could say how many are free.
pub proof fn six_free_hold_nothing_back(job: Job) {
  require job.movers_free == 6
  claim if compare(job) returns answer {
    (answer is not none)
      == ((can_take(job, :large) or can_take(job, :small)) and crew.can_lift_everything(6, job))
  }

  claim if compare(job) returns some(found) {
    every size: TruckSize {
      every movers: Int {
        offers(found.plans, size, movers)
          == (can_take(job, size) and 2 <= movers <= 6 and crew.can_lift_everything(movers, job))
      }
    }
  }

  claim if compare(job) returns some(found) {
    every plan in found.plans {
      if plan.price.packers is some(hired) {
        (hired.minutes.high <= 600 or hired.count == 6) and every fewer in 2..hired.count {
          packers.packing_minutes(job, fewer, pricing.slow_day) > 600
        }
      }
    }
  }
}
