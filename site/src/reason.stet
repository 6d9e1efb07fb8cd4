// What can truly be said for the recommended plan, given the other choices of when to pack.
part of plans

pub type Reason =
  // It fits in a day, and nothing that does costs less.
  | cheapest
  // Nothing fits in a day, and nothing is quicker.
  | quickest

pub fn Comparison.reason(self) -> Reason {
  if @recommended.fits_in_a_day() { :cheapest } else { :quickest }
}

// No team, with any choice of when to pack, proves "cheapest", "quickest" or "nothing fits" wrong.
pub proof fn no_choice_disproves_the_reason(job: Job, timing: Timing) {
  claim if compare(job) returns some(found)
      and found.reason() returns said
      and compare(Job { ..job, timing }) returns some(other) {
    every plan in other.plans { not disproves(plan.price, said, found.recommended.price) }
  }
}

spec fn disproves(other: Price, said: Reason, mine: Price) -> Bool {
  match said {
    :cheapest => mine.minutes.high > 600
      or (other.minutes.high <= 600 and other.dollars.high < mine.dollars.high)
    :quickest => other.minutes.high <= 600 or other.minutes.high < mine.minutes.high
  }
}
