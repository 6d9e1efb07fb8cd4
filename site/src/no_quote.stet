// Says why a job has no plan, and what to do about that.
import ./crew
import ./drawings { Picture }
import ./job { Job }
import ./loading
import ./wording

pub view NoQuote(job: Job) {
  (title, advice) = explain(job)

  <div class="empty no-quote">
    <Picture article={:stock(:odds_and_ends)}/>
    <h2>{title}</h2>
    <p>{advice}</p>
  </div>
}

fn explain(job: Job) -> (Text, Text) {
  if crew.needed(job) > crew.largest and crew.heaviest(job) is some(heavy) {
    return (
      "This needs riggers",
      "{heavy.name()} weighs {wording.weight(heavy.pounds())}, which is more than {crew.largest} movers can lift. Mark it as staying behind to quote the rest.",
    )
  }

  if crew.needed(job) > job.movers_free and crew.heaviest(job) is some(heavy) {
    return (
      "Not enough movers free",
      "{heavy.name()} ({wording.weight(heavy.pounds())}) needs at least {crew.needed(job)} movers, and only {job.movers_free} are free. Raise Movers free in Truck & crew, or mark it as staying behind to quote the rest.",
    )
  }

  if loading.misfit(job, job.rates.large) is some(bulky) {
    return (
      "Neither truck will do",
      "{bulky.name()} is too much for the large truck. Mark it as staying behind to quote the rest.",
    )
  }

  ("Nothing to move yet", "Go to Rooms, and tap what's going on the truck.")
}
