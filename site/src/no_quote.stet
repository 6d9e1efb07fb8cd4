// Says why a job has no plan, and what to do about that.
import ./crew
import ./drawings { Picture }
import ./job { Job }
import ./loading
import ./wording

pub view NoQuote(job: Job) {
  (title, advice) = explain(job)

  <div class="empty no-quote">
    <Picture article={:stock(:odds_and_ends)}/>
    <h2>{title}</h2>
    <p>{advice}</p>
  </div>
}

fn explain(job: Job) -> (Text, Text) {
  if crew.heavy_item(job) is some(heavy) {
    if heavy.movers_needed > crew.largest {
      return (
        "This needs riggers",
        "{heavy.article.name()} weighs {wording.weight(heavy.article.pounds())}, which is more than {crew.largest} movers can lift. Mark it as staying behind to quote the rest.",
      )
    }

    if heavy.movers_needed > job.movers_free {
      return (
        "Not enough movers free",
        "{wording.needs_movers(heavy)}, and only {job.movers_free} are free. Raise Movers free in Truck & crew, or mark it as staying behind to quote the rest.",
      )
    }
  }

  if loading.misfit(job, job.rates.large) is some(bulky) {
    return (
      "Neither truck will do",
      "{bulky.name()} is too much for the large truck. Mark it as staying behind to quote the rest.",
    )
  }

  ("Nothing to move yet", "Go to Rooms, and tap what's going on the truck.")
}
