// The list of saved estimates.
import icons { Icon }
import widgets/dialog
import ./job { Job }
import ./sample
import ./survey
import ./tally
import ./wording

pub view Estimates(on.start, on.close) {
  fn start(job: Job) {
    survey.start(job)
    on.start()
    on.close()
  }

  fn reopen(job: Job) {
    survey.reopen(job)
    on.close()
  }

  <dialog.Dialog aria-label="Your estimates" on.close={on.close()}>
    <div class="stack">
      <hgroup>
        <h2>"Your estimates"</h2><p>"They're kept in this browser, and go nowhere else."</p>
      </hgroup>
      <ul class="list" tabindex="-1">
        <li><Summary job={survey.job}/><span class="badge primary">"Open now"</span></li>
        for at, job in survey.filed key at {
          <li>
            <Summary job={job}/>
            <button aria-label="Open {title(job)}" on.click={reopen(job)}>"Open"</button>
            <button class="ghost icon" aria-label="Delete {title(job)}" on.click={discard(job)}>
              <Icon name={icons.trash_2}/>
            </button>
          </li>
        }
      </ul>
      <div class="row">
        <button class="primary" on.click={start(Job(survey.usual_rates))}>"New estimate"</button>
        <button on.click={start(sample.home(survey.usual_rates))}>"Sample home"</button>
        <button class="ghost end" on.click={on.close()}>"Close"</button>
      </div>
    </div>
  </dialog.Dialog>
}

action discard(job: Job) {
  skip if running

  if await dialog.confirm(
    "Delete the estimate for {title(job)}?",
    accept: "Delete",
    is_destructive: true,
  ) {
    survey.discard(job)
  }
}

view Summary(job: Job) {
  <div>
    <b>{title(job)}</b>
    <small>
      "{job.rooms.size.with_noun("room", "rooms")} · {wording.volume(tally.of_job(job).cubic_feet)}"
    </small>
  </div>
}

fn title(job: Job) -> Text {
  if job.customer.is_blank() { "Unnamed customer" } else { job.customer }
}
