// The third step, which sets the two trucks side by side with each size of crew.
import icons { Icon }
import ./convoy { Convoy, Legend }
import ./crew { working_day_minutes }
import ./job { Team }
import ./loading
import ./no_quote { NoQuote }
import ./packing { Timing }
import ./plans { Comparison, Plan, Reason }
import ./rates { TruckSize }
import ./survey
import ./wording

pub view Trucks() {
  // With too few free there's no plan, and the choice has to stay in reach then.
  <MoversFree/>
  if survey.comparison is some(comparison) {
    <div class="trucks">
      <Verdict comparison={comparison}/>
      for size in TruckSize.all { <TruckCard size={size} comparison={comparison}/> }
    </div>
  } else {
    <NoQuote job={survey.job}/>
  }
}

view MoversFree() {
  <div class="free">
    <p class="eyebrow">"Movers free"</p>
    <div class="segmented" role="group" aria-label="Movers free">
      for count in crew.smallest..=crew.largest {
        <button
          aria-pressed={count == survey.job.movers_free}
          on.click={survey.change_job(job => job.movers_free = count)}
        >
          "{count}"
        </button>
      }
    </div>
  </div>
}

view Verdict(comparison: Comparison) {
  best = comparison.recommended

  <header class="verdict">
    <p class="eyebrow">
      "Recommended" if best.price.packers is not none { ", with packing beforehand" }
    </p>
    <h2>{wording.plan(best)}</h2>
    <Why comparison={comparison}/>
    if survey.job.preferred is some(pick) and pick != best.team {
      <PickNotice pick={pick} comparison={comparison}/>
    }
    <When comparison={comparison}/>
    <Legend rooms={survey.job.rooms}/>
  </header>
}

// The reason for the recommendation, and then whatever ruled out larger or smaller crews.
view Why(comparison: Comparison) {
  free = survey.job.movers_free

  <p class="muted reason">
    {reason_in_words(comparison.reason(survey.job), comparison.recommended)}
    if free < crew.largest { " Only {free} movers are free." }
    if crew.heavy_item(survey.job) is some(heavy) { " {wording.needs_movers(heavy)}." }
  </p>
}

fn reason_in_words(reason: Reason, recommended: Plan) -> Text {
  day = "{working_day_minutes / 60}-hour day"
  match reason {
    :cheapest => "It's the cheapest way to finish in a {day}."
    :quickest => "Nothing is sure to finish in a {day}, and this is the quickest."
    :outdone(timing, other) => {
      figures =
        "{wording.hours_range(other.price.minutes)} at {wording.money_range(other.price.dollars)}"
      if recommended.price.fits_in_a_day() {
        "This finishes in a {day}. Choose {timing.label} to do so for less: {figures}."
      } else if other.price.fits_in_a_day() {
        "This may run past a {day}. Choose {timing.label} to finish within one: {figures}."
      } else {
        "This may run past a {day}. Choose {timing.label} for a shorter moving day: {figures}."
      }
    }
  }
}

// Says what became of a pick that isn't the recommended team.
view PickNotice(pick: Team, comparison: Comparison) {
  is_quoted = pick == comparison.quoted.team

  // More movers are no help to a truck that can't hold one of the pieces.
  is_truck_offered = comparison.plans.any(plan => plan.team.truck == pick.truck)
  is_waiting_for_movers = pick.movers > survey.job.movers_free and is_truck_offered

  <p class="alert pick" class.warning={not is_quoted} role="status">
    <span>
      if is_quoted {
        "The quote uses your pick: {wording.plan(comparison.quoted)}."
      } else if is_waiting_for_movers {
        "Your pick of the {pick.truck.name} truck with {pick.movers} movers isn't used until enough are free, so the quote uses the recommended plan."
      } else {
        "The team that you picked can't do this move any more, so the quote uses the recommended one."
      }
    </span>
    <button class="small" on.click={survey.change_job(job => job.preferred = none)}>
      "Drop my pick"
    </button>
  </p>
}

view When(comparison: Comparison) {
  // The packers are the same in every plan that has them.
  hired = comparison.plans.filter_map(plan => plan.price.packers).first()

  <div class="when">
    <p class="eyebrow">"When the crew packs"</p>
    <div class="segmented" role="group" aria-label="When the crew packs">
      for choice in Timing.all {
        <button
          aria-pressed={choice == survey.job.timing}
          on.click={survey.change_job(job => job.timing = choice)}
        >
          {choice.label}
        </button>
      }
    </div>
    <p class="muted">
      if hired is some(packers) {
        "Packing beforehand takes {wording.packers(packers)}. The hours below are moving day's."
      } else if survey.total.early_packing == 0 {
        "The crew has nothing to pack beforehand, so there's no packing day."
      } else {
        "No plan has a packing day."
      }
    </p>
  </div>
}

view TruckCard(size: TruckSize, comparison: Comparison) {
  truck = survey.job.rates.truck(size)
  any_plan: read Plan? = comparison.plans.first_where(plan => plan.team.truck == size)

  <section class="card stack truck-{size.name}">
    <hgroup>
      <h3>
        {size.label} if any_plan is some(plan) { ", {wording.trips(plan.trips.size)}" }
      </h3>
      <p>"Holds {wording.volume(truck.cubic_feet)} and {wording.weight(truck.pounds)}"</p>
    </hgroup>
    if any_plan is some(plan) {
      <Convoy trips={plan.trips}/>
      <div class="crews" role="group" aria-label="Crews for the {size.name} truck">
        for movers in crew.smallest..=crew.largest {
          <CrewChoice team={Team { truck: size, movers }} comparison={comparison}/>
        }
      </div>
      <small class="muted">
        "Each includes {wording.time(plan.price.road_minutes)} of driving and parking."
      </small>
    } else if loading.misfit(survey.job, truck) is some(bulky) {
      <p class="empty">"{bulky.name()} is too much for this truck."</p>
    }
  </section>
}

view CrewChoice(team: Team, comparison: Comparison) {
  offered: read Plan? = comparison.plans.first_where(plan => plan.team == team)
  is_recommended = team == comparison.recommended.team

  // Picking the recommended team goes back to following the recommendation.
  pick: Team? = if is_recommended { none } else { team }

  <button
    class="plain crew"
    disabled={offered is none}
    aria-pressed={team == comparison.quoted.team}
    on.click={survey.change_job(job => job.preferred = pick)}
  >
    <span class="who">
      <b>"{team.movers} movers"</b>
      <span class="people">
        for _ in 0..team.movers { <Icon name={icons.user_round}/> }
      </span>
    </span>
    if offered is some(plan) {
      <Hours plan={plan} comparison={comparison}/>
      <span class="cost">
        <b>{wording.money_range(plan.price.dollars)}</b>
        if plan.price.packers is some(hired) {
          <span class="badge packing-day">{wording.packing_days(hired.days)}</span>
        }
        if is_recommended { <span class="badge primary">"Recommended"</span> }
      </span>
    } else if team.movers > survey.job.movers_free {
      <span class="refusal">"Not enough movers free"</span>
    } else {
      <span class="refusal">"Too few for the heaviest item"</span>
    }
  </button>
}

view Hours(plan: Plan, comparison: Comparison) {
  minutes = plan.price.minutes
  longest = comparison.plans.map(other => other.price.minutes.high).max() else minutes.high

  <span class="hours">
    <span>
      {wording.hours_range(minutes)}
      if not plan.price.fits_in_a_day() { <small class="warning">" may take over a day"</small> }
    </span>
    <span class="track">
      <span style.width="{100 * minutes.low / longest}%"></span>
      <span class="maybe" style.width="{100 * (minutes.high - minutes.low) / longest}%"></span>
    </span>
  </span>
}
