// What stays in sight while the mover works: the running totals, and a warning if a save failed.
import ./survey
import ./wording

pub view TotalsBar() {
  <footer class="totals">
    if survey.is_unsaved {
      <p class="unsaved" role="alert">
        <b>"Your latest changes couldn't be saved."</b>
        " Storage may be full, so don't reload yet."
      </p>
    }
    <dl>
      <div><dt>"Volume"</dt><dd>{wording.volume(survey.total.cubic_feet)}</dd></div>
      <div><dt>"Weight"</dt><dd>{wording.weight(survey.total.pounds)}</dd></div>
      <div><dt>"Cartons"</dt><dd>{survey.total.cartons.with_commas()}</dd></div>
      if survey.comparison?.quoted is some(plan) {
        <div class="team">
          <dt>{plan.team.truck.label}</dt><dd>{wording.trips(plan.trips.size)}</dd>
        </div>
        <div class="team">
          <dt>"{plan.team.movers} movers"</dt><dd>{wording.hours_range(plan.price.minutes)}</dd>
        </div>
        <div class="price">
          <dt>"Estimate"</dt><dd>{wording.money_range(plan.price.dollars)}</dd>
        </div>
      } else {
        <div class="price">
          <dt>"Estimate"</dt>
          <dd>
            if survey.total.pounds == 0 { "None yet" } else { "No quote" }
          </dd>
        </div>
      }
    </dl>
  </footer>
}
