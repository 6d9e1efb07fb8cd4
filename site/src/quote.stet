// The last step: the sheet that the customer gets.
import browser
import icons { Icon }
import locale
import ./charges { Charges }
import ./inventory { Inventory }
import ./job { Access, Job }
import ./manifest
import ./no_quote { NoQuote }
import ./plans { Plan }
import ./survey
import ./terms { terms }
import ./wording

pub view Quote() {
  if survey.comparison is some(comparison) {
    <div class="actions">
      <button on.click={Files.download(File([manifest.spreadsheet(survey.job)], "inventory.csv"))}>
        <Icon name={icons.download}/>"Download inventory"
      </button>
      <button class="primary" on.click={Window.print()}>
        <Icon name={icons.printer}/>"Print"
      </button>
    </div>
    <Sheet job={survey.job} plan={comparison.quoted}/>
  } else {
    <NoQuote job={survey.job}/>
  }
}

view Sheet(job: Job, plan: Plan) {
  <article class="quote">
    <Heading job={job} plan={plan}/>
    <dl class="facts">
      <Door label="From" access={job.origin}/>
      <Door label="To" access={job.destination}/>
      if plan.price.packers is some(hired) {
        <div>
          <dt class="eyebrow">{wording.packing_days(hired.days)}</dt>
          <dd><b>"{hired.count} packers"</b></dd>
          <dd>{wording.hours_range(hired.minutes)}</dd>
        </div>
      }
      <div>
        <dt class="eyebrow">
          if plan.price.packers is none { "The plan" } else { "Moving day" }
        </dt>
        <dd><b>{wording.plan(plan)}</b></dd>
        <dd>
          {wording.hours_range(plan.price.minutes)}
          if not plan.price.fits_in_a_day() { ", which may take over a day" }
        </dd>
      </div>
    </dl>
    <Charges job={job} plan={plan}/>
    <p class="terms muted">{terms(job, plan)}</p>
    <Inventory job={job}/>
  </article>
}

view Heading(job: Job, plan: Plan) {
  var today = locale.local_date(Clock.now())

  <header>
    <div>
      <p class="eyebrow">
        "Moving estimate" if @today is some(day) { " · {locale.date(day)}" }
      </p>
      <h2>
        if job.customer.is_blank() { "Your move" } else { {job.customer} }
      </h2>
      if not job.rates.company.is_blank() { <p class="muted">"Prepared by {job.rates.company}"</p> }
    </div>
    <strong class="range">{wording.money_range(plan.price.dollars)}</strong>
  </header>
}

view Door(label: Str, access: Access) {
  <div>
    <dt class="eyebrow">{label}</dt>
    if not access.address.is_blank() { <dd><b>{access.address}</b></dd> }
    <dd>"{describe_stairs(access)}, {access.carry_feet} ft to the truck"</dd>
  </div>
}

fn describe_stairs(access: Access) -> Text {
  if access.flights == 0 { return "Street level" }
  if access.has_elevator { "By elevator" } else { access.flights.with_noun("flight", "flights") }
}
