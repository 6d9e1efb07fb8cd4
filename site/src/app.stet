import icons { Icon }
import site
import widgets/dialog
import widgets/tabs
import ./estimates { Estimates }
import ./quote { Quote }
import ./rates_form { RatesForm }
import ./route { Route }
import ./totals_bar { TotalsBar }
import ./trucks { Trucks }
import ./walkthrough { Walkthrough }

const config = site.Config { base: "./" }

table Step | label: Str {
  rooms    | "Rooms"
  route    | "Stairs & route"
  trucks   | "Truck & crew"
  quote    | "Quote"
}

var step = Step.rooms

view Page() {
  <div class="page">
    <header class="top">
      <h1><Icon name={icons.package_open}/>"Room by Room"</h1>
      <tabs.Tabs
        id="steps"
        class="steps"
        aria-label="Steps"
        items={Step.all}
        selected={@step}
        on.select={@step = value}
      >
        view label(each_step) { {each_step.label} }
      </tabs.Tabs>
      <Tools/>
    </header>
    <main>
      <tabs.Panel id="steps" class="panel">
        match @step {
          :rooms => <Walkthrough/>
          :route => <Route/>
          :trucks => <Trucks/>
          :quote => <Quote/>
        }
      </tabs.Panel>
    </main>
    <TotalsBar/>
    <dialog.ConfirmDialog/>
  </div>
}

view Tools() {
  var shows_estimates = false
  var shows_rates = false

  <div class="tools">
    <button class="ghost" aria-label="Rates" on.click={@shows_rates = true}>
      <Icon name={icons.circle_dollar_sign}/>
      <span class="wide-only">"Rates"</span>
    </button>
    <button class="ghost" aria-label="Estimates" on.click={@shows_estimates = true}>
      <Icon name={icons.folder_open}/>
      <span class="wide-only">"Estimates"</span>
    </button>
  </div>
  if @shows_rates { <RatesForm on.close={@shows_rates = false}/> }
  if @shows_estimates {
    <Estimates on.start={@step = :rooms} on.close={@shows_estimates = false}/>
  }
}
