import icons { Icon }
import site
import widgets/tabs
import ./route { Route }
import ./totals_bar { TotalsBar }
import ./walkthrough { Walkthrough }

const config = site.Config { base: "./" }

table Step | label: Str {
  rooms    | "Rooms"
  route    | "Stairs & route"
}

var step = Step.rooms

view Page() {
  <div class="page">
    <header class="top">
      <h1><Icon name={icons.package_open}/>"Room by Room"</h1>
      <tabs.Tabs
        id="steps"
        class="steps"
        aria-label="Steps"
        items={Step.all}
        selected={@step}
        on.select={@step = value}
      >
        view label(each_step) { {each_step.label} }
      </tabs.Tabs>
    </header>
    <main>
      <tabs.Panel id="steps" class="panel">
        match @step {
          :rooms => <Walkthrough/>
          :route => <Route/>
        }
      </tabs.Panel>
    </main>
    <TotalsBar/>
  </div>
}
