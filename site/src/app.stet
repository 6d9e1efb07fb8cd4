import icons { Icon }
import site
import ./totals_bar { TotalsBar }
import ./walkthrough { Walkthrough }

const config = site.Config { base: "./" }

view Page() {
  <div class="page">
    <header class="top">
      <h1><Icon name={icons.package_open}/>"Room by Room"</h1>
    </header>
    <main><Walkthrough/></main>
    <TotalsBar/>
  </div>
}
