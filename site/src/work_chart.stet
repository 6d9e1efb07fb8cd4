// Shows how much of the work comes from stairs, long carries, packing and the rest.
import ./tally { Work }
import ./wording

pub view WorkChart(work: Work) {
  <section class="card stack">
    <hgroup>
      <h2>"Where the time goes"</h2>
      <p>"As if one mover did it all, and without the driving."</p>
    </hgroup>
    <ul class="work">
      <Bar label="Loading and unloading" seconds={work.carrying} work={work}/>
      <Bar label="Packing cartons" seconds={work.packing} work={work}/>
      <Bar label="Taking apart, rebuilding" seconds={work.teardown} work={work}/>
      <Bar label="Stairs" seconds={work.stairs} work={work}/>
      <Bar label="Long carries" seconds={work.long_carry} work={work}/>
    </ul>
  </section>
}

view Bar(label: Str, seconds: Int, work: Work) {
  <li>
    <span>{label}</span>
    <span class="track"><span style.width="{100 * seconds / max(work.seconds(), 1)}%"></span></span>
    <b>{wording.time(seconds.ceil_div(60))}</b>
  </li>
}
