// The second step: the stairs and the carry at each home, and the drive between them.
import icons { Icon }
import ./doorway { Doorway }
import ./job { End, max_carry_feet, max_drive_minutes, max_flights }
import ./packing { Service }
import ./survey
import ./tally { free_carry_feet, stretch_feet }
import ./wording
import ./work_chart { WorkChart }

pub view Route() {
  job = survey.job

  <div class="route">
    <Home title="Old home" end={:origin}/>
    <Home title="New home" end={:destination}/>
    <section class="card stack">
      <h2>"The move"</h2>
      <Amount
        name="Drive in minutes"
        measure={:drive}
        amount={job.drive_minutes}
        on.choose={survey.change_job_in_gesture(it => it.drive_minutes = value)}
      >
        "Drive, one way"
      </Amount>
      <label>
        "The crew packs"
        <select
          aria-label="The crew packs"
          value={job.crew_packs}
          on.change={survey.change_job(it => it.crew_packs = value)}
        >
          for choice in Service.all { <option value={choice.name}>{choice.label}</option> }
        </select>
        <small>
          "Breakables are the dish and picture cartons. A room can have its own choice, beside its list."
        </small>
      </label>
      <label>
        <input
          type="checkbox"
          role="switch"
          checked={job.is_new_home_one_level}
          on.change={survey.change_job(it => it.is_new_home_one_level = checked)}
        />
        "The new home is all on one level"
      </label>
      <small class="muted">
        "Stairs inside come from each room's floor. Unless the new home is on one level, things go to the same floor there."
      </small>
    </section>
    <WorkChart work={survey.total.work}/>
  </div>
}

view Home(title: Str, end: End) {
  access = survey.job.access(end)

  <section class="card stack">
    <h2>{title}</h2>
    <Doorway access={access}/>
    <input
      aria-label="{title} address"
      placeholder="Address"
      maxlength="120"
      value={access.address}
      on.input={survey.change_job_in_gesture(it => it.access(end).address = copy value)}
    />
    <Amount
      name="{title} flights"
      measure={:stairs}
      amount={access.flights}
      on.choose={survey.change_job_in_gesture(it => it.access(end).flights = value)}
    >
      "Stairs to the front door"
    </Amount>
    <Amount
      name="{title} carry in feet"
      measure={:carry}
      amount={access.carry_feet}
      on.choose={survey.change_job_in_gesture(it => it.access(end).carry_feet = value)}
    >
      "Carry to the truck"
      if access.carry_feet > free_carry_feet { <span class="badge warning">"Long carry"</span> }
    </Amount>
    <label>
      <input
        type="checkbox"
        role="switch"
        aria-label="{title} has an elevator"
        disabled={access.flights == 0}
        checked={access.has_elevator}
        on.change={survey.change_job(it => it.access(end).has_elevator = checked)}
      />
      "There's an elevator, which counts as one flight"
    </label>
  </section>
}

table Measure | step: Int    | most: Int {
  stairs      | 1            | max_flights
  carry       | stretch_feet | max_carry_feet
  drive       | 5            | max_drive_minutes
}

fn Measure.describe(self, amount: Int) -> Text {
  match self {
    :stairs => amount.with_noun("flight", "flights")
    :carry => "{amount} ft"
    :drive => wording.time(amount)
  }
}

// This isn't a slider, since a browser moves one to any finger that lands on it, even to scroll.
view Amount(name: Str, measure: Measure, amount: Int, children: view(), on.choose: Int) {
  // A saved amount may lie between two steps.
  choices =
    List.filled_by(measure.most + 1, it => it).filter(it => it % measure.step == 0 or it == amount)
  less = choices.last_where(it => it < amount)
  more = choices.first_where(it => it > amount)

  <div class="amount">
    <span>children()</span>
    <button
      class="icon"
      aria-label="Decrease {name}"
      disabled={less is none}
      on.click={on.choose(less else amount)}
    >
      <Icon name={icons.minus}/>
    </button>
    <select aria-label={name} value={amount} on.change={on.choose(value)}>
      for choice in choices {
        <option value="{choice}">{measure.describe(choice)}</option>
      }
    </select>
    <button
      class="icon"
      aria-label="Increase {name}"
      disabled={more is none}
      on.click={on.choose(more else amount)}
    >
      <Icon name={icons.plus}/>
    </button>
  </div>
}
