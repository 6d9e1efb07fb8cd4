// The second step: the stairs and the carry at each home, and the drive between them.
import ./doorway { Doorway }
import ./job { End, max_carry_feet, max_drive_minutes, max_flights }
import ./packing { Service }
import ./survey
import ./tally { free_carry_feet, stretch_feet }
import ./wording
import ./work_chart { WorkChart }

pub view Route() {
  job = survey.job

  <div class="route">
    <Home title="Old home" end={:origin}/>
    <Home title="New home" end={:destination}/>
    <section class="card stack">
      <h2>"The move"</h2>
      <label>
        <span>"Drive, one way" <b>{wording.time(job.drive_minutes)}</b></span>
        <input
          type="range"
          aria-label="Drive in minutes"
          min="0"
          max={max_drive_minutes}
          step="5"
          value={job.drive_minutes}
          on.input={survey.adjust(it => it.drive_minutes = value)}
        />
      </label>
      <label>
        "The crew packs"
        <select
          aria-label="The crew packs"
          value={job.crew_packs}
          on.change={survey.change(it => it.crew_packs = value)}
        >
          for choice in Service.all { <option value={choice.name}>{choice.label}</option> }
        </select>
        <small>
          "Breakables are the dish and picture cartons. A room can have its own choice, beside its list."
        </small>
      </label>
      <label>
        <input
          type="checkbox"
          role="switch"
          checked={job.is_new_home_one_level}
          on.change={survey.change(it => it.is_new_home_one_level = checked)}
        />
        "The new home is all on one level"
      </label>
      <small class="muted">
        "Stairs inside come from each room's floor. Unless the new home is on one level, things go to the same floor there."
      </small>
    </section>
    <WorkChart work={survey.total.work}/>
  </div>
}

view Home(title: Str, end: End) {
  access = survey.job.access(end)

  <section class="card stack">
    <h2>{title}</h2>
    <Doorway access={access}/>
    <input
      aria-label="{title} address"
      placeholder="Address"
      maxlength="120"
      value={access.address}
      on.input={survey.adjust(it => it.access(end).address = copy value)}
    />
    <label>
      <span>"Stairs to the front door" <b>{access.flights.with_noun("flight", "flights")}</b></span>
      <input
        type="range"
        aria-label="{title} flights"
        min="0"
        max={max_flights}
        value={access.flights}
        on.input={survey.adjust(it => it.access(end).flights = value)}
      />
    </label>
    <label>
      <span>
        "Carry to the truck"
        if access.carry_feet > free_carry_feet { <span class="badge warning">"Long carry"</span> }
        <b>"{access.carry_feet} ft"</b>
      </span>
      <input
        type="range"
        aria-label="{title} carry in feet"
        min="0"
        max={max_carry_feet}
        step={stretch_feet}
        value={access.carry_feet}
        on.input={survey.adjust(it => it.access(end).carry_feet = value)}
      />
    </label>
    <label>
      <input
        type="checkbox"
        role="switch"
        aria-label="{title} has an elevator"
        disabled={access.flights == 0}
        checked={access.has_elevator}
        on.change={survey.change(it => it.access(end).has_elevator = checked)}
      />
      "There's an elevator, which counts as one flight"
    </label>
  </section>
}
