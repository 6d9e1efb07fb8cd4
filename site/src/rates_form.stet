// Where a company enters its own rates and trucks.
import widgets/dialog
import ./rates { Truck, TruckSize }
import ./survey

pub view RatesForm(on.close) {
  var shown = survey.job.rates
  var draft = survey.job.rates

  fn save() {
    survey.set_rates(@shown, @draft)
    on.close()
  }

  <dialog.AlertDialog aria-label="Rates and trucks" on.close={on.close()}>
    <form on.submit={save()}>
      <hgroup>
        <h2>"Rates and trucks"</h2>
        <p>
          "These are this estimate's rates. Only the fields that you change also reach new "
          "estimates. Your other estimates keep theirs."
        </p>
      </hgroup>
      <div class="pairs">
        <label class="company">"Company" <input maxlength="80" value={edit @draft.company}/></label>
        <label>
          "Each mover, $ an hour"
          <input required inputmode="numeric" value={edit @draft.mover_hourly}/>
        </label>
        <label>
          "Packing day, $ a day"
          <input required inputmode="numeric" value={edit @draft.packing_day}/>
        </label>
      </div>
      <TruckFields size={:large} truck={edit @draft.large}/>
      <TruckFields size={:small} truck={edit @draft.small}/>
      <footer>
        <button type="button" on.click={on.close()}>"Cancel"</button>
        <button class="primary">"Save"</button>
      </footer>
    </form>
  </dialog.AlertDialog>
}

view TruckFields(size: TruckSize, edit truck: Truck) {
  <fieldset class="pairs">
    <legend class="eyebrow">{size.label}</legend>
    <label>
      "Usable cubic feet"
      <input
        aria-label="{size.label} usable cubic feet"
        required
        inputmode="numeric"
        value={edit @truck.cubic_feet}
      />
    </label>
    <label>
      "Payload in pounds"
      <input
        aria-label="{size.label} payload in pounds"
        required
        inputmode="numeric"
        value={edit @truck.pounds}
      />
    </label>
    <label>
      "$ a move"
      <input
        aria-label="{size.label} $ a move"
        required
        inputmode="numeric"
        value={edit @truck.fee}
      />
    </label>
    <label>
      "$ an hour"
      <input
        aria-label="{size.label} $ an hour"
        required
        inputmode="numeric"
        value={edit @truck.hourly}
      />
    </label>
  </fieldset>
}
