import icons { Icon }
import site
import widgets/dialog
import widgets/shortcuts
import widgets/tabs
import widgets/toasts
import widgets/tooltips
import ./estimates { Estimates }
import ./quote { Quote }
import ./rates_form { RatesForm }
import ./route { Route }
import ./survey
import ./totals_bar { TotalsBar }
import ./trucks { Trucks }
import ./walkthrough { Walkthrough }

// Undo can't bring back a deleted estimate, so no handler may delete one without asking.
claim before survey.discard(_) { dialog.confirm returned true }

const config = site.Config { base: "./" }

pub table Step | label: Str {
  rooms        | "Rooms"
  route        | "Stairs & route"
  trucks       | "Truck & crew"
  quote        | "Quote"
}

type Shortcut = undo | redo

const commands: List<shortcuts.Command<Shortcut>> = [
  shortcuts.Command { id: Shortcut.undo, label: "Undo", keys: "mod+z" },
  shortcuts.Command { id: Shortcut.redo, label: "Redo", keys: "mod+shift+z" },
]

var step = Step.rooms
var listener = shortcuts.Listener()

fn go_to(next: Step) {
  @step = next
  Window.scroll_to("page")
}

fn press(key: KeyEvent) {
  shortcut = @listener.press(key, commands) else return
  match shortcut {
    :undo => survey.undo_step()
    :redo => survey.redo_step()
  }
}

view Page() {
  <div
    id="page"
    class="page"
    class.has-warning={survey.is_unsaved}
    on.keydown={press(event)}
    on.pointerdown={survey.end_gesture()}
    on.focusout={survey.end_gesture()}
  >
    <header class="top">
      <h1><Icon name={icons.package_open}/>"Room by Room"</h1>
      <tabs.Tabs
        id="steps"
        class="steps"
        aria-label="Steps"
        items={Step.all}
        selected={@step}
        on.select={go_to(value)}
      >
        view label(each_step) { {each_step.label} }
      </tabs.Tabs>
      <Tools/>
    </header>
    <main>
      if survey.is_unreadable {
        <p class="alert warning" role="alert">"Your saved estimates couldn't be read."</p>
      }
      <tabs.Panel id="steps" class="panel"><CurrentStep key={survey.opening}/></tabs.Panel>
    </main>
    <TotalsBar/>
    <dialog.ConfirmDialog/>
    <toasts.ToastList/>
    <tooltips.Tooltips/>
  </div>
}

view CurrentStep() {
  match @step {
    :rooms => <Walkthrough/>
    :route => <Route/>
    :trucks => <Trucks/>
    :quote => <Quote/>
  }
}

view Tools() {
  var shows_estimates = false

  <div class="tools">
    <button
      class="ghost icon"
      aria-label="Undo"
      data-tip="Undo"
      disabled={not survey.can_undo}
      on.click={survey.undo_step()}
    >
      <Icon name={icons.undo_2}/>
    </button>
    <button
      class="ghost icon"
      aria-label="Redo"
      data-tip="Redo"
      disabled={not survey.can_redo}
      on.click={survey.redo_step()}
    >
      <Icon name={icons.redo_2}/>
    </button>
    <RatesButton key={survey.opening}/>
    <button class="ghost" aria-label="Estimates" on.click={@shows_estimates = true}>
      <Icon name={icons.folder_open}/>
      <span class="wide-only">"Estimates"</span>
    </button>
  </div>
  if @shows_estimates {
    <Estimates on.start={go_to(:rooms)} on.close={@shows_estimates = false}/>
  }
}

view RatesButton() {
  var shows_form = false

  <button class="ghost" aria-label="Rates" on.click={@shows_form = true}>
    <Icon name={icons.circle_dollar_sign}/>
    <span class="wide-only">"Rates"</span>
  </button>
  if @shows_form { <RatesForm on.close={@shows_form = false}/> }
}
