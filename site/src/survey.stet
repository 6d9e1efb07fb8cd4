// The page's state: the job that's open, and all that follows from it.
import storage
import extra/undo { History }
import ./binder { Binder, Version }
import ./item { Item }
import ./job { Job }
import ./plans
import ./rates { Rates }
import ./room { Floor, Room, RoomKind }
import ./tally

// Undo mustn't erase another tab's work, so a change from outside ends the history.
live saved = storage.slot(
  "estimates",
  Binder { open: Job(Rates {}) },
  area: :unsent,
  shows_notice: false,
  on.outside_change: forget_history(),
)

var history = History<Version>.new(max_steps: 200)
var is_mid_gesture = false
var room_id = 1

pub live job = @saved.value.open
pub live filed = @saved.value.filed
pub live usual_rates = @saved.value.rates
pub live is_unreadable = @saved.is_unreadable
pub live is_unsaved = @saved.has_failed
pub live total = tally.of_job(@job)
pub live comparison = plans.compare(@job)
pub live can_undo = @history.can_undo()
pub live can_redo = @history.can_redo()

// A view that can have a form or a menu open is keyed by this, so that it goes with its estimate.
pub live opening = @saved.value.opening

// The room that the mover is standing in, or the first if that has gone.
pub live room: Room? = @job.room(@room_id) else @job.rooms.first()

pub fn enter_room(id: Int) { @room_id = id }

// Changes the open job, as one step for Undo.
pub fn change_job(make_change: pure fn(edit Job)) {
  save_as_own_undo_step(it => make_change(edit it.job))
}

// For typing and stepping. All the changes until `end_gesture` are one step for Undo, and the page
// calls that whenever the pointer goes down or the focus moves.
pub fn change_job_in_gesture(make_change: pure fn(edit Job)) {
  save_in_gesture(it => make_change(edit it.job))
}

fn save_as_own_undo_step(make_change: pure fn(edit Version)) {
  end_gesture()
  save_in_gesture(make_change)
  end_gesture()
}

// Only a gesture's first change records a step for Undo, so that step takes back the rest too.
fn save_in_gesture(make_change: pure fn(edit Version)) {
  before = @saved.value.version()
  if not save_without_undo_step(make_change) { return }
  if @is_mid_gesture or @saved.value.version() == before { return }
  @history.record(before)
  @is_mid_gesture = true
}

// Every edit, Undo and Redo is saved here. Returns false if another tab had got there first, and
// this one was showing an older version.
fn save_without_undo_step(make_change: pure fn(edit Version)) -> ignorable Bool {
  (shown, shown_opening) = (@saved.value.version(), @opening)
  was_current = @saved.change(it => {
    is_current = it.opening == shown_opening and it.version() == shown
    it.revise(shown_opening, make_change)
    is_current
  })

  if not was_current { forget_history() }
  was_current
}

pub fn end_gesture() { @is_mid_gesture = false }

pub fn change_room(id: Int, make_change: pure fn(edit Room)) {
  change_job(it => it.change_room(id, make_change))
}

pub fn change_item(in_room: Int, id: Int, make_change: pure fn(edit Item)) {
  change_room(in_room, it => it.change_item(id, make_change))
}

// Adds a room, and walks into it.
pub fn add_room(kind: RoomKind, floor: Floor) {
  change_job(it => it.add_room(kind, floor))
  if @job.rooms.last() is some(added) { @room_id = added.id }
}

pub fn set_rates(shown: Rates, typed: Rates) {
  save_as_own_undo_step(it => it.save_rates(shown, typed))
}

pub fn undo_step() {
  var version = @saved.value.version()
  if @history.undo(edit version) { restore(version) }
}

pub fn redo_step() {
  var version = @saved.value.version()
  if @history.redo(edit version) { restore(version) }
}

fn restore(version: Version) {
  shown = @saved.value.version()
  save_without_undo_step(it => if it == shown { it = copy version })
  end_gesture()
}

fn forget_history() {
  @history.clear()
  end_gesture()
}

pub fn start(new_job: Job) { switch_job(it => it.start(new_job)) }

pub fn reopen(filed_job: Job) { switch_job(it => it.reopen(filed_job)) }

fn switch_job(open_other: pure fn(edit Binder)) {
  @saved.change(open_other)
  @room_id = 1
  forget_history()
}

pub fn discard(filed_job: Job) { @saved.change(it => it.discard(filed_job)) }
