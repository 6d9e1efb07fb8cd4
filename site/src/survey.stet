// The page's state: the job that's open, and all that follows from it.
import storage
import ./binder { Binder }
import ./item { Item }
import ./job { Job }
import ./plans
import ./rates { Rates }
import ./room { Floor, Room, RoomKind }
import ./tally

live saved = storage.slot("estimates", Binder { open: Job(Rates {}) }, area: :unsent)
var room_id = 1

pub live job = @saved.value.open
pub live filed = @saved.value.filed
pub live usual_rates = @saved.value.rates
pub live total = tally.of_job(@job)
pub live comparison = plans.compare(@job)

// The room that the mover is standing in, or the first if that has gone.
pub live room: Room? = @job.room(@room_id) else @job.rooms.first()

pub fn enter_room(id: Int) { @room_id = id }

pub fn change(make_change: pure fn(edit Job)) { @saved.change(it => make_change(edit it.open)) }

pub fn change_room(id: Int, make_change: pure fn(edit Room)) {
  change(it => it.change_room(id, make_change))
}

pub fn change_item(in_room: Int, id: Int, make_change: pure fn(edit Item)) {
  change_room(in_room, it => it.change_item(id, make_change))
}

// Adds a room, and walks into it.
pub fn add_room(kind: RoomKind, floor: Floor) {
  change(it => it.add_room(kind, floor))
  if @job.rooms.last() is some(added) { @room_id = added.id }
}

pub fn start(new_job: Job) {
  @saved.change(it => it.start(new_job))
  @room_id = 1
}

pub fn reopen(filed_job: Job) {
  @saved.change(it => it.reopen(filed_job))
  @room_id = 1
}

pub fn discard(filed_job: Job) { @saved.change(it => it.discard(filed_job)) }

pub fn set_rates(rates: Rates) {
  change(it => it.rates = copy rates)
  @saved.change(it => it.rates = copy rates)
}
