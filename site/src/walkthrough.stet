// The first step, where the mover goes from room to room.
import icons { Icon }
import ./binder
import ./house { House }
import ./item_list { ItemList }
import ./jump { Jump }
import ./room { Room }
import ./room_dialogs { AddRoom, EditRoom }
import ./sample
import ./survey
import ./tiles { Tiles }

pub view Walkthrough() {
  var is_adding_room = false

  <div class="walkthrough">
    <section class="home stack">
      <input
        class="customer"
        aria-label="Customer"
        placeholder="Whose home is this?"
        maxlength="80"
        value={survey.job.customer}
        on.input={survey.change_job_in_gesture(it => it.customer = copy value)}
      />
      <House on.enter={enter(value)}/>
      <div class="row">
        <button on.click={@is_adding_room = true}><Icon name={icons.plus}/>"Add a room"</button>
        if binder.is_blank(survey.job) {
          <button class="link end" on.click={survey.start(sample.home(survey.usual_rates))}>
            "See a sample home"
          </button>
        }
      </div>
      if binder.is_blank(survey.job) {
        <p class="muted wide-only">
          "Walk through the home and tap what's in each room. The cartons, the truck, the crew "
          "and the price are worked out as you go."
        </p>
      }
    </section>
    if survey.room is some(room) {
      <Catalog key={room.id} room={room}/>
      <ItemList key={room.id} room={room}/>
    } else {
      <p class="empty">"This home has no rooms yet. Add one to start the inventory."</p>
    }
  </div>
  if @is_adding_room { <AddRoom on.close={@is_adding_room = false}/> }
}

// On a phone the catalog is below the house, and may be out of sight.
fn enter(room_id: Int) {
  survey.enter_room(room_id)
  jump.scroll_on_phone("catalog")
}

view Catalog(room: Room) {
  var is_editing = false

  <section id="catalog" class="catalog stack" tabindex="-1">
    <header class="row">
      <hgroup>
        <h2>{room.name}</h2>
        <p>"{room.floor.label} · tap what you see"</p>
      </hgroup>
      <button class="ghost end" aria-label="Edit room" on.click={@is_editing = true}>
        <Icon name={icons.pencil}/>"Edit"
      </button>
    </header>
    <Tiles room={room}/>
    <Jump to="room-list" label="Room's list" is_down={true}/>
  </section>
  if @is_editing { <EditRoom room={room} on.close={@is_editing = false}/> }
}
