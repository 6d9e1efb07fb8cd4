// Adding a room, and renaming, moving or removing one.
import widgets/dialog
import widgets/toasts
import ./drawings { Picture }
import ./merging
import ./room { Floor, Room, RoomKind }
import ./suggestions
import ./survey

pub view AddRoom(on.close) {
  // The next room is most likely on the floor that the mover is on.
  var floor: Floor = survey.room?.floor else :ground

  fn add(kind: RoomKind) {
    survey.add_room(kind, @floor)
    on.close()
  }

  <dialog.Dialog aria-label="New room" on.close={on.close()}>
    <div class="stack">
      <h2>"Which room is next?"</h2>
      <FloorField floor={edit @floor}/>
      <div class="kinds">
        for kind in RoomKind.all {
          <button on.click={add(kind)}>
            <Picture article={:stock(suggestions.usual_in(kind)[0])}/>{kind.label}
          </button>
        }
      </div>
      <button class="ghost" on.click={on.close()}>"Cancel"</button>
    </div>
  </dialog.Dialog>
}

pub view EditRoom(room: Room, on.close) {
  var first_shown = room
  var name = room.name
  var floor = room.floor

  fn save(shown: Room, new_name: Text, new_floor: Floor) {
    survey.change_room(room.id, it => {
      it.name = merging.field(shown.name, new_name, it.name)
      it.floor = merging.field(shown.floor, new_floor, it.floor)
    })

    on.close()
  }

  fn remove(id: Int) {
    on.close()
    survey.change_job(job => job.rooms.retain(other => other.id != id))

    // If another tab saved first, this may have removed nothing, and can't be undone.
    if survey.can_undo { toasts.show("{room.name} was removed. Undo brings it back.") }
  }

  <dialog.AlertDialog aria-label="This room" on.close={on.close()}>
    <form on.submit={save(@first_shown, @name.trim(), @floor)}>
      <h2>"Edit this room"</h2>
      <label>"Name" <input maxlength="40" value={edit @name}/></label>
      <FloorField floor={edit @floor}/>
      <footer>
        <button type="button" class="ghost danger" on.click={remove(room.id)}>"Remove room"</button>
        <button type="button" on.click={on.close()}>"Cancel"</button>
        <button class="primary" disabled={@name.is_blank()}>"Save"</button>
      </footer>
    </form>
  </dialog.AlertDialog>
}

view FloorField(edit floor: Floor) {
  <label>
    "Floor"
    <select aria-label="Floor" value={edit @floor}>
      for choice in Floor.all { <option value={choice.name}>{choice.label}</option> }
    </select>
    <small>"The ground floor is the one with the home's own front door."</small>
  </label>
}
