// The first step, where the mover goes from room to room.
import ./survey
import ./tiles { Tiles }

pub view Walkthrough() {
  <div class="walkthrough">
    if survey.room is some(room) {
      <section class="catalog stack">
        <header class="row">
          <hgroup>
            <h2>{room.name}</h2>
            <p>"{room.floor.label} · tap each thing that you see"</p>
          </hgroup>
        </header>
        <Tiles key={room.id} room={room}/>
      </section>
    }
  </div>
}
