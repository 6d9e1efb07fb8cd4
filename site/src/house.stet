// The customer's home as a doll's house, which fills up as the mover taps.
import ./drawings { Picture }
import ./room { Floor, Room }
import ./room_color { room_color }
import ./survey
import ./tally
import ./wording

pub view House(on.enter: Int) {
  <div class="house" role="group" aria-label="The house">
    <div class="above-ground">
      <svg class="roof" viewBox="0 0 300 56" aria-hidden="true">
        <path d="M220 40V8h20v40z" fill="#a9714b"/>
        <path d="M2 55L150 2l148 53z" fill="#c8603f"/>
        <circle cx="150" cy="33" r="10" fill="#fdf6e7"/>
        <path d="M150 23v20M140 33h20"/>
      </svg>
      for floor in Floor.all if floor != :basement {
        <Storey floor={floor} on.enter={on.enter(value)}/>
      }
    </div>
    <div class="below-ground"><Storey floor={:basement} on.enter={on.enter(value)}/></div>
  </div>
}

view Storey(floor: Floor, on.enter: Int) {
  rooms = survey.job.rooms.filter(room => room.floor == floor)

  if rooms.is_empty() and floor != :ground { return }
  <div class="storey" role="group" aria-label={floor.label}>
    <div class="rooms">
      for room in rooms { <RoomButton room={room} on.enter={on.enter(room.id)}/> }
    </div>
    <small class="slab">{floor.label}</small>
  </div>
}

view RoomButton(room: Room, on.enter) {
  <button
    class="plain room"
    style.--room={room_color(room.id)}
    aria-label="Go to {room.name}"
    aria-pressed={survey.room?.id == some(room.id)}
    on.click={on.enter()}
  >
    <span class="sign">
      <b>{room.name}</b>
      if not room.items.is_empty() {
        <small>{wording.volume(tally.of_room(survey.job, room).cubic_feet)}</small>
      }
    </span>
    <span class="furniture">
      for item in room.items {
        <span class.stays={item.moving() == 0}><Picture article={item.article}/></span>
      }
    </span>
  </button>
}
