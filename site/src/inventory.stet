// The customer's list of what goes and what stays, room by room.
import ./catalog { Carton }
import ./drawings { Picture }
import ./item { Item }
import ./job { Job }
import ./manifest
import ./packing { Party }
import ./room { Room }
import ./room_color { room_color }
import ./wording

pub view Inventory(job: Job) {
  <Cartons title="We pack" job={job} party={:crew}/>
  <Cartons title="You pack" job={job} party={:customer}/>
  <h3>"Inventory"</h3>
  <div class="inventory">
    for room in job.rooms if not room.items.is_empty() { <RoomInventory job={job} room={room}/> }
  </div>
}

view Cartons(title: Str, job: Job, party: Party) {
  cartons = Carton.all.filter(carton => manifest.cartons_needed(job, party, carton) > 0)

  if cartons.is_empty() { return }
  <h3>{title}</h3>
  <ul class="cartons by-{party.name}">
    for carton in cartons {
      <li><b>{manifest.cartons_needed(job, party, carton)}</b>" {carton.name}"</li>
    }
  </ul>
}

view RoomInventory(job: Job, room: Room) {
  staying = room.items.filter(item => item.staying > 0)

  <section>
    <h4>
      <span class="swatch" style.background-color={room_color(room.id)}></span>
      {room.name}
      <small class="muted">{room.floor.label}</small>
    </h4>
    <ul>
      for item in room.items if item.moving() > 0 {
        <li>
          <Picture article={item.article}/>
          <span>{counted(item.moving(), item)}</span>
          <small class="muted">{remarks(item, manifest.packed_by(job, room, item))}</small>
        </li>
      }
    </ul>
    if not staying.is_empty() {
      <p class="left-behind">
        "Stays behind: {staying.map(item => counted(item.staying, item)).join(", ")}"
      </p>
    }
  </section>
}

fn counted(count: Int, item: Item) -> Text {
  if count == 1 { item.article.name() } else { "{item.article.name()} × {count}" }
}

fn remarks(item: Item, packed_by: Party?) -> Text {
  var parts = List<Text>()
  if item.cartons() > 0 {
    parts.push(wording.cartons_of(item.cartons(), item.carton()))
  }

  if packed_by == some(:customer) { parts.push("you pack") }
  if item.teardown_minutes_each() > 0 { parts.push("taken apart") }
  parts.join(", ")
}
