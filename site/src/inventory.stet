// The customer's list of what goes and what stays, room by room.
import ./catalog { Carton }
import ./drawings { Picture }
import ./item { Item }
import ./job { Job }
import ./manifest
import ./room { Room }
import ./room_color { room_color }
import ./wording

pub view Inventory(job: Job) {
  cartons = Carton.all.filter(carton => manifest.cartons_needed(job, carton) > 0)

  if not cartons.is_empty() {
    <h3>"Cartons"</h3>
    <ul class="cartons">
      for carton in cartons {
        <li><b>{manifest.cartons_needed(job, carton)}</b>" {carton.name}"</li>
      }
    </ul>
  }
  <h3>"Inventory"</h3>
  <div class="inventory">
    for room in job.rooms if not room.items.is_empty() { <RoomInventory room={room}/> }
  </div>
}

view RoomInventory(room: Room) {
  staying = room.items.filter(item => item.staying > 0)

  <section>
    <h4>
      <span class="swatch" style.background-color={room_color(room.id)}></span>
      {room.name}
      <small class="muted">{room.floor.label}</small>
    </h4>
    <ul>
      for item in room.items if item.moving() > 0 {
        <li>
          <Picture article={item.article}/>
          <span>{counted(item.moving(), item)}</span>
          <small class="muted">{remarks(item)}</small>
        </li>
      }
    </ul>
    if not staying.is_empty() {
      <p class="left-behind">
        "Stays behind: {staying.map(item => counted(item.staying, item)).join(", ")}"
      </p>
    }
  </section>
}

fn counted(count: Int, item: Item) -> Text {
  if count == 1 { item.article.name() } else { "{item.article.name()} × {count}" }
}

fn remarks(item: Item) -> Text {
  var parts = List<Text>()
  if item.cartons() > 0 {
    parts.push(wording.cartons_of(item.cartons(), item.carton()))
  }

  if item.teardown_minutes_each() > 0 { parts.push("taken apart") }
  parts.join(", ")
}
