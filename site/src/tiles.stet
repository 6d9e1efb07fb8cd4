// The furniture and contents that a mover taps to add to a room.
import icons { Icon }
import ./catalog { Kind }
import ./custom_item { CustomItem }
import ./drawings { Picture }
import ./room { Room }
import ./suggestions
import ./survey
import ./wording

pub view Tiles(room: Room) {
  var search = ""
  var shows_all = false
  var is_describing = false
  live offered = if @shows_all or not @search.is_blank() {
    suggestions.search(@search)
  } else {
    suggestions.usual_in(room.kind)
  }

  <div class="finder">
    <input
      type="search"
      aria-label="Search the catalog"
      placeholder="Piano, fridge, bike…"
      value={edit @search}
    />
    <button aria-pressed={@shows_all} on.click={@shows_all = not @shows_all}>"Show all"</button>
  </div>
  if @offered.is_empty() { <p class="empty">"The catalog has nothing by that name."</p> }
  <Shelf title="Furniture" kinds={@offered.filter(kind => not kind.is_loose())} room={room}/>
  <Shelf title="Loose contents" kinds={@offered.filter(kind => kind.is_loose())} room={room}/>
  <button on.click={@is_describing = true}><Icon name={icons.ruler}/>"Something else"</button>
  if @is_describing {
    <CustomItem room_id={room.id} first_name={@search.trim()} on.close={@is_describing = false}/>
  }
}

view Shelf(title: Str, kinds: List<Kind>, room: Room) {
  if kinds.is_empty() { return }
  <h3 class="eyebrow">{title}</h3>
  <div class="tiles">
    for kind in kinds { <Tile kind={kind} room={room}/> }
  </div>
}

view Tile(kind: Kind, room: Room) {
  count = room.count_of(:stock(kind))

  <button
    class="plain tile"
    class.found={count > 0}
    aria-label="Add {kind.label}"
    on.click={survey.change_room(room.id, it => it.add(:stock(kind)))}
  >
    <Picture article={:stock(kind)}/>
    <span>{kind.label}</span>
    <small>{hint(kind)}</small>
    if count > 0 { <b class="count" key={count}>{count}</b> }
  </button>
}

fn hint(kind: Kind) -> Text {
  if kind.is_loose() and kind.contents is :fills(count, _) { return wording.cartons(count) }
  wording.volume(kind.cubic_feet)
}
