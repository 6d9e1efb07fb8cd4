// Everything that the mover notes down about one move.
import json { Json }
import ./crew { Movers }
import ./item { Article, Item }
import ./packing { Service, Timing }
import ./rates { Rates, TruckSize }
import ./room { Floor, Room, RoomKind, found, left_behind }
import ./room_color { color_count }

pub const max_flights = 20
pub const max_carry_feet = 500
pub const max_drive_minutes = 240

pub type Flights = Int where 0 <= it <= max_flights
pub type CarryFeet = Int where 0 <= it <= max_carry_feet
pub type DriveMinutes = Int where 0 <= it <= max_drive_minutes

// The way from a home's front door to the truck.
pub data Access {
  address: Text = "",
  flights: Flights = 0,
  has_elevator: Bool = false,
  carry_feet: CarryFeet = 25,
}

pub type End = origin | destination

// A truck, and the number of movers that go with it.
pub data Team { truck: TruckSize, movers: Int }

pub data Job {
  customer: Text = "",
  rooms: List<Room> = [],
  origin: Access = Access {},
  destination: Access = Access {},
  // Otherwise each room's things end up on the same floor that they came from.
  is_new_home_one_level: Bool = false,
  drive_minutes: DriveMinutes = 20,
  crew_packs: Service = :everything,
  timing: Timing = :whichever,
  // The same people pack and move, so this limits both crews.
  movers_free: Movers = crew.largest,
  // Each job has its own copy, so that a new rate doesn't change a quote that was already given.
  rates: Rates = Rates {},
  // The team that the mover picked in place of the recommended one.
  preferred: Team? = none,
  // A room that has gone had this id, so each new one gets a higher one.
  retired_room_id: Int = 0,
}

pub Job is Json {
  version = 2

  fn upgrade(take old: JobV1) -> Job {
    Job {
      customer: old.customer,
      rooms: old.rooms,
      origin: old.origin,
      destination: old.destination,
      is_new_home_one_level: old.is_new_home_one_level,
      drive_minutes: old.drive_minutes,
      crew_packs: if old.does_crew_pack { :everything } else { :nothing },
      timing: :moving_day,
      rates: old.rates,
      preferred: old.preferred,
      retired_room_id: old.retired_room_id,
    }
  }
}

// A job as it was saved when packing was one switch.
data JobV1 {
  customer: Text = "",
  rooms: List<Room> = [],
  origin: Access = Access {},
  destination: Access = Access {},
  is_new_home_one_level: Bool = false,
  drive_minutes: DriveMinutes = 20,
  does_crew_pack: Bool = true,
  rates: Rates = Rates {},
  preferred: Team? = none,
  retired_room_id: Int = 0,
}

pub JobV1 is Json

// A job with the rooms that nearly every home has, so that there's somewhere to start tapping.
pub fn Job.new(take rates: Rates) -> Job {
  var job = Job { rates }
  for kind in [RoomKind.living, RoomKind.kitchen, RoomKind.bedroom] { job.add_room(kind, :ground) }
  job
}

pub fn Job.access(self, end: End) -> edit Access {
  if end == :origin { @origin } else { @destination }
}

pub fn Job.room(self, id: Int) -> read Room? { @rooms.first_where(room => room.id == id) }

pub fn Job.service_in(self, room: Room) -> Service {
  // The price and its claims both find a room's choice here.
  claim if room.crew_packs is some(own) { result == own } else { result == @crew_packs }

  room.crew_packs else @crew_packs
}

// This counts the rooms that have gone.
pub fn Job.highest_room_id(self) -> Int {
  claim result >= @retired_room_id and every room in @rooms { room.id <= result }

  max(@rooms.map(room => room.id).max() else 0, @retired_room_id)
}

// Whether the ids that `later` would give to a new room or line are above all those of `earlier`.
pub spec fn frees_no_id(earlier: Job, later: Job) -> Bool {
  later.highest_room_id() >= earlier.highest_room_id() and every room in later.rooms {
    if earlier.room(room.id) is some(was) { room.highest_line_id() >= was.highest_line_id() }
  }
}

// Another tab may still show what has gone since `earlier`, so those ids mustn't be used again.
pub fn Job.retire_ids(edit self, earlier: Job) {
  claim frees_no_id(earlier, self)

  // Every edit ends with this, so it mustn't change anything that the mover sees.
  claim self == Job { ..old self, rooms: @rooms, retired_room_id: @retired_room_id }
  claim @rooms.size == old @rooms.size and every at, room in old @rooms {
    @rooms[at] == Room { ..room, retired_line_id: @rooms[at].retired_line_id }
  }

  if @highest_room_id() < earlier.highest_room_id() { @retired_room_id = earlier.highest_room_id() }
  for edit room in @rooms {
    highest = earlier.room(room.id)?.highest_line_id() else continue
    if room.highest_line_id() < highest { room.retired_line_id = highest }
  }
}

// Returns the new room's id. A second bedroom is named "Bedroom 2".
pub fn Job.add_room(edit self, kind: RoomKind, floor: Floor) -> ignorable Int {
  // The quote finds each room by its id.
  claim every room in old @rooms { room.id != result }
  claim result > old @highest_room_id()
  claim @rooms.last() is some(added)
    and @rooms == old @rooms + [Room { id: result, name: added.name, kind, floor }]

  var name: Text = kind.label, number = 1
  while @rooms.any(room => room.name == name) {
    number += 1
    name = "{kind.label} {number}"
  }

  // A room's color comes from its id, so retired ids are skipped by whole rounds of the colors.
  var id = (@rooms.map(room => room.id).max() else 0) + 1
  if id <= @retired_room_id {
    id += ((@retired_room_id - id) / color_count + 1) * color_count
  }

  @rooms.push(Room { id, name, kind, floor })
  id
}

// Does nothing if the room has gone, as it may have in another tab.
pub fn Job.change_room(edit self, id: Int, change: fn(edit Room)) {
  at = @rooms.find_where(room => room.id == id) else return
  change(edit @rooms[at])
}

pub fn Job.move_item(edit self, item_id: Int, from_room: Int, to_room: Int) {
  // Nothing is lost or counted twice on the way, and what was staying still stays.
  claim every article: Article {
    @rooms.sum(room => found(room.items, article))
      == (old @rooms).sum(room => found(room.items, article))
  }

  claim every article: Article {
    @rooms.sum(room => left_behind(room.items, article))
      == (old @rooms).sum(room => left_behind(room.items, article))
  }

  // The line reaches the room that was chosen, as full as it was, and taken apart if it was.
  claim if (old self).room(from_room) is some(source)
      and source.items.first_where(item => item.id == item_id) is some(line)
      and (old @rooms).find_where(room => room.id == to_room) is some(target) {
    @rooms[target].items.last() is some(arrived) and arrived == Item { ..line, id: arrived.id }
  }

  from = @rooms.find_where(room => room.id == from_room) else return
  to = @rooms.find_where(room => room.id == to_room) else return
  at = @rooms[from].items.find_where(item => item.id == item_id) else return
  moved = @rooms[from].items.remove(at)
  @rooms[to].adopt(moved)
}
