// Puts each piece of furniture and each carton on a trip.
import ./item { Article, Item, moving_cartons, moving_volume, moving_weight }
import ./job { Job }
import ./rates { Truck }
import ./room { Room }

// One thing that's carried out of the door, and so can't be split between trips.
pub data Piece { room_id: Int, cubic_feet: Size, pounds: Size }

// Each piece of furniture that's moving, in one piece, and then each of its cartons.
pub spec fn moving_pieces(item: Item, room_id: Int) -> List<Piece> {
  // The crew is sized by the furniture alone, so two movers have to manage any carton.
  claim every piece in result {
    piece.pounds <= 2 * 150 or (item.staying < item.count and piece.pounds == item.article.pounds())
  }

  (article, carton) = (item.article, item.carton())
  whole = Piece { room_id, cubic_feet: article.cubic_feet(), pounds: article.pounds() }
  packed = Piece { room_id, cubic_feet: carton.cubic_feet, pounds: carton.pounds }
  List.filled(if whole.cubic_feet > 0 { item.count - item.staying } else { 0 }, whole)
    + List.filled(moving_cartons(item), packed)
}

pub spec fn moving_pieces_in(room: Room) -> List<Piece> {
  room.items.flat_map(item => moving_pieces(item, room.id))
}

pub spec fn all_moving_pieces(job: Job) -> List<Piece> { job.rooms.flat_map(moving_pieces_in) }

pub fn pieces_of(job: Job) -> List<Piece> {
  claim result == all_moving_pieces(job)

  // A truck can't be made to look light by leaving something off the list.
  claim result.sum(piece => piece.cubic_feet)
    == job.rooms.sum(room => room.items.sum(moving_volume))
  claim result.sum(piece => piece.pounds) == job.rooms.sum(room => room.items.sum(moving_weight))

  var pieces = List<Piece>()
  for room in job.rooms { pieces.append(room_pieces(room)) }
  pieces
}

fn room_pieces(room: Room) -> List<Piece> {
  claim result == moving_pieces_in(room)
  claim result.sum(piece => piece.cubic_feet) == room.items.sum(moving_volume)
  claim result.sum(piece => piece.pounds) == room.items.sum(moving_weight)

  var pieces = List<Piece>()
  for item in room.items { pieces.append(item_pieces(item, room.id)) }
  pieces
}

fn item_pieces(item: Item, room_id: Int) -> List<Piece> {
  claim result == moving_pieces(item, room_id)
  claim if item.staying == item.count { result.is_empty() }
  claim result.sum(piece => piece.cubic_feet) == moving_volume(item)
  claim result.sum(piece => piece.pounds) == moving_weight(item)

  (article, carton) = (item.article, item.carton())
  furniture = Piece { room_id, cubic_feet: article.cubic_feet(), pounds: article.pounds() }
  packed = Piece { room_id, cubic_feet: carton.cubic_feet, pounds: carton.pounds }
  furniture_count = if article.is_loose() { 0 } else { item.moving() }
  List.filled(furniture_count, furniture) + List.filled(item.cartons(), packed)
}

// One truckload. No code can make one that's over either of its truck's limits.
pub type Trip {
  pub readonly truck: Truck,
  pub readonly pieces: List<Piece> = [],
  pub readonly cubic_feet: Size = 0,
  pub readonly pounds: Size = 0,
}
  claim @cubic_feet == @pieces.sum(piece => piece.cubic_feet) and @cubic_feet <= @truck.cubic_feet
  claim @pounds == @pieces.sum(piece => piece.pounds) and @pounds <= @truck.pounds

pub fn can_hold(truck: Truck, piece: Piece) -> Bool {
  piece.cubic_feet <= truck.cubic_feet and piece.pounds <= truck.pounds
}

fn Trip.has_room_for(self, piece: Piece) -> Bool {
  @cubic_feet + piece.cubic_feet <= @truck.cubic_feet and @pounds + piece.pounds <= @truck.pounds
}

fn Trip.add(edit self, piece: Piece) {
  proved require @has_room_for(piece)

  @pieces.push(piece)
  @cubic_feet += piece.cubic_feet
  @pounds += piece.pounds
}

// Fills the trips in turn, or spreads the load evenly if that fits it in fewer. Returns none if a
// piece is too much for the truck even when that's empty.
pub fn load(pieces: [Piece], truck: Truck) -> List<Trip>? {
  claim (result is none) == (any piece in pieces { not can_hold(truck, piece) })
  claim if result is some(trips) { carries(trips, pieces, truck) }
  claim if result is some(trips) { trips.is_empty() == pieces.is_empty() }
  claim if result is some(trips) { has_no_spare_trip(trips, truck) }

  // A load is only rearranged to save a trip.
  claim if result is some(trips) and fill_in_turn(bulkiest_first(pieces), truck) returns filled {
    trips == filled or trips.size < filled.size
  }

  if pieces.any(piece => not can_hold(truck, piece)) { return none }

  queue = bulkiest_first(pieces)
  first = fill_in_turn(queue, truck)
  fewest = trips_called_for(queue, truck)
  if first.size <= fewest { return first }
  even = spread(queue, truck, fewest) else return first
  proof fewest_trips_are_all_needed(even, truck)
  even
}

fn bulkiest_first(pieces: [Piece]) -> List<Piece> {
  claim every at in 1..result.size { result[at - 1].cubic_feet >= result[at].cubic_feet }
  claim is_permutation(result, pieces)
  claim result.sum(piece => piece.cubic_feet) == pieces.sum(piece => piece.cubic_feet)
  claim result.sum(piece => piece.pounds) == pieces.sum(piece => piece.pounds)

  pieces.sorted_by(piece => (-piece.cubic_feet, -piece.pounds))
}

// Puts each piece on the first trip that has room.
fn fill_in_turn(queue: [Piece], truck: Truck) -> List<Trip> {
  proved require every piece in queue { can_hold(truck, piece) }
  claim carries(result, queue, truck) and has_no_spare_trip(result, truck)
  claim result.is_empty() == queue.is_empty()

  var trips = List<Trip>()
  for at, piece in queue {
    invariant carries(trips, queue[..at], truck)
    invariant has_no_spare_trip(trips, truck)
    invariant trips.is_empty() == (at == 0)

    place(edit trips, piece, truck)
  }

  trips
}

fn place(edit trips: List<Trip>, piece: Piece, truck: Truck) {
  proved require can_hold(truck, piece) and every trip in trips { trip.truck == truck }
  claim if has_no_spare_trip(old trips, truck) { has_no_spare_trip(trips, truck) }
  claim trips.sum(trip => trip.cubic_feet)
    == (old trips).sum(trip => trip.cubic_feet) + piece.cubic_feet
  claim trips.sum(trip => trip.pounds) == (old trips).sum(trip => trip.pounds) + piece.pounds
  claim every other: Piece {
    times_loaded(trips, other)
      == times_loaded(old trips, other) + (if other == piece { 1 } else { 0 })
  }

  if trips.find_where(trip => trip.has_room_for(piece)) is some(at) {
    trips[at].add(piece)
  } else {
    trips.push(Trip { truck, pieces: [piece], cubic_feet: piece.cubic_feet, pounds: piece.pounds })
  }
}

// The fewest trips that could take the pieces' total volume and weight.
fn trips_called_for(pieces: [Piece], truck: Truck) -> Size {
  spec volume = pieces.sum(piece => piece.cubic_feet)
  spec weight = pieces.sum(piece => piece.pounds)
  claim could_take(result, truck, volume, weight)
  claim not could_take(result - 1, truck, volume, weight)

  by_volume = pieces.sum(piece => piece.cubic_feet).ceil_div(truck.cubic_feet)
  by_weight = pieces.sum(piece => piece.pounds).ceil_div(truck.pounds)
  max(by_volume, by_weight)
}

spec fn could_take(trip_count: Int, truck: Truck, volume: Int, weight: Int) -> Bool {
  volume <= trip_count * truck.cubic_feet and weight <= trip_count * truck.pounds
}

// Puts each piece on the trip that would then be least full. Returns none if one doesn't fit there,
// since it would overfill each of the others too.
fn spread(queue: [Piece], truck: Truck, trip_count: Size) -> List<Trip>? {
  claim if result is some(trips) { trips.size == trip_count and holds_just(trips, queue, truck) }
  claim if trip_count == 0 and not queue.is_empty() { result is none }

  var trips = List.filled(trip_count, Trip { truck })
  for at, piece in queue {
    invariant trips.size == trip_count and holds_just(trips, queue[..at], truck)

    edit emptiest = try trips.min_by(trip => trip.fullness_with(piece))
    if not emptiest.has_room_for(piece) { return none }
    emptiest.add(piece)
  }

  trips
}

// The greater of its shares of the truck's volume and payload. That's multiplied by both limits, so
// that nothing is rounded.
fn Trip.fullness_with(self, piece: Piece) -> Int {
  max(
    (@cubic_feet + piece.cubic_feet) * @truck.pounds,
    (@pounds + piece.pounds) * @truck.cubic_feet,
  )
}

// If a trip were empty, or two would fit together, then one trip fewer could take it all.
proof fn fewest_trips_are_all_needed(trips: [Trip], truck: Truck) {
  require every trip in trips { trip.truck == truck }
  require not could_take(
    trips.size - 1,
    truck,
    trips.sum(trip => trip.cubic_feet),
    trips.sum(trip => trip.pounds),
  )
  claim every trip in trips { not trip.pieces.is_empty() }
  claim has_no_spare_trip(trips, truck)

  prove every at in 0..trips.size { not trips[at].pieces.is_empty() } by {
    totals_are_within_limits(trips.without(at), truck)
  }

  prove every later in 0..trips.size {
    every earlier in 0..later {
      trips[earlier].cubic_feet + trips[later].cubic_feet > truck.cubic_feet
        or trips[earlier].pounds + trips[later].pounds > truck.pounds
    }
  } by {
    totals_are_within_limits(trips.without(later).without(earlier), truck)
  }
}

proof fn totals_are_within_limits(trips: [Trip], truck: Truck) {
  require every trip in trips { trip.truck == truck }
  claim trips.sum(trip => trip.cubic_feet) <= trips.size * truck.cubic_feet
  claim trips.sum(trip => trip.pounds) <= trips.size * truck.pounds
}

// Whether the trips take each piece exactly once, and none is empty or over this truck's limits.
pub spec fn carries(trips: [Trip], pieces: [Piece], truck: Truck) -> Bool {
  holds_just(trips, pieces, truck) and every trip in trips {
    not trip.pieces.is_empty()
      and trip.pieces.sum(piece => piece.cubic_feet) <= truck.cubic_feet
      and trip.pieces.sum(piece => piece.pounds) <= truck.pounds
  }
}

// Whether they're all trips of this truck, and have these pieces between them and no others.
spec fn holds_just(trips: [Trip], pieces: [Piece], truck: Truck) -> Bool {
  is_one_truck = every trip in trips { trip.truck == truck }
  has_whole_load = trips.sum(trip => trip.cubic_feet) == pieces.sum(piece => piece.cubic_feet)
    and trips.sum(trip => trip.pounds) == pieces.sum(piece => piece.pounds)

  is_one_truck and has_whole_load and every piece: Piece {
    times_loaded(trips, piece) == pieces.count(other => other == piece)
  }
}

// The customer doesn't pay for two trips whose loads would fit in the truck together.
pub spec fn has_no_spare_trip(trips: [Trip], truck: Truck) -> Bool {
  every later in 0..trips.size {
    every earlier in 0..later {
      trips[earlier].cubic_feet + trips[later].cubic_feet > truck.cubic_feet
        or trips[earlier].pounds + trips[later].pounds > truck.pounds
    }
  }
}

spec fn times_loaded(trips: [Trip], piece: Piece) -> Int {
  trips.sum(trip => trip.pieces.count(other => other == piece))
}

pub proof fn loads_only_its_pieces(trips: [Trip], pieces: [Piece], truck: Truck) {
  require carries(trips, pieces, truck)
  claim every trip in trips {
    every piece in trip.pieces { pieces.has(piece) }
  }

  prove every trip in trips {
    every piece in trip.pieces { times_loaded(trips, piece) > 0 }
  }
}

// A moving article that's too much for the truck, if there is one.
pub fn misfit(job: Job, truck: Truck) -> Article? {
  claim if result is some(found) {
    any room in job.rooms {
      any item in room.items { item.article == found and not fits(item, room.id, truck) }
    }
  } else {
    every room in job.rooms {
      every item in room.items { fits(item, room.id, truck) }
    }
  }

  for room in job.rooms {
    for item in room.items {
      if item_pieces(item, room.id).any(piece => not can_hold(truck, piece)) { return item.article }
    }
  }

  none
}

spec fn fits(item: Item, room_id: Int, truck: Truck) -> Bool {
  every piece in moving_pieces(item, room_id) { can_hold(truck, piece) }
}
