// Puts each piece of furniture and each carton on a trip.
import ./item { Article, Item, moving_cartons, moving_volume, moving_weight }
import ./job { Job }
import ./rates { Truck }
import ./room { Room }

// One thing that's carried out of the door, and so can't be split between trips.
pub data Piece { room_id: Int, cubic_feet: Size, pounds: Size }

// Each piece of furniture that's moving, in one piece, and then each of its cartons.
pub spec fn moving_pieces(item: Item, room_id: Int) -> List<Piece> {
  // The crew is sized by the furniture alone, so two movers have to manage any carton.
  claim every piece in result {
    piece.pounds <= 2 * 150 or (item.staying < item.count and piece.pounds == item.article.pounds())
  }

  (article, carton) = (item.article, item.carton())
  whole = Piece { room_id, cubic_feet: article.cubic_feet(), pounds: article.pounds() }
  packed = Piece { room_id, cubic_feet: carton.cubic_feet, pounds: carton.pounds }
  List.filled(if whole.cubic_feet > 0 { item.count - item.staying } else { 0 }, whole)
    + List.filled(moving_cartons(item), packed)
}

pub spec fn moving_pieces_in(room: Room) -> List<Piece> {
  room.items.flat_map(item => moving_pieces(item, room.id))
}

pub spec fn all_moving_pieces(job: Job) -> List<Piece> { job.rooms.flat_map(moving_pieces_in) }

pub fn pieces_of(job: Job) -> List<Piece> {
  claim result == all_moving_pieces(job)

  // A truck can't be made to look light by leaving something off the list.
  claim result.sum(piece => piece.cubic_feet)
    == job.rooms.sum(room => room.items.sum(moving_volume))
  claim result.sum(piece => piece.pounds) == job.rooms.sum(room => room.items.sum(moving_weight))

  var pieces = List<Piece>()
  for room in job.rooms { pieces.append(room_pieces(room)) }
  pieces
}

fn room_pieces(room: Room) -> List<Piece> {
  claim result == moving_pieces_in(room)
  claim result.sum(piece => piece.cubic_feet) == room.items.sum(moving_volume)
  claim result.sum(piece => piece.pounds) == room.items.sum(moving_weight)

  var pieces = List<Piece>()
  for item in room.items { pieces.append(item_pieces(item, room.id)) }
  pieces
}

fn item_pieces(item: Item, room_id: Int) -> List<Piece> {
  claim result == moving_pieces(item, room_id)
  claim if item.staying == item.count { result.is_empty() }
  claim result.sum(piece => piece.cubic_feet) == moving_volume(item)
  claim result.sum(piece => piece.pounds) == moving_weight(item)

  (article, carton) = (item.article, item.carton())
  furniture = Piece { room_id, cubic_feet: article.cubic_feet(), pounds: article.pounds() }
  packed = Piece { room_id, cubic_feet: carton.cubic_feet, pounds: carton.pounds }
  furniture_count = if article.is_loose() { 0 } else { item.moving() }
  List.filled(furniture_count, furniture) + List.filled(item.cartons(), packed)
}

// One truckload. No code can make one that's over either of its truck's limits.
pub type Trip {
  pub readonly truck: Truck,
  pub readonly pieces: List<Piece> = [],
  pub readonly cubic_feet: Size = 0,
  pub readonly pounds: Size = 0,
}
  claim @cubic_feet == @pieces.sum(piece => piece.cubic_feet) and @cubic_feet <= @truck.cubic_feet
  claim @pounds == @pieces.sum(piece => piece.pounds) and @pounds <= @truck.pounds

pub fn can_hold(truck: Truck, piece: Piece) -> Bool {
  piece.cubic_feet <= truck.cubic_feet and piece.pounds <= truck.pounds
}

fn Trip.has_room_for(self, piece: Piece) -> Bool {
  @cubic_feet + piece.cubic_feet <= @truck.cubic_feet and @pounds + piece.pounds <= @truck.pounds
}

fn Trip.add(edit self, piece: Piece) {
  proved require @has_room_for(piece)

  @pieces.push(piece)
  @cubic_feet += piece.cubic_feet
  @pounds += piece.pounds
}

// Loads the bulkiest pieces first, each on the first trip that has room. Returns none if a piece is
// too much for the truck even when that's empty.
pub fn load(pieces: [Piece], truck: Truck) -> List<Trip>? {
  claim (result is none) == (any piece in pieces { not can_hold(truck, piece) })
  claim if result is some(trips) { carries(trips, pieces, truck) }
  claim if result is some(trips) { trips.is_empty() == pieces.is_empty() }
  claim if result is some(trips) { has_no_spare_trip(trips, truck) }

  if pieces.any(piece => not can_hold(truck, piece)) { return none }

  var trips = List<Trip>()
  queue = pieces.sorted_by(piece => (-piece.cubic_feet, -piece.pounds))
  for at, piece in queue {
    invariant carries(trips, queue[..at], truck)
    invariant has_no_spare_trip(trips, truck)

    place(edit trips, piece, truck)
  }

  trips
}

fn place(edit trips: List<Trip>, piece: Piece, truck: Truck) {
  proved require can_hold(truck, piece) and every trip in trips { trip.truck == truck }
  claim if has_no_spare_trip(old trips, truck) { has_no_spare_trip(trips, truck) }
  claim trips.sum(trip => trip.cubic_feet)
    == (old trips).sum(trip => trip.cubic_feet) + piece.cubic_feet
  claim trips.sum(trip => trip.pounds) == (old trips).sum(trip => trip.pounds) + piece.pounds
  claim every other: Piece {
    times_loaded(trips, other)
      == times_loaded(old trips, other) + (if other == piece { 1 } else { 0 })
  }

  if trips.find_where(trip => trip.has_room_for(piece)) is some(at) {
    trips[at].add(piece)
  } else {
    trips.push(Trip { truck, pieces: [piece], cubic_feet: piece.cubic_feet, pounds: piece.pounds })
  }
}

// Whether the trips take each piece exactly once, and none is empty or over this truck's limits.
pub spec fn carries(trips: [Trip], pieces: [Piece], truck: Truck) -> Bool {
  is_within_limits = every trip in trips {
    trip.truck == truck
      and not trip.pieces.is_empty()
      and trip.pieces.sum(piece => piece.cubic_feet) <= truck.cubic_feet
      and trip.pieces.sum(piece => piece.pounds) <= truck.pounds
  }

  has_whole_load = trips.sum(trip => trip.cubic_feet) == pieces.sum(piece => piece.cubic_feet)
    and trips.sum(trip => trip.pounds) == pieces.sum(piece => piece.pounds)

  is_within_limits and has_whole_load and every piece: Piece {
    times_loaded(trips, piece) == pieces.count(other => other == piece)
  }
}

// The customer doesn't pay for two trips whose loads would fit in the truck together.
pub spec fn has_no_spare_trip(trips: [Trip], truck: Truck) -> Bool {
  every later in 0..trips.size {
    every earlier in 0..later {
      trips[earlier].cubic_feet + trips[later].cubic_feet > truck.cubic_feet
        or trips[earlier].pounds + trips[later].pounds > truck.pounds
    }
  }
}

spec fn times_loaded(trips: [Trip], piece: Piece) -> Int {
  trips.sum(trip => trip.pieces.count(other => other == piece))
}

pub proof fn loads_only_its_pieces(trips: [Trip], pieces: [Piece], truck: Truck) {
  require carries(trips, pieces, truck)
  claim every trip in trips {
    every piece in trip.pieces { pieces.has(piece) }
  }

  prove every trip in trips {
    every piece in trip.pieces { times_loaded(trips, piece) > 0 }
  }
}

// A moving article that's too much for the truck, if there is one.
pub fn misfit(job: Job, truck: Truck) -> Article? {
  claim if result is some(found) {
    any room in job.rooms {
      any item in room.items { item.article == found and not fits(item, room.id, truck) }
    }
  } else {
    every room in job.rooms {
      every item in room.items { fits(item, room.id, truck) }
    }
  }

  for room in job.rooms {
    for item in room.items {
      if item_pieces(item, room.id).any(piece => not can_hold(truck, piece)) { return item.article }
    }
  }

  none
}

spec fn fits(item: Item, room_id: Int, truck: Truck) -> Bool {
  every piece in moving_pieces(item, room_id) { can_hold(truck, piece) }
}
