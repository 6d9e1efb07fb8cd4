// Turns one team's work into hours and dollars, room by room.
import ./crew { Movers }
import ./job { Job }
import ./rates { Truck }
import ./room { Room }
import ./tally

// Handling may go this much faster or slower than expected, in percent.
const good_day = 90
const slow_day = 120

// Parking, ramps and straps, on each trip.
const setup_minutes = 20

pub data Range { low: Int, high: Int } where low <= high

// A room's part of the quote, which includes its cartons.
pub data RoomCharge { key room_id: Int, minutes: Range, dollars: Range }

pub type Price {
  pub readonly rooms: List<RoomCharge>,
  pub readonly road_minutes: Int,
  // The truck's fee, and the whole team's time on the road.
  pub readonly road_dollars: Int,
  pub readonly minutes: Range,
  pub readonly dollars: Range,
}
  // The lines of a quote add up to its total, at both ends of the range.
  claim @dollars.low == @rooms.sum(room => room.dollars.low) + @road_dollars
  claim @dollars.high == @rooms.sum(room => room.dollars.high) + @road_dollars
  // So do its minutes, which decide what fits in a day.
  claim @minutes.low == @rooms.sum(room => room.minutes.low) + @road_minutes
  claim @minutes.high == @rooms.sum(room => room.minutes.high) + @road_minutes

// Whether this is what the job costs with that truck, that crew and that many trips.
pub spec fn is_price_of(quoted: Price, job: Job, truck: Truck, movers: Movers, trips: Int) -> Bool {
  rate = movers * job.rates.mover_hourly + truck.hourly
  drives_back = max(trips - 1, 0)
  quoted.road_minutes == trips * setup_minutes + (trips + drives_back) * job.drive_minutes
    and quoted.road_dollars == truck.fee + (quoted.road_minutes * rate).ceil_div(60)
    and quoted.rooms.size == job.rooms.size
    and every at, room in job.rooms { is_charge_for(quoted.rooms[at], job, room, movers, rate) }
}

// A room is charged for its own work and its own cartons, rounded up to the minute and the dollar.
spec fn is_charge_for(line: RoomCharge, job: Job, room: Room, movers: Movers, rate: Int) -> Bool {
  (seconds, cartons) = (tally.room_handling(job, room), tally.room_carton_dollars(job, room))
  line.room_id == room.id
    and line.minutes.low == (seconds * good_day).ceil_div(60 * crew.pace(movers))
    and line.minutes.high == (seconds * slow_day).ceil_div(60 * crew.pace(movers))
    and line.dollars.low == (line.minutes.low * rate).ceil_div(60) + cartons
    and line.dollars.high == (line.minutes.high * rate).ceil_div(60) + cartons
}

pub fn hourly(job: Job, truck: Truck, movers: Movers) -> Size {
  movers * job.rates.mover_hourly + truck.hourly
}

pub fn price(job: Job, truck: Truck, movers: Movers, trips: Size) -> Price {
  claim is_price_of(result, job, truck, movers, trips)

  // The customer never pays for a room from which nothing is moving.
  claim every at, room in job.rooms {
    if every item in room.items { item.staying == item.count } {
      result.rooms[at].minutes.high == 0 and result.rooms[at].dollars.high == 0
    }
  }

  // The crew is never given less time than its work takes, were that shared perfectly.
  claim every at, room in job.rooms {
    result.rooms[at].minutes.high * 60 * movers >= tally.room_handling(job, room)
  }

  rate = hourly(job, truck, movers)
  var rooms = List<RoomCharge>()
  for room in job.rooms { rooms.push(charge(job, room, movers, rate)) }

  // The truck drives back for each trip but the last.
  road_minutes = trips * setup_minutes + max(2 * trips - 1, 0) * job.drive_minutes
  road_dollars = truck.fee + cost(road_minutes, rate)

  var minutes = Range { low: road_minutes, high: road_minutes }
  var dollars = Range { low: road_dollars, high: road_dollars }
  for room in rooms {
    minutes = minutes.plus(room.minutes)
    dollars = dollars.plus(room.dollars)
  }

  Price { rooms, road_minutes, road_dollars, minutes, dollars }
}

fn charge(job: Job, room: Room, movers: Movers, rate: Size) -> RoomCharge {
  claim is_charge_for(result, job, room, movers, rate)

  load = tally.of_room(job, room)
  seconds: Size = load.work.seconds()
  minutes = Range {
    low: (seconds * good_day).ceil_div(60 * crew.pace(movers)),
    high: (seconds * slow_day).ceil_div(60 * crew.pace(movers)),
  }

  dollars = Range {
    low: cost(minutes.low, rate) + load.carton_dollars,
    high: cost(minutes.high, rate) + load.carton_dollars,
  }

  RoomCharge { room_id: room.id, minutes, dollars }
}

fn cost(minutes: Int, rate: Size) -> Int { (minutes * rate).ceil_div(60) }

fn Range.plus(self, other: Range) -> Range {
  Range { low: @low + other.low, high: @high + other.high }
}
