// Turns one team's work into hours and dollars, room by room.
import ./crew { Movers, working_day_minutes }
import ./job { Job }
import ./packers { Packers }
import ./rates { Truck }
import ./room { Room }
import ./tally

// Handling may go this much faster or slower than expected, in percent.
pub const good_day = 90
pub const slow_day = 120

// Parking, ramps and straps, on each trip.
const setup_minutes = 20

pub data Range { low: Int, high: Int } where low <= high

// A room's part of the quote, which includes its cartons and both crews' work. The minutes are
// moving day's.
pub data RoomCharge { key room_id: Int, minutes: Range, dollars: Range }

pub type Price {
  pub readonly rooms: List<RoomCharge>,
  pub readonly road_minutes: Int,
  // The truck's fee, and the whole team's time on the road.
  pub readonly road_dollars: Int,
  // Those who pack before moving day, if any do, and the fee for their days.
  pub readonly packers: Packers?,
  pub readonly packing_fee: Int,
  // These are moving day's alone.
  pub readonly minutes: Range,
  pub readonly dollars: Range,
}
  // The lines of a quote add up to its total, at both ends of the range.
  claim @dollars.low == @rooms.sum(room => room.dollars.low) + @road_dollars + @packing_fee
  claim @dollars.high == @rooms.sum(room => room.dollars.high) + @road_dollars + @packing_fee
  // So do its minutes, which decide what fits in a day.
  claim @minutes.low == @rooms.sum(room => room.minutes.low) + @road_minutes
  claim @minutes.high == @rooms.sum(room => room.minutes.high) + @road_minutes

// Whether moving day is one working day, even if that's a slow one.
pub fn Price.fits_in_a_day(self) -> Bool {
  claim result == (@minutes.high <= 600)

  @minutes.high <= working_day_minutes
}

// Whether this is what the job costs with that truck, that crew, that many trips and its packers.
pub spec fn is_price_of(quoted: Price, job: Job, truck: Truck, movers: Movers, trips: Int) -> Bool {
  rate = movers * job.rates.mover_hourly + truck.hourly
  drives_back = max(trips - 1, 0)
  quoted.road_minutes == trips * setup_minutes + (trips + drives_back) * job.drive_minutes
    and quoted.road_dollars == truck.fee + (quoted.road_minutes * rate).ceil_div(60)
    and quoted.packing_fee == (quoted.packers?.days else 0) * job.rates.packing_day
    and quoted.rooms.size == job.rooms.size
    and every at, room in job.rooms {
      is_charge_for(quoted.rooms[at], job, room, movers, rate, quoted.packers)
    }
}

// A room is charged for its own work and its own cartons. The movers do all that the packers don't,
// and each crew's part is rounded up to the minute and the dollar.
spec fn is_charge_for(
  line: RoomCharge,
  job: Job,
  room: Room,
  movers: Movers,
  rate: Int,
  packers: Packers?,
) -> Bool {
  early = if packers is none { 0 } else { tally.room_early_packing(job, room) }
  (seconds, cartons) =
    (tally.room_handling(job, room) - early, tally.room_carton_dollars(job, room))
  line.room_id == room.id
    and line.minutes.low == crew_minutes(seconds, movers, good_day)
    and line.minutes.high == crew_minutes(seconds, movers, slow_day)
    and line.dollars.low
      == (line.minutes.low * rate).ceil_div(60) + wages(job, packers, early, good_day) + cartons
    and line.dollars.high
      == (line.minutes.high * rate).ceil_div(60) + wages(job, packers, early, slow_day) + cartons
}

pub spec fn crew_minutes(seconds: Int, movers: Movers, percent: Int) -> Int {
  (seconds * percent).ceil_div(60 * crew.pace(movers))
}

spec fn wages(job: Job, packers: Packers?, seconds: Int, percent: Int) -> Int {
  count = packers?.count else return 0
  (crew_minutes(seconds, count, percent) * (count * job.rates.mover_hourly)).ceil_div(60)
}

pub fn hourly(job: Job, truck: Truck, movers: Movers) -> Size {
  movers * job.rates.mover_hourly + truck.hourly
}

pub fn packers_hourly(job: Job, packers: Packers) -> Size { packers.count * job.rates.mover_hourly }

pub fn price(
  job: Job,
  truck: Truck,
  movers: Movers,
  trips: Size,
  packers: Packers? = none,
) -> Price {
  claim is_price_of(result, job, truck, movers, trips) and result.packers == packers

  // The customer never pays for a room from which nothing is moving.
  claim every at, room in job.rooms {
    if every item in room.items { item.staying == item.count } {
      result.rooms[at].minutes.high == 0 and result.rooms[at].dollars.high == 0
    }
  }

  // The crew is never given less time than its work takes, were that shared perfectly.
  claim every at, room in job.rooms {
    early = if packers is none { 0 } else { tally.room_early_packing(job, room) }
    result.rooms[at].minutes.high * 60 * movers >= tally.room_handling(job, room) - early
  }

  rate = hourly(job, truck, movers)
  var rooms = List<RoomCharge>()
  for room in job.rooms { rooms.push(charge(job, room, movers, rate, packers)) }

  // The truck drives back for each trip but the last.
  road_minutes = trips * setup_minutes + max(2 * trips - 1, 0) * job.drive_minutes
  road_dollars = truck.fee + cost(road_minutes, rate)
  packing_fee = (packers?.days else 0) * job.rates.packing_day

  var minutes = Range { low: road_minutes, high: road_minutes }
  var dollars = Range { low: road_dollars + packing_fee, high: road_dollars + packing_fee }
  for room in rooms {
    minutes = minutes.plus(room.minutes)
    dollars = dollars.plus(room.dollars)
  }

  Price { rooms, road_minutes, road_dollars, packers, packing_fee, minutes, dollars }
}

fn charge(job: Job, room: Room, movers: Movers, rate: Size, packers: Packers?) -> RoomCharge {
  claim is_charge_for(result, job, room, movers, rate, packers)

  load = tally.of_room(job, room)
  early = if packers is none { 0 } else { load.early_packing }
  minutes = time_for(load.work.seconds() - early, movers)
  var dollars = Range {
    low: cost(minutes.low, rate) + load.carton_dollars,
    high: cost(minutes.high, rate) + load.carton_dollars,
  }

  if packers is some(hired) {
    (packing, wage) = (time_for(early, hired.count), packers_hourly(job, hired))
    dollars = dollars.plus(Range { low: cost(packing.low, wage), high: cost(packing.high, wage) })
  }

  RoomCharge { room_id: room.id, minutes, dollars }
}

// The minutes that a crew needs for what would take one mover that many seconds.
pub fn time_for(seconds: Size, movers: Movers) -> Range {
  Range {
    low: (seconds * good_day).ceil_div(60 * crew.pace(movers)),
    high: (seconds * slow_day).ceil_div(60 * crew.pace(movers)),
  }
}

fn cost(minutes: Int, rate: Size) -> Int { (minutes * rate).ceil_div(60) }

pub fn Range.plus(self, other: Range) -> Range {
  Range { low: @low + other.low, high: @high + other.high }
}
