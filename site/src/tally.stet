// Adds up what's moving: its bulk, its cartons and the work of handling it.
import ./item { Item, moving_cartons, moving_volume, moving_weight }
import ./job { Access, Job }
import ./packing { Service, waits_for_moving_day }
import ./room { Room }

// These are one mover's seconds, at each of the two homes.
const carrying_per_cubic_foot = 15
const carrying_per_pound = 2
const flight_per_pound = 1
const stretch_per_cubic_foot = 2

// A carry is long past this distance, and is then counted in stretches.
pub const free_carry_feet = 50
pub const stretch_feet = 25

// The seconds that each part of the job would take one mover.
pub data Work {
  packing: Int = 0,
  teardown: Int = 0,
  carrying: Int = 0,
  stairs: Int = 0,
  long_carry: Int = 0,
}

pub fn Work.seconds(self) -> Int { @packing + @teardown + @carrying + @stairs + @long_carry }

pub data Tally {
  cubic_feet: Int = 0,
  pounds: Int = 0,
  cartons: Int = 0,
  carton_dollars: Int = 0,
  work: Work = Work {},
  // The seconds of that packing which could be done before moving day.
  early_packing: Int = 0,
}

// What the crew faces for one room's things, counting both homes.
pub data Conditions { flights: u8, stretches: u8, crew_packs: Service }

// An elevator takes as long as one flight, however high it goes.
fn flights_to_climb(access: Access) -> Size {
  if access.has_elevator { min(access.flights, 1) } else { access.flights }
}

fn long_stretches(access: Access) -> Size {
  max(access.carry_feet - free_carry_feet, 0).ceil_div(stretch_feet)
}

pub fn conditions_in(job: Job, room: Room) -> Conditions {
  floor = room.floor
  indoors = if job.is_new_home_one_level { floor.flights } else { 2 * floor.flights }
  Conditions {
    flights: u8(indoors + flights_to_climb(job.origin) + flights_to_climb(job.destination)),
    stretches: u8(long_stretches(job.origin) + long_stretches(job.destination)),
    crew_packs: job.service_in(room),
  }
}

pub fn of_item(item: Item, conditions: Conditions) -> Tally {
  claim result.cubic_feet == moving_volume(item) and result.pounds == moving_weight(item)
  claim result.cartons == moving_cartons(item)
  claim result.carton_dollars == item_carton_dollars(item, conditions.crew_packs)
  claim handling(result) == item_handling(item, conditions)
  claim result.early_packing == item_early_packing(item, conditions.crew_packs)

  // What stays behind has no bulk, fills no cartons and takes no time.
  claim if item.staying == item.count { result == Tally {} }

  (moving, cartons, carton) = (item.moving(), item.cartons(), item.carton())
  cubic_feet = moving * item.article.cubic_feet() + cartons * carton.cubic_feet
  pounds = moving * item.article.pounds() + cartons * carton.pounds
  cartons_to_pack = if conditions.crew_packs.covers(carton) { cartons } else { 0 }
  work = Work {
    packing: cartons_to_pack * carton.packing_minutes * 60,
    teardown: moving * item.teardown_minutes_each() * 60,
    carrying: 2 * (cubic_feet * carrying_per_cubic_foot + pounds * carrying_per_pound),
    stairs: conditions.flights * pounds * flight_per_pound,
    long_carry: conditions.stretches * cubic_feet * stretch_per_cubic_foot,
  }

  carton_dollars = cartons_to_pack * carton.dollars
  early_packing = if waits_for_moving_day(carton) { 0 } else { work.packing }
  Tally { cubic_feet, pounds, cartons, carton_dollars, work, early_packing }
}

// All of a tally's work, as a sum that can't overflow.
pub spec fn handling(tally: Tally) -> Int {
  work = tally.work
  work.packing + work.teardown + work.carrying + work.stairs + work.long_carry
}

// The seconds for one piece of furniture or one carton, which takes `minutes` to get ready.
spec fn piece_handling(
  minutes: Size,
  cubic_feet: Size,
  pounds: Size,
  conditions: Conditions,
) -> Int {
  claim result >= 0

  60 * minutes
    + cubic_feet * (2 * carrying_per_cubic_foot + conditions.stretches * stretch_per_cubic_foot)
    + pounds * (2 * carrying_per_pound + conditions.flights * flight_per_pound)
}

pub spec fn item_handling(item: Item, conditions: Conditions) -> Int {
  (article, carton) = (item.article, item.carton())
  teardown = item.teardown_minutes_each()
  packing = if conditions.crew_packs.covers(carton) { carton.packing_minutes } else { 0 }
  each_whole = piece_handling(teardown, article.cubic_feet(), article.pounds(), conditions)
  each_carton = piece_handling(packing, carton.cubic_feet, carton.pounds, conditions)
  (item.count - item.staying) * each_whole + moving_cartons(item) * each_carton
}

pub spec fn item_carton_dollars(item: Item, crew_packs: Service) -> Int {
  if crew_packs.covers(item.carton()) { moving_cartons(item) * item.carton().dollars } else { 0 }
}

pub spec fn item_early_packing(item: Item, crew_packs: Service) -> Int {
  carton = item.carton()
  if carton == :wardrobe or not crew_packs.covers(carton) { return 0 }
  moving_cartons(item) * carton.packing_minutes * 60
}

pub spec fn room_handling(job: Job, room: Room) -> Int {
  claim if every item in room.items { item.staying == item.count } { result == 0 }

  room.items.sum(item => item_handling(item, conditions_in(job, room)))
}

pub spec fn room_carton_dollars(job: Job, room: Room) -> Int {
  claim if every item in room.items { item.staying == item.count } { result == 0 }

  room.items.sum(item => item_carton_dollars(item, job.service_in(room)))
}

pub spec fn room_early_packing(job: Job, room: Room) -> Int {
  claim 0 <= result <= room_handling(job, room)

  prove every item in room.items {
    0
      <= item_early_packing(item, job.service_in(room))
      <= item_handling(item, conditions_in(job, room))
  }

  room.items.sum(item => item_early_packing(item, job.service_in(room)))
}

pub fn of_room(job: Job, room: Room) -> Tally {
  claim result.cubic_feet == room.items.sum(moving_volume)
  claim result.pounds == room.items.sum(moving_weight)
  claim result.cartons == room.items.sum(moving_cartons)
  claim result.carton_dollars == room_carton_dollars(job, room)
  claim handling(result) == room_handling(job, room)
  claim result.early_packing == room_early_packing(job, room)

  conditions = conditions_in(job, room)
  var total = Tally {}
  for item in room.items { total.add(of_item(item, conditions)) }
  total
}

pub spec fn job_volume(job: Job) -> Int { job.rooms.sum(room => room.items.sum(moving_volume)) }

pub spec fn job_weight(job: Job) -> Int { job.rooms.sum(room => room.items.sum(moving_weight)) }

pub fn of_job(job: Job) -> Tally {
  claim result.cubic_feet == job_volume(job) and result.pounds == job_weight(job)
  claim result.cartons == job.rooms.sum(room => room.items.sum(moving_cartons))
  claim handling(result) == job.rooms.sum(room => room_handling(job, room))

  var total = Tally {}
  for room in job.rooms { total.add(of_room(job, room)) }
  total
}

fn Tally.add(edit self, other: Tally) {
  @cubic_feet += other.cubic_feet
  @pounds += other.pounds
  @cartons += other.cartons
  @carton_dollars += other.carton_dollars
  @work.packing += other.work.packing
  @work.teardown += other.work.teardown
  @work.carrying += other.work.carrying
  @work.stairs += other.work.stairs
  @work.long_carry += other.work.long_carry
  @early_packing += other.early_packing
}

// Items that stay behind count just as if they had never been tapped.
pub proof fn staying_is_as_if_absent(item: Item, conditions: Conditions) {
  claim of_item(item, conditions)
    == of_item(Item { ..item, count: item.moving(), staying: 0 }, conditions)
}

// Leaving more behind never adds a carton, a dollar for cartons or a second of work.
pub proof fn staying_never_adds(before: Item, after: Item, conditions: Conditions) {
  require after == Item { ..before, staying: min(after.staying, before.count) }
    and after.staying >= before.staying
  claim of_item(after, conditions).cartons <= of_item(before, conditions).cartons
  claim of_item(after, conditions).carton_dollars <= of_item(before, conditions).carton_dollars
  claim handling(of_item(after, conditions)) <= handling(of_item(before, conditions))
}

// A line's cartons are all packed by the customer, who isn't charged, or else all by the crew,
// once. The crew's could be packed beforehand unless they're wardrobe cartons, and no other work
// could.
pub proof fn cartons_are_packed_once(item: Item, conditions: Conditions) {
  spec load = of_item(item, conditions)
  spec by_crew = if conditions.crew_packs.covers(item.carton()) { load.cartons } else { 0 }
  claim load.work.packing == by_crew * item.carton().packing_minutes * 60
  claim load.carton_dollars == by_crew * item.carton().dollars
  claim load.early_packing == (if item.carton() == :wardrobe { 0 } else { load.work.packing })
}

// Who packs has no bearing on what's carried, or on any work but the packing.
pub proof fn all_cartons_are_carried(item: Item, conditions: Conditions, other: Service) {
  spec a = of_item(item, conditions)
  spec b = of_item(item, Conditions { ..conditions, crew_packs: other })
  claim a.cubic_feet == b.cubic_feet and a.pounds == b.pounds and a.cartons == b.cartons
  claim a.work == Work { ..b.work, packing: a.work.packing }
}
