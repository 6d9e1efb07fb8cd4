// The crew that packs before moving day, and how long it takes.
import ./crew { Movers, working_day_minutes }
import ./job { Job }
import ./pricing { Range, good_day, slow_day }
import ./tally

pub type Packers { pub readonly count: Movers, pub readonly minutes: Range, pub readonly days: Int }
  // Packers never have over ten hours a day, and no day is charged that isn't needed.
  claim @days >= 1 and (@days - 1) * 600 < @minutes.high <= @days * 600

pub spec fn has_early_packing(job: Job) -> Bool {
  any room in job.rooms { tally.room_early_packing(job, room) > 0 }
}

// Each room's minutes are rounded up before they're added.
pub spec fn packing_minutes(job: Job, count: Movers, percent: Int) -> Int {
  job.rooms.sum(room => pricing.crew_minutes(tally.room_early_packing(job, room), count, percent))
}

// Whether they're the fewest who finish in ten hours, or else all who are free, and have the
// hours that they need.
pub spec fn are_right_for(hired: Packers, job: Job) -> Bool {
  hired.minutes.low == packing_minutes(job, hired.count, good_day)
    and hired.minutes.high == packing_minutes(job, hired.count, slow_day)
    and hired.count <= job.movers_free
    and (hired.minutes.high <= 600 or hired.count == job.movers_free)
    and every fewer in 2..hired.count { packing_minutes(job, fewer, slow_day) > 600 }
}

// Returns none if there's nothing to pack before moving day. Packers lift no furniture, so the
// heaviest item has no say in their number.
pub fn hire(job: Job) -> Packers? {
  claim (result is not none) == has_early_packing(job)
  claim if result is some(hired) { are_right_for(hired, job) }

  // The days that are charged have time for all the packing, were that shared perfectly.
  claim if result is some(hired) {
    job.rooms.sum(room => tally.room_early_packing(job, room))
      <= hired.days * 10 * 3600 * hired.count
  }

  var count: Movers = crew.smallest
  var minutes = time_to_pack(job, count)
  if minutes.high == 0 { return none }
  while minutes.high > working_day_minutes and count < job.movers_free {
    count += 1
    minutes = time_to_pack(job, count)
  }

  Packers { count, minutes, days: minutes.high.ceil_div(working_day_minutes) }
}

fn time_to_pack(job: Job, count: Movers) -> Range {
  claim result.low == packing_minutes(job, count, good_day)
  claim result.high == packing_minutes(job, count, slow_day)
  claim job.rooms.sum(room => tally.room_early_packing(job, room)) <= result.high * 60 * count
  claim result.high >= 0 and (result.high > 0) == has_early_packing(job)

  var minutes = Range { low: 0, high: 0 }
  for room in job.rooms {
    minutes = minutes.plus(pricing.time_for(tally.of_room(job, room).early_packing, count))
  }

  minutes
}
