import ./catalog { Kind }
import ./fixtures { job_with }

fn hired_for(kinds: [Kind]) -> Packers { hire(job_with(kinds)) else panic("there's packing to do") }

// How many packers are sent for that many cupboards of dishes, and for how many days.
fn count_and_days(movers_free: Movers, cupboards: Size) -> (Int, Int) {
  job = Job { ..job_with(List.filled(cupboards, :dishes)), movers_free }
  hired = hire(job) else panic("there's packing to do")
  (hired.count, hired.days)
}

test count_and_days {
  6, 16 => (2, 1)
  6, 17 => (3, 1)
  6, 43 => (6, 1)
  6, 44 => (6, 2)
  6, 87 => (6, 2)
  6, 88 => (6, 3)
  2, 16 => (2, 1)
  2, 17 => (2, 2)
  2, 44 => (2, 3)
  3, 30 => (3, 2)
  4, 30 => (4, 1)
  5, 30 => (4, 1)
  5, 43 => (5, 2)
}

test "two packers may take exactly ten hours, but not a minute more" {
  // A hundred medium cartons are 60,000 seconds, or 600 minutes for two on a slow day.
  hundred = List.filled(100, Kind.odds_and_ends)
  expect hired_for(hundred) == Packers { count: 2, minutes: Range { low: 450, high: 600 }, days: 1 }
  expect hired_for(hundred + [Kind.books]).count == 3
}

test "each room's minutes of packing are rounded up by themselves" {
  // A shelf of books takes two packers 2.7 to 3.6 minutes.
  var job = job_with([:books])
  for _ in 0..4 {
    id = job.add_room(:office, :ground)
    job.change_room(id, room => room.add(:stock(:books)))
  }

  expect hire(job)?.minutes == some(Range { low: 15, high: 20 })
}

test "nobody is sent for wardrobe cartons, furniture or the customer's cartons" {
  expect hire(job_with([:closet, :armoire, :grand_piano])) is none
  expect hire(Job { ..job_with([:books]), crew_packs: :breakables }) is none
  expect hired_for([:books, :pool_table]).count == 2
}
