import ./fixtures { job_with }

test "a sofa and a bookcase cost what was worked out by hand" {
  // They come to 82 cubic feet and 500 pounds, which take 4,460 seconds to carry. Six cartons take
  // 2,160 more, and cost $12. Two movers and the small truck cost $145 an hour.
  job = job_with([:sofa, :bookcase])
  quoted = price(job, job.rates.small, 2, 1)
  expect quoted.rooms[0].minutes == Range { low: 50, high: 67 }
  expect quoted.rooms[0].dollars == Range { low: 133, high: 174 }
  expect quoted.road_minutes == 40 and quoted.road_dollars == 80 + 97
  expect quoted.minutes == Range { low: 90, high: 107 }
  expect quoted.dollars == Range { low: 310, high: 351 }
}

test "a sofa and a bookcase that's packed beforehand cost what was worked out by hand" {
  // Two packers take 17 to 22 minutes at $110 an hour, or $32 to $41. That leaves the movers 34 to
  // 45 minutes, or $83 to $109.
  job = job_with([:sofa, :bookcase])
  quoted = price(job, job.rates.small, 2, 1, packers: packers.hire(job))
  expect quoted.rooms[0].dollars == Range { low: 32 + 83 + 12, high: 41 + 109 + 12 }
  expect quoted.minutes == Range { low: 74, high: 85 } and quoted.packing_fee == 150
  expect quoted.dollars == Range { low: 127 + 177 + 150, high: 162 + 177 + 150 }
}

test "three trips are five drives" {
  job = Job { ..job_with([:sofa]), drive_minutes: 30 }
  expect price(job, job.rates.small, 2, 3).road_minutes == 5 * 30 + 3 * 20
}

test "a room where everything stays costs nothing" {
  var job = job_with([:armoire])
  job.rooms[0].items[0].leave_behind(1)
  expect price(job, job.rates.small, 2, 1).rooms[0].dollars == Range { low: 0, high: 0 }
}
