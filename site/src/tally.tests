import ./room { Floor }

const easy = Conditions { flights: 0, stretches: 0, crew_packs: :everything }

test "an armoire is its own bulk and two wardrobe cartons, and is taken apart" {
  // That's 45 + 2 × 13 cubic feet, and 220 + 2 × 45 pounds.
  tally = of_item(Item(1, :stock(:armoire)), Conditions { ..easy, flights: 3, stretches: 2 })
  work = Work { packing: 720, teardown: 3600, carrying: 3370, stairs: 930, long_carry: 284 }
  expect tally == Tally { cubic_feet: 71, pounds: 310, cartons: 2, carton_dollars: 28, work }
}

test "cartons that the customer packs are still carried, but aren't sold or packed" {
  tally = of_item(Item(1, :stock(:books)), Conditions { ..easy, crew_packs: :nothing })
  expect tally == Tally { cubic_feet: 2, pounds: 40, cartons: 1, work: Work { carrying: 220 } }
}

fn conditions_on(job: Job, floor: Floor) -> Conditions {
  conditions_in(job, Room { id: 1, name: "Den", kind: :living, floor })
}

test "stairs count indoors and out, at both homes" {
  var job = Job { origin: Access { flights: 3 }, destination: Access { flights: 5 } }
  expect Floor.all.map(floor => conditions_on(job, floor).flights) == [12, 10, 8, 10]
  job.is_new_home_one_level = true
  expect conditions_on(job, :third).flights == 10
  job.destination.has_elevator = true
  expect conditions_on(job, :third).flights == 6
  job.destination.flights = 0
  expect conditions_on(job, :third).flights == 5
}

test "a carry is long only past 50 feet" {
  expect long_stretches(Access { carry_feet: 0 }) == 0
  expect long_stretches(Access { carry_feet: 50 }) == 0
  expect long_stretches(Access { carry_feet: 51 }) == 1
  job = Job { origin: Access { carry_feet: 75 }, destination: Access { carry_feet: 150 } }
  expect conditions_on(job, :ground).stretches == 5
}

test "each kind of work is added up by itself, over lines and rooms" {
  // Each armoire has the figures above, but only the two upstairs have three flights.
  var job = Job { origin: Access { flights: 1, carry_feet: 100 } }
  for floor in [Floor.second, Floor.ground] {
    id = job.add_room(:bedroom, floor)
    for _ in 0..2 {
      job.change_room(id, room => room.adopt(Item(0, :stock(:armoire))))
    }
  }

  work = Work { packing: 2880, teardown: 14_400, carrying: 13_480, stairs: 2480, long_carry: 1136 }
  expect of_job(job)
    == Tally { cubic_feet: 284, pounds: 1240, cartons: 8, carton_dollars: 112, work }
}
