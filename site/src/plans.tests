import ./catalog { Kind }
import ./fixtures { job_with, statue }
import ./item { Item }
import ./job { Access }
import ./model { Home, Offer, Shift, Sort, Thing, sixes }
import ./rates { Rates, Truck }
import ./sample

fn compared(job: Job) -> Comparison { compare(job) else panic("the job should have a plan") }

fn teams(job: Job) -> List<Text> {
  compared(job).plans.map(plan => "{plan.team.truck.name} {plan.team.movers}")
}

test "a small load goes in the small truck, with two movers" {
  found = compared(job_with([:sofa, :bookcase]))
  expect found.plans.size == 10
  expect found.recommended.team == Team { truck: :small, movers: 2 }
}

test "crews that can't lift the piano aren't offered" {
  expect teams(job_with([:grand_piano])) == ["large 5", "large 6", "small 5", "small 6"]
}

test "crews that are larger than the number free aren't offered, even if that leaves none" {
  piano = job_with([:upright_piano])
  expect teams(Job { ..piano, movers_free: 5 }) == ["large 4", "large 5", "small 4", "small 5"]
  expect teams(Job { ..piano, movers_free: 4 }) == ["large 4", "small 4"]
  expect compare(Job { ..piano, movers_free: 3 }) is none
}

test "repeated trips win around the corner, and the large truck wins across town" {
  house = sample.home(Rates {})
  near = compared(Job { ..house, drive_minutes: 5 }).recommended
  far = compared(Job { ..house, drive_minutes: 60 }).recommended
  expect near.team.truck == :small and near.trips.size == 2
  expect far.team.truck == :large and far.trips.size == 1
}

test "if nothing fits in a day, the quickest plan is recommended" {
  best = compared(job_with(List.filled(60, :armoire))).recommended
  expect not best.price.fits_in_a_day() and best.team == Team { truck: :large, movers: 6 }
}

test "the mover's pick is quoted only while it can do the job" {
  pick = Team { truck: :large, movers: 2 }
  var job = Job { ..job_with([:sofa]), preferred: pick }
  expect compared(job).quoted.team == pick
  job.rooms[0].add(:stock(:safe))
  expect compared(job).quoted.team == Team { truck: :small, movers: 4 }
}

test "something too bulky for the small truck leaves only the large one" {
  var job = job_with([])
  job.rooms[0].add(statue(601, 900))
  expect teams(job) == ["large 6"]
}

test "there's no plan for nothing, or for what can't be lifted or loaded" {
  expect compare(job_with([])) is none
  var job = job_with([:sofa])
  job.rooms[0].add(each(statue(10, 901), statue(1601, 10)))
  expect compare(job) is none
}

test "the plans are the same as if what stays behind had never been tapped" (job: Job) {
  var without = copy job
  for edit room in without.rooms {
    moving = room.items.filter(item => item.staying < item.count)
    room.items = moving.map(item => Item { ..item, count: item.count - item.staying, staying: 0 })
  }

  expect compare(job) == compare(without)
  expect compare(Job { ..job, movers_free: 6 }) == compare(Job { ..without, movers_free: 6 })
}

fn offered(job: Job) -> List<Offer> {
  found = compare(job)?.plans else []
  found.map(plan => Offer {
    team: plan.team,
    trips: plan.trips.size,
    minutes: [plan.price.minutes.low, plan.price.minutes.high],
    dollars: [plan.price.dollars.low, plan.price.dollars.high],
    early: plan.price.packers.map(hired => Shift {
      packers: hired.count,
      minutes: [hired.minutes.low, hired.minutes.high],
      days: hired.days,
    }),
  })
}

test "the teams, trips, hours and prices are those of a plain model" (home: Home) {
  expect_as_modeled(home)
}

// With few movers free, many homes have no plan, so each is tried with all six too.
fn expect_as_modeled(home: Home) {
  for tried in [home, Home { ..home, free: 6 }] { expect tried.offers() == offered(tried.job()) }
}

type Cupboards = Int where 0 <= it <= 8

// Few generated homes have enough to pack for a third packer, let alone a second day.
test "a home with a great deal to pack gets the plain model's plans" (
  home: Home,
  cupboards: Cupboards,
) {
  dishes = Thing { ..Thing.tapped(:dishes), floor: :second, fullness: :crammed }
  batches = home.batches[..min(home.batches.size, 8)] + sixes(cupboards, dishes)
  expect_as_modeled(Home { ..home, batches, crew_packs: :everything })
}

test "each thing in the catalog is quoted by its own figures" {
  kind = Kind.all[each(0..Kind.all.size)]
  sort = Sort.from_name(kind.name) else panic("the model should have each thing")
  alone = Home {
    batches: [(1, Thing.tapped(sort))],
    origin: Access {},
    destination: Access {},
    is_new_home_one_level: false,
    drive_minutes: 20,
    crew_packs: :everything,
    rates: none,
  }

  expect offered(job_with([kind])) == alone.offers()
}

test "a plan of exactly ten hours fits in a day, and one of a minute more doesn't" {
  // Three statues are 54,000 seconds of work, or 540 minutes for two movers on a slow day. The
  // truck is free here, so the smallest crew is the cheapest.
  var job = Job { ..job_with([]), drive_minutes: 40 }
  job.rates.large = Truck { cubic_feet: 2000, pounds: 10_000, fee: 0, hourly: 0 }
  for _ in 0..3 { job.rooms[0].add(statue(588, 90)) }
  best = compared(job).recommended
  expect best.team == Team { truck: :large, movers: 2 } and best.price.minutes.high == 600
  job.drive_minutes = 41
  expect compared(job).recommended.team == Team { truck: :large, movers: 3 }
}

test "a tie goes to the large truck, and then to the smaller crew" {
  free = Truck { cubic_feet: 600, pounds: 3500, fee: 0, hourly: 0 }
  job = Job { ..job_with([:safe]), rates: Rates { mover_hourly: 0, large: free, small: free } }
  expect compared(job).recommended.team == Team { truck: :large, movers: 4 }
}

test "each thing in the catalog can be quoted, and just these need more than two movers" {
  crews = Kind.all.map(kind => (kind, compared(job_with([kind])).plans[0].team.movers))
  expect crews.filter(((_, movers)) => movers > 2) == [
    (Kind.sleeper_sofa, 3),
    (:upright_piano, 4),
    (:grand_piano, 5),
    (:pool_table, 6),
    (:safe, 4),
  ]
}

fn volumes(job: Job, size: TruckSize) -> List<Int> {
  plan = compared(job).plans.first_where(plan => plan.team.truck == size) else return []
  plan.trips.map(trip => Int(trip.cubic_feet))
}

test "a load isn't spread unless that saves a trip" {
  expect volumes(job_with(List.filled(13, :sofa)), :small) == [600, 50]
  var job = job_with([])
  for _ in 0..3 { job.rooms[0].add(statue(400, 300)) }
  expect volumes(job, :small) == [400, 400, 400]

  dollars = compared(sample.home(Rates {})).quoted.price.dollars
  expect dollars.low == 2265 and dollars.high == 2744
}

test "the large truck's load is spread if that saves a trip" {
  // The sofas alone would fill one trip, and the books are 40 lb too heavy for another.
  job = job_with(List.filled(32, Kind.sofa) + List.filled(251, Kind.books))
  expect volumes(job, :large) == [1052, 1050]
}

test "packing is left for moving day when a packing day would cost just the same" {
  var job = Job {
    ..job_with(List.filled(10, :dishes)),
    preferred: Team { truck: :large, movers: 2 },
  }

  same_day = compared(Job { ..job, timing: :moving_day }).quoted.price
  beforehand = compared(Job { ..job, timing: :beforehand }).quoted.price
  job.rates.packing_day += same_day.dollars.high - beforehand.dollars.high
  expect compared(job).quoted.price == same_day
  job.rates.packing_day -= 1
  expect compared(job).quoted.price.packers is not none
}
