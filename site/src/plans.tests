import ./fixtures { job_with, statue }
import ./item { Item }
import ./rates { Rates }
import ./sample

fn compared(job: Job) -> Comparison { compare(job) else panic("the job should have a plan") }

fn teams(job: Job) -> List<Text> {
  compared(job).plans.map(plan => "{plan.team.truck.name} {plan.team.movers}")
}

test "a small load goes in the small truck, with two movers" {
  found = compared(job_with([:sofa, :bookcase]))
  expect found.plans.size == 10
  expect found.recommended.team == Team { truck: :small, movers: 2 }
}

test "crews that can't lift the piano aren't offered" {
  expect teams(job_with([:grand_piano])) == ["large 5", "large 6", "small 5", "small 6"]
}

test "repeated trips win around the corner, and the large truck wins across town" {
  house = sample.home(Rates {})
  near = compared(Job { ..house, drive_minutes: 5 }).recommended
  far = compared(Job { ..house, drive_minutes: 60 }).recommended
  expect near.team.truck == :small and near.trips.size == 2
  expect far.team.truck == :large and far.trips.size == 1
}

test "if nothing fits in a day, the quickest plan is recommended" {
  best = compared(job_with(List.filled(60, :armoire))).recommended
  expect not best.fits_in_a_day() and best.team == Team { truck: :large, movers: 6 }
}

test "the mover's pick is quoted only while it can do the job" {
  pick = Team { truck: :large, movers: 2 }
  var job = Job { ..job_with([:sofa]), preferred: pick }
  expect compared(job).quoted.team == pick
  job.rooms[0].add(:stock(:safe))
  expect compared(job).quoted.team == Team { truck: :small, movers: 4 }
}

test "something too bulky for the small truck leaves only the large one" {
  var job = job_with([])
  job.rooms[0].add(statue(601, 900))
  expect teams(job) == ["large 6"]
}

test "there's no plan for nothing, or for what can't be lifted or loaded" {
  expect compare(job_with([])) is none
  var job = job_with([:sofa])
  job.rooms[0].add(each(statue(10, 901), statue(1601, 10)))
  expect compare(job) is none
}

test "the plans are the same as if what stays behind had never been tapped" (job: Job) {
  var without = copy job
  for edit room in without.rooms {
    moving = room.items.filter(item => item.staying < item.count)
    room.items = moving.map(item => Item { ..item, count: item.count - item.staying, staying: 0 })
  }

  expect compare(job) == compare(without)
}
