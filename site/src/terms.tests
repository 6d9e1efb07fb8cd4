import ./fixtures { job_with }
import ./rates { Rates }
import ./sample

test "the terms name the rooms that the crew packs, where that's only some" {
  var job = sample.home(Rates {})
  expect who_packs(job, none).starts_with("We supply and pack all the cartons.")
  expect not who_packs(job, none).contains("You")

  job.crew_packs = :breakables
  expect who_packs(job, none).starts_with("We supply and pack the dish and picture cartons.")
  expect who_packs(job, none)
    .ends_with("You supply the other cartons, and pack them before moving day.")

  job.rooms[0].crew_packs = :everything
  job.rooms[2].crew_packs = :everything
  expect who_packs(job, none).starts_with(
    "We supply and pack the cartons in Living room and Bedroom, "
      + "and the dish and picture cartons in Kitchen."
  )
}

test "the terms don't promise packing where the crew has none" {
  expect who_packs(job_with([:sofa]), none) == "There are no cartons to pack."
  expect who_packs(Job { ..job_with([:books]), crew_packs: each(:breakables, :nothing) }, none)
    == "You supply the cartons, and pack them before the crew comes."
}
