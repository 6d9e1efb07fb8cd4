import ./fixtures { job_with }

test "each 150 pounds takes another mover, and nobody works alone" {
  expect needed_for(0) == 2 and needed_for(300) == 2
  expect needed_for(301) == 3 and needed_for(900) == 6 and needed_for(901) == 7
}

test "the heaviest item that's moving sets the crew" {
  var job = job_with([:sleeper_sofa, :upright_piano, :upright_piano, :chair])
  expect needed(job) == 4
  job.rooms[0].items[1].leave_behind(1)
  expect needed(job) == 4
  job.rooms[0].items[1].leave_behind(2)
  expect needed(job) == 3 and heaviest(job) == some(:stock(:sleeper_sofa))
}

test "an empty home has no heaviest item" { expect heaviest(job_with([])) is none }
