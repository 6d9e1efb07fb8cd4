import json
import ./job { Access, Team }
import ./room_color { room_color }

// One value that couldn't be read would take all the mover's estimates with it.
test "any binder reads back as it was saved" (binder: Binder) {
  expect json.try_decode<Binder>(json.encode(binder)) == some(binder)
}

test "a binder that was saved before openings were counted still reads" {
  text = `{"open":{"customer":"Bob"},"filed":[{"customer":"Ada"}]}`
  expect json.try_decode<Binder>(text) == some(Binder {
    open: Job { customer: "Bob", timing: :moving_day },
    filed: [Job { customer: "Ada", timing: :moving_day }],
  })
}

test "a binder that was saved before ids were retired reads, and doesn't give them out again" {
  text = `{"open":{"rooms":[{"id":7,"name":"Den","kind":"living","floor":"ground",`
    + `"items":[{"id":4,"article":{"stock":"sofa"}}]}]}}`
  var binder = json.try_decode<Binder>(text) else panic("it should read")
  binder.revise(0, it => it.job.rooms[0].remove_one(4))
  binder.revise(0, it => it.job.rooms[0].add(:stock(:rug)))
  expect binder.open.rooms[0].items.map(line => line.id) == [5]
  binder.revise(0, it => it.job.rooms.clear())
  binder.revise(0, it => it.job.add_room(:garage, :ground))
  expect binder.open.rooms[0].id > 7
}

test "an estimate is blank again once its steps have been taken back" {
  var binder = Binder { open: Job(Rates {}) }
  binder.revise(0, it => it.job.rooms[0].add(:stock(:sofa)))
  expect not is_blank(binder.open)
  binder.revise(0, it => it.job.rooms[0].remove_one(1))
  expect is_blank(binder.open)
  binder.revise(0, it => it.job.rooms.truncate(2))
  expect not is_blank(binder.open)
  binder.revise(0, it => it.job.add_room(:bedroom, :ground))
  expect is_blank(binder.open)
}

test "rooms that have come and gone don't use up the colors" {
  var binder = Binder { open: Job(Rates {}) }
  for _ in 0..12 {
    binder.revise(0, it => it.job.add_room(:garage, :ground))
    expect room_color(binder.open.rooms[3].id) == room_color(4)
    binder.revise(0, it => it.job.rooms.truncate(3))
  }
}

test "a filed job that was saved with the switch for packing keeps all else that it had" {
  text = `{"open":{},"filed":[{"customer":"Ada",`
    + `"rooms":[{"id":7,"name":"Den","kind":"living","floor":"third"}],`
    + `"origin":{"flights":2},"destination":{"flights":3},"is_new_home_one_level":true,`
    + `"drive_minutes":45,"does_crew_pack":false,"rates":{"mover_hourly":70},`
    + `"preferred":{"truck":"large","movers":5},"retired_room_id":9}]}`
  expect json.decode<Binder>(text).filed == [
    Job {
      customer: "Ada",
      rooms: [Room { id: 7, name: "Den", kind: :living, floor: :third }],
      origin: Access { flights: 2 },
      destination: Access { flights: 3 },
      is_new_home_one_level: true,
      drive_minutes: 45,
      crew_packs: :nothing,
      timing: :moving_day,
      rates: Rates { mover_hourly: 70 },
      preferred: Team { truck: :large, movers: 5 },
      retired_room_id: 9,
    },
  ]
}

test "a blank estimate that was saved before there were packing days is still blank" {
  text = `{"open":{"rooms":` + json.encode(Job(Rates {}).rooms) + `,"does_crew_pack":true}}`
  saved = json.decode<Binder>(text).open
  expect saved.timing == :moving_day and is_blank(saved)
}
