test "rooms of one kind are numbered" {
  var job = Job(Rates {})
  expect job.add_room(:bedroom, :second) == 4
  expect job.add_room(:bedroom, :second) == 5
  expect job.rooms.map(room => room.name)
    == ["Living room", "Kitchen", "Bedroom", "Bedroom 2", "Bedroom 3"]
}

test "an item keeps its settings in another room, and gets an id of its own there" {
  var job = Job(Rates {})
  job.change_room(1, room => room.add(:stock(:bookcase)))
  job.change_room(1, room => room.change_item(1, item => item.leave_behind(1)))
  job.change_room(3, room => room.add(:stock(:crib)))
  job.move_item(1, 1, 3)
  expect job.rooms[0].items.is_empty()
  expect job.rooms[2].items.map(item => (item.id, item.moving())) == [(1, 1), (2, 0)]
}

test "an item isn't lost by moving it to a room that has gone" {
  var job = Job(Rates {})
  job.change_room(1, room => room.add(:stock(:sofa)))
  job.move_item(1, 1, 9)
  expect job.rooms[0].items.size == 1
}

test "a change to a room or a line that has gone changes nothing else" {
  var job = Job(Rates {})
  job.change_room(1, room => room.add(:stock(:sofa)))
  before = copy job
  job.change_room(9, room => room.add(:stock(:rug)))
  job.change_room(1, room => room.change_item(9, item => item.leave_behind(1)))
  job.change_room(1, room => room.remove_one(9))
  job.move_item(9, 1, 2)
  job.move_item(1, 9, 2)
  expect job == before
}
