import ./catalog { Kind }

fn room_with(kinds: [Kind]) -> Room {
  var room = Room { id: 1, name: "Den", kind: :living, floor: :ground }
  for kind in kinds { room.add(:stock(kind)) }
  room
}

fn lines(room: Room) -> List<Text> {
  room.items.map(item => "{item.moving()} of {item.count} {item.article.name()}")
}

test "a second tap joins the first one's line" {
  expect lines(room_with([:chair, :sofa, :chair])) == ["2 of 2 Chair", "1 of 1 Sofa"]
}

test "a tap doesn't join a line that was adjusted" {
  var room = room_with([:bookcase])
  room.change_item(1, item => item.fullness = :half)
  room.add(:stock(:bookcase))
  expect room.items.map(item => item.cartons()) == [3, 6]
  expect room.count_of(:stock(:bookcase)) == 2
}

test "a tap adds one that moves, even if the others stay" {
  var room = room_with([:sofa])
  room.change_item(1, item => item.leave_behind(1))
  room.add(:stock(:sofa))
  expect lines(room) == ["1 of 2 Sofa"]
}

test "a full line spills into a new one" {
  expect lines(room_with(List.filled(100, Kind.chair))) == ["99 of 99 Chair", "1 of 1 Chair"]
}

test "removing takes the moving ones first, and then the line" {
  var room = room_with([:chair, :chair, :chair])
  room.change_item(1, item => item.leave_behind(2))
  room.remove_one(1)
  expect lines(room) == ["0 of 2 Chair"]
  room.remove_one(1)
  expect lines(room) == ["0 of 1 Chair"]
  room.remove_one(1)
  room.remove_one(1)
  expect room.items.is_empty()
}
