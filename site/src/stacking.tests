import ./loading
import ./rates { Truck }

test "a half-full truck is drawn half full, from the front wall" {
  truck = Truck { cubic_feet: 256, pounds: 1000, fee: 0, hourly: 0 }
  pieces = [
    Piece { room_id: 1, cubic_feet: 16, pounds: 1 },
    Piece { room_id: 2, cubic_feet: 64, pounds: 1 },
    Piece { room_id: 1, cubic_feet: 48, pounds: 1 },
  ]

  trips = loading.load(pieces, truck) else panic("they all fit")
  expect blocks(trips[0]) == [
    Block { room_id: 1, from_front: 0.0, from_floor: 0.0, depth: 0.25, height: 0.75 },
    Block { room_id: 1, from_front: 0.0, from_floor: 0.75, depth: 0.25, height: 0.25 },
    Block { room_id: 2, from_front: 0.25, from_floor: 0.0, depth: 0.25, height: 1.0 },
  ]
}
