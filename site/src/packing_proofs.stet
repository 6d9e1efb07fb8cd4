// Proves that who packs, and when, has no part in the trips or in the crews that are allowed.
part of plans

// Whether two jobs differ only in who packs, at home or in any room, and in when.
spec fn differ_in_packing(a: Job, b: Job) -> Bool {
  Job { ..a, rooms: b.rooms, crew_packs: b.crew_packs, timing: b.timing } == b
    and a.rooms.size == b.rooms.size
    and every at, room in b.rooms { Room { ..a.rooms[at], crew_packs: room.crew_packs } == room }
}

// The same teams are offered, and each truck has the same load on each trip.
pub proof fn packing_changes_no_trip_or_crew(a: Job, b: Job) {
  require differ_in_packing(a, b)
  claim if compare(a) returns first and compare(b) returns second {
    (first is none) == (second is none)
  }

  claim if compare(a) returns some(first) and compare(b) returns some(second) {
    every size: TruckSize {
      every movers: Int {
        offers(first.plans, size, movers) == offers(second.plans, size, movers)
      }
    }
  }

  claim if compare(a) returns some(first) and compare(b) returns some(second) {
    every one in first.plans {
      every other in second.plans {
        one.team.truck != other.team.truck or one.trips == other.trips
      }
    }
  }

  flat_map_same(a.rooms, loading.moving_pieces_in, b.rooms, loading.moving_pieces_in)
}
