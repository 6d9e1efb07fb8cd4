// A made-up home, for someone who wants to see the page at work before they tap anything.
import ./catalog { Kind }
import ./job { Access, Job }
import ./rates { Rates }
import ./room { Floor, RoomKind }

pub fn home(take rates: Rates) -> Job {
  var job = Job {
    customer: "The Alvarez family (sample)",
    origin: Access { address: "18 Alder Street", carry_feet: 75 },
    destination: Access { address: "240 Quarry Road", flights: 1 },
    drive_minutes: 25,
    rates,
  }

  furnish(edit job, :living, :ground, [
    (1, :sofa), (2, :armchair), (1, :television), (2, :bookcase), (1, :floor_lamp),
    (1, :upright_piano),
  ])
  furnish(edit job, :kitchen, :ground, [
    (1, :refrigerator), (1, :dining_table), (4, :chair), (2, :dishes), (1, :pots),
  ])
  furnish(edit job, :bedroom, :second, [
    (1, :queen_bed), (2, :nightstand), (1, :dresser), (2, :closet),
  ])
  furnish(edit job, :kids, :second, [(1, :bunk_bed), (1, :desk), (1, :toys), (2, :books)])
  furnish(edit job, :laundry, :basement, [(1, :washer), (1, :dryer), (1, :linens)])
  furnish(edit job, :storage, :basement, [(1, :shelving), (2, :bicycle), (1, :tools)])

  // The refrigerator was sold with the house.
  job.rooms[1].items[0].leave_behind(1)
  job
}

fn furnish(edit job: Job, room_kind: RoomKind, floor: Floor, things: [(Int, Kind)]) {
  id = job.add_room(room_kind, floor)
  for (count, kind) in things {
    for _ in 0..count { job.change_room(id, room => room.add(:stock(kind))) }
  }
}
