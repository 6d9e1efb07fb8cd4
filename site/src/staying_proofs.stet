// Proves that what stays behind has no part in the trips, the crew, the hours or the price.
part of plans

// What a room's list would be if the things that stay had never been tapped. The ids are left out,
// since they depend on what was tapped earlier.
spec fn moving_lines(room: Room) -> List<Item> {
  room.items.filter(item => item.staying < item.count).map(moving_part)
}

spec fn moving_part(item: Item) -> Item {
  Item { ..item, id: 0, count: item.count - item.staying, staying: 0 }
}

spec fn rooms_move_the_same(a: Room, b: Room) -> Bool {
  a.id == b.id
    and a.floor == b.floor
    and a.crew_packs == b.crew_packs
    and moving_lines(a) == moving_lines(b)
}

// Whether two jobs differ only in what stays behind.
spec fn move_the_same(a: Job, b: Job) -> Bool {
  Job { ..a, rooms: b.rooms } == b
    and a.rooms.size == b.rooms.size
    and every at in 0..a.rooms.size { rooms_move_the_same(a.rooms[at], b.rooms[at]) }
}

// Every plan is the same, down to each trip's load and each room's minutes and dollars, and the
// same ones are recommended and quoted.
pub proof fn staying_is_as_if_never_tapped(a: Job, b: Job) {
  require move_the_same(a, b)
  claim if compare(a) returns first and compare(b) returns second { first == second }

  same_plans(a, b, :large)
  same_plans(a, b, :small)
}

proof fn same_plans(a: Job, b: Job, size: TruckSize) {
  require move_the_same(a, b)
  claim if plans_with(a, size) returns first and plans_with(b, size) returns second {
    first == second
  }

  same_pieces(a, b)
  same_crew(a, b)
  same_crew(b, a)
  if plans_with(a, size) returns first and plans_with(b, size) returns second {
    prove if first.size > 0 { offers(second, size, first[0].team.movers) }
    prove if second.size > 0 { offers(first, size, second[0].team.movers) }

    // Both lists run up to the number free, and each has the other's smallest.
    prove first.size == second.size
    prove every at in 0..first.size { first[at] == second[at] } by {
      is_plan_for_both(a, b, second[at])
      has_one_price(a, first[at], second[at])
    }
  }
}

proof fn same_pieces(a: Job, b: Job) {
  require move_the_same(a, b)
  claim loading.all_moving_pieces(a) == loading.all_moving_pieces(b)

  prove every at in 0..a.rooms.size {
    loading.moving_pieces_in(a.rooms[at]) == loading.moving_pieces_in(b.rooms[at])
  } by {
    // Each room's pieces come from its moving lines, and those are the same in both.
    pieces_are_of_moving_lines(a.rooms[at])
    pieces_are_of_moving_lines(b.rooms[at])
  }

  flat_map_same(a.rooms, loading.moving_pieces_in, b.rooms, loading.moving_pieces_in)
}

proof fn pieces_are_of_moving_lines(room: Room) {
  claim loading.moving_pieces_in(room)
    == moving_lines(room).flat_map(item => loading.moving_pieces(item, room.id))

  filter_flat_map(
    room.items,
    item => item.staying < item.count,
    item => loading.moving_pieces(item, room.id),
  )
  flat_map_same(
    room.items.filter(item => item.staying < item.count),
    item => loading.moving_pieces(item, room.id),
    moving_lines(room),
    item => loading.moving_pieces(item, room.id),
  )
}

proof fn same_crew(a: Job, b: Job) {
  require move_the_same(a, b)
  claim every movers: Int {
    if crew.can_lift_everything(movers, a) { crew.can_lift_everything(movers, b) }
  }
}

proof fn is_plan_for_both(a: Job, b: Job, plan: Plan) {
  require move_the_same(a, b) and is_plan_for(plan, b)
  claim is_plan_for(plan, a)

  same_packers(a, b)
  is_priced_for_both(a, b, plan)

  // Under "Whichever is better", the price that this one beat is the same in both jobs too.
  prove every other: Price {
    if is_other_way(other, plan, b) { is_other_way(other, plan, a) }
  } by {
    if is_other_way(other, plan, b) { is_priced_for_both(a, b, Plan { ..plan, price: other }) }
  }
}

proof fn is_priced_for_both(a: Job, b: Job, plan: Plan) {
  require move_the_same(a, b) and is_priced(plan, b)
  claim is_priced(plan, a)

  prove every at in 0..a.rooms.size {
    tally.room_handling(a, a.rooms[at]) == tally.room_handling(b, b.rooms[at])
      and tally.room_carton_dollars(a, a.rooms[at]) == tally.room_carton_dollars(b, b.rooms[at])
      and tally.room_early_packing(a, a.rooms[at]) == tally.room_early_packing(b, b.rooms[at])
  } by {
    work_is_of_moving_lines(a, a.rooms[at])
    work_is_of_moving_lines(b, b.rooms[at])
  }
}

proof fn same_packers(a: Job, b: Job) {
  require move_the_same(a, b)
  claim packers.has_early_packing(a) == packers.has_early_packing(b)
  claim every hired: Packers {
    packers.are_right_for(hired, a) == packers.are_right_for(hired, b)
  }

  prove every at in 0..a.rooms.size {
    tally.room_early_packing(a, a.rooms[at]) == tally.room_early_packing(b, b.rooms[at])
  } by {
    work_is_of_moving_lines(a, a.rooms[at])
    work_is_of_moving_lines(b, b.rooms[at])
  }

  prove every count: Movers {
    every percent: Int {
      packers.packing_minutes(a, count, percent) == packers.packing_minutes(b, count, percent)
    }
  }
}

proof fn work_is_of_moving_lines(job: Job, room: Room) {
  claim tally.room_handling(job, room)
    == moving_lines(room).sum(item => tally.item_handling(item, tally.conditions_in(job, room)))
  claim tally.room_carton_dollars(job, room)
    == moving_lines(room).sum(item => tally.item_carton_dollars(item, job.service_in(room)))
  claim tally.room_early_packing(job, room)
    == moving_lines(room).sum(item => tally.item_early_packing(item, job.service_in(room)))

  conditions = tally.conditions_in(job, room)
  sum_is_of_moving_lines(room, item => tally.item_handling(item, conditions))
  sum_is_of_moving_lines(room, item => tally.item_carton_dollars(item, job.service_in(room)))
  sum_is_of_moving_lines(room, item => tally.item_early_packing(item, job.service_in(room)))
}

proof fn sum_is_of_moving_lines(room: Room, figure: fn(Item) -> Int) {
  require every item in room.items {
    figure(item) == (if item.staying < item.count { figure(moving_part(item)) } else { 0 })
  }

  claim room.items.sum(figure) == moving_lines(room).sum(figure)
}
