// The inventory as plain data: the cartons to bring, and a spreadsheet of every line.
import csv
import ./catalog { Carton }
import ./item { Item, moving_cartons }
import ./job { Job }
import ./packing { Party }
import ./room { Room }
import ./tally

// Who supplies and packs a line's cartons, or none if it has no cartons.
pub fn packed_by(job: Job, room: Room, item: Item) -> Party? {
  claim (result is none) == (moving_cartons(item) == 0)

  // The crew is named just where the customer pays for the cartons.
  claim (result == some(:crew)) == (tally.item_carton_dollars(item, job.service_in(room)) > 0)

  if item.cartons() == 0 { return none }
  if job.service_in(room).covers(item.carton()) { :crew } else { :customer }
}

pub fn cartons_needed(job: Job, party: Party, carton: Carton) -> Int {
  job.rooms.sum(room => cartons_in(job, room, party, carton))
}

fn cartons_in(job: Job, room: Room, party: Party, carton: Carton) -> Int {
  room.items.sum(item => {
    is_counted = item.carton() == carton and packed_by(job, room, item) == some(party)
    if is_counted { item.cartons() } else { 0 }
  })
}

// Each carton that's moving is on the crew's list or the customer's, and none is on both.
pub proof fn each_carton_is_listed_once(job: Job, carton: Carton) {
  claim if cartons_needed(job, :crew, carton) returns ours
      and cartons_needed(job, :customer, carton) returns yours {
    ours + yours == job.rooms.sum(room => room.items.sum(item => if item.carton() == carton {
      moving_cartons(item)
    } else {
      0
    }))
  }
}

pub fn spreadsheet(job: Job) -> Text {
  var sheet = csv.Writer.for_people(',')
  sheet.write_row([
    "Room", "Item", "Moving", "Staying", "Cartons", "Cubic feet", "Pounds", "Packed by",
  ])
  for room in job.rooms {
    for item in room.items {
      load = tally.of_item(item, tally.conditions_in(job, room))
      sheet.write_row([
        room.name,
        item.article.name(),
        "{item.moving()}",
        "{item.staying}",
        "{load.cartons}",
        "{load.cubic_feet}",
        "{load.pounds}",
        packed_by(job, room, item)?.label else "",
      ])
    }
  }

  // Excel needs this mark to read the file as UTF-8.
  "\u{feff}{sheet.take_text()}"
}
