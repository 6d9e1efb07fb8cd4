// The inventory as plain data: the cartons to bring, and a spreadsheet of every line.
import csv
import ./catalog { Carton }
import ./job { Job }
import ./tally

pub fn cartons_needed(job: Job, carton: Carton) -> Int {
  job.rooms.sum(
    room => room.items.filter(item => item.carton() == carton).sum(item => item.cartons())
  )
}

pub fn spreadsheet(job: Job) -> Text {
  var sheet = csv.Writer.for_people(',')
  sheet.write_row(["Room", "Item", "Moving", "Staying", "Cartons", "Cubic feet", "Pounds"])
  for room in job.rooms {
    for item in room.items {
      load = tally.of_item(item, tally.conditions_in(job, room))
      sheet.write_row([
        room.name,
        item.article.name(),
        "{item.moving()}",
        "{item.staying}",
        "{load.cartons}",
        "{load.cubic_feet}",
        "{load.pounds}",
      ])
    }
  }

  // Excel needs this mark to read the file as UTF-8.
  "\u{feff}{sheet.take_text()}"
}
