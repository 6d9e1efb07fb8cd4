// The price, itemized by room.
import fields
import extra/data_table
import ./job { Job }
import ./plans { Plan }
import ./pricing { Range }
import ./tally { Tally }
import ./wording

data Row {
  id: Text,
  name: Text,
  volume: Text = "",
  weight: Text = "",
  cartons: Text = "",
  price: Text,
}

pub Row is fields.Fields

pub view Charges(job: Job, plan: Plan) {
  live columns = [
    data_table.column("name", "Room", sortable: false, cell_class: "wrap"),
    figure_column("volume", "Volume"),
    figure_column("weight", "Weight"),
    figure_column("cartons", "Cartons"),
    data_table.column("price", "Price", sortable: false, numeric: true, cell_class: "card-top"),
  ]
  live table = data_table.table(rows(job, plan), row => row.id, @columns, is_paged: false)

  <data_table.Table table={@table} label="Price by room" class="charges"/>
}

fn figure_column(field: Str, label: Str) -> data_table.Column {
  data_table.column(field, label, sortable: false, numeric: true)
}

fn rows(job: Job, plan: Plan) -> List<Row> {
  var listed = List<Row>()
  for charge in plan.price.rooms {
    room = job.room(charge.room_id) else panic("the plan was made for this job")
    if room.items.is_empty() { continue }
    listed.push(tally_row("{room.id}", room.name, tally.of_room(job, room), charge.dollars))
  }

  listed.push(Row {
    id: "road",
    name: "Truck and driving",
    price: wording.money(plan.price.road_dollars),
  })

  if plan.price.packers is some(hired) {
    listed.push(Row {
      id: "packing",
      name: wording.packing_days(hired.days),
      price: wording.money(plan.price.packing_fee),
    })
  }

  listed.push(tally_row("total", "Total", tally.of_job(job), plan.price.dollars))
  listed
}

fn tally_row(id: Str, name: Str, load: Tally, dollars: Range) -> Row {
  Row {
    id,
    name,
    volume: wording.volume(load.cubic_feet),
    weight: wording.weight(load.pounds),
    cartons: load.cartons.with_commas(),
    price: wording.money_range(dollars),
  }
}
