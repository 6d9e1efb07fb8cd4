// A slow, plain estimate, written from "How it estimates" in README.md. It has its own copy of each
// figure, since the proofs take those as given, and it counts things and cartons one by one.
import ./catalog { Kind }
import ./fixtures { statue }
import ./item { Article, Fullness, Item }
import ./job { Access, DriveMinutes, Job, Team }
import ./packing { Service, Timing }
import ./rates { Rates, Truck, TruckSize }
import ./room { Floor }

pub table Packing | cubic_feet: Size | pounds: Size | minutes: Size | dollars: Size {
  book            | 2                | 40           | 6             | 2
  medium          | 3                | 30           | 10            | 3
  large           | 5                | 25           | 8             | 4
  dish            | 5                | 50           | 30            | 9
  wardrobe        | 13               | 45           | 6             | 14
  picture         | 3                | 20           | 12            | 8
}

// Each thing in the catalog, by the same name, and a statue as the mover's own. To change a figure
// on purpose, change it in three places: catalog.stet, here, and its column's total in
// catalog.tests.
pub table Sort | label: Str | cubic_feet: Int | pounds: Int | apart_minutes: Int
    | is_usually_apart: Bool | cartons: Int | packing: Packing {
  sofa          | "Sofa"               | 50  | 180 | 15  | false | 0 | :book
  loveseat      | "Loveseat"           | 35  | 120 | 15  | false | 0 | :book
  sleeper_sofa  | "Sleeper sofa"       | 55  | 310 | 25  | false | 0 | :book
  armchair      | "Armchair"           | 20  | 70  | 0   | false | 0 | :book
  coffee_table  | "Coffee table"       | 10  | 40  | 0   | false | 0 | :book
  side_table    | "Side table"         | 4   | 20  | 0   | false | 0 | :book
  television    | "TV and stand"       | 22  | 110 | 15  | false | 1 | :medium
  bookcase      | "Bookcase"           | 20  | 80  | 20  | false | 6 | :book
  floor_lamp    | "Floor lamp"         | 3   | 12  | 0   | false | 0 | :book
  rug           | "Rug"                | 8   | 40  | 0   | false | 0 | :book
  plant         | "Potted plant"       | 6   | 30  | 0   | false | 0 | :book
  upright_piano | "Upright piano"      | 60  | 500 | 0   | false | 0 | :book
  grand_piano   | "Grand piano"        | 80  | 750 | 90  | true  | 0 | :book
  dining_table  | "Dining table"       | 30  | 130 | 25  | true  | 0 | :book
  chair         | "Chair"              | 5   | 15  | 0   | false | 0 | :book
  stool         | "Stool"              | 3   | 12  | 0   | false | 0 | :book
  china_cabinet | "China cabinet"      | 40  | 190 | 30  | false | 3 | :dish
  sideboard     | "Sideboard"          | 30  | 140 | 0   | false | 2 | :dish
  refrigerator  | "Refrigerator"       | 50  | 280 | 30  | false | 0 | :book
  stove         | "Stove"              | 25  | 170 | 0   | false | 0 | :book
  microwave     | "Microwave"          | 3   | 35  | 0   | false | 0 | :book
  washer        | "Washer"             | 25  | 190 | 0   | false | 0 | :book
  dryer         | "Dryer"              | 25  | 125 | 0   | false | 0 | :book
  freezer       | "Chest freezer"      | 30  | 150 | 0   | false | 0 | :book
  king_bed      | "King bed"           | 75  | 270 | 50  | true  | 0 | :book
  queen_bed     | "Queen bed"          | 60  | 200 | 40  | true  | 0 | :book
  twin_bed      | "Twin bed"           | 35  | 100 | 25  | true  | 0 | :book
  bunk_bed      | "Bunk bed"           | 65  | 220 | 80  | true  | 0 | :book
  crib          | "Crib"               | 12  | 50  | 35  | true  | 0 | :book
  dresser       | "Dresser"            | 30  | 130 | 0   | false | 2 | :large
  nightstand    | "Nightstand"         | 5   | 30  | 0   | false | 0 | :book
  armoire       | "Armoire"            | 45  | 220 | 60  | true  | 2 | :wardrobe
  desk          | "Desk"               | 25  | 110 | 30  | false | 1 | :medium
  office_chair  | "Office chair"       | 10  | 35  | 0   | false | 0 | :book
  file_cabinet  | "File cabinet"       | 12  | 80  | 0   | false | 4 | :book
  workbench     | "Workbench"          | 30  | 160 | 30  | false | 0 | :book
  shelving      | "Storage rack"       | 15  | 60  | 20  | true  | 6 | :medium
  bicycle       | "Bicycle"            | 10  | 30  | 0   | false | 0 | :book
  mower         | "Lawn mower"         | 15  | 80  | 0   | false | 0 | :book
  grill         | "Grill"              | 20  | 100 | 0   | false | 0 | :book
  patio_table   | "Patio table"        | 25  | 70  | 15  | false | 0 | :book
  treadmill     | "Treadmill"          | 35  | 250 | 40  | true  | 0 | :book
  pool_table    | "Pool table"         | 70  | 800 | 180 | true  | 0 | :book
  safe          | "Safe"               | 20  | 600 | 0   | false | 0 | :book
  books         | "Shelf of books"     | 0   | 0   | 0   | false | 1 | :book
  closet        | "Closet of clothes"  | 0   | 0   | 0   | false | 4 | :wardrobe
  linens        | "Linens"             | 0   | 0   | 0   | false | 3 | :large
  shoes         | "Shoes"              | 0   | 0   | 0   | false | 2 | :medium
  dishes        | "Cupboard of dishes" | 0   | 0   | 0   | false | 2 | :dish
  pots          | "Pots and pans"      | 0   | 0   | 0   | false | 3 | :medium
  pantry        | "Pantry"             | 0   | 0   | 0   | false | 4 | :book
  toiletries    | "Toiletries"         | 0   | 0   | 0   | false | 2 | :medium
  toys          | "Toys"               | 0   | 0   | 0   | false | 3 | :large
  pictures      | "Picture or mirror"  | 0   | 0   | 0   | false | 1 | :picture
  computer      | "Computer"           | 0   | 0   | 0   | false | 2 | :medium
  tools         | "Hand tools"         | 0   | 0   | 0   | false | 3 | :book
  odds_and_ends | "Odds and ends"      | 0   | 0   | 0   | false | 1 | :medium
  statue        | "Statue"             | 350 | 90  | 30  | false | 0 | :book
}

fn Sort.article(self) -> Article {
  if Kind.from_name(@name) is some(kind) { :stock(kind) } else { statue(350, 90) }
}

pub data Thing { sort: Sort, floor: Floor, fullness: Fullness, is_taken_apart: Bool, stays: Bool }

// Things come several at a time, so that they often share a line.
pub type Copies = Int where 1 <= it <= 6
pub type Batches = List<(Copies, Thing)> where it.size <= 16

// A thing as it is when it's tapped on the ground floor.
pub fn Thing.tapped(sort: Sort) -> Thing {
  Thing {
    sort,
    floor: :ground,
    fullness: :full,
    is_taken_apart: sort.is_usually_apart,
    stays: false,
  }
}

// That many batches of six.
pub fn sixes(count: Size, thing: Thing) -> List<(Copies, Thing)> {
  List.filled(count, (Copies(6), thing))
}

pub type Free = Int where 2 <= it <= 6

// A home has one room on each floor.
pub data Home {
  batches: Batches,
  origin: Access,
  destination: Access,
  is_new_home_one_level: Bool,
  drive_minutes: DriveMinutes,
  crew_packs: Service,
  // The rooms that have their own choice. The first for a floor counts.
  own_choices: List<(Floor, Service)> = [],
  timing: Timing = :whichever,
  free: Free = 6,
  rates: Rates?,
}

// Each list has the figure for a good day, and then for a slow one.
pub data Offer { team: Team, trips: Int, minutes: List<Int>, dollars: List<Int>, early: Shift? }

// The packers' work.
pub data Shift { packers: Int, minutes: List<Int>, days: Int }

fn Home.things(self) -> List<Thing> {
  @batches.flat_map(((copies, thing)) => List.filled(copies, thing))
}

// The same home as the page keeps it, where things that are alike share a line.
pub fn Home.job(self) -> Job {
  var job = Job {
    origin: @origin,
    destination: @destination,
    is_new_home_one_level: @is_new_home_one_level,
    drive_minutes: @drive_minutes,
    crew_packs: @crew_packs,
    timing: @timing,
    movers_free: @free,
    rates: @rates else Rates {},
  }

  for floor in Floor.all { job.add_room(:bedroom, floor) }
  for (floor, choice) in @own_choices.reversed() { job.rooms[Int(floor)].crew_packs = choice }
  for alike in lines(@things()) {
    thing = alike[0]
    var line = Item {
      id: 0,
      article: thing.sort.article(),
      fullness: thing.fullness,
      is_taken_apart: thing.is_taken_apart,
    }

    for _ in 1..alike.size { line.add_one() }
    line.leave_behind(alike.count(other => other.stays))
    job.rooms[Int(thing.floor)].adopt(line)
  }

  job
}

fn lines(things: [Thing]) -> List<List<Thing>> {
  var found = List<List<Thing>>()
  for at, thing in things {
    if things[..at].any(other => is_alike(other, thing)) { continue }
    found.push(things.filter(other => is_alike(other, thing)))
  }

  found
}

fn is_alike(a: Thing, b: Thing) -> Bool { Thing { ..a, stays: b.stays } == b }

pub fn Home.offers(self) -> List<Offer> {
  rates = @rates else Rates {}
  moving = lines(@things().filter(thing => not thing.stays))
  load = moving.flat_map(line => pieces(line))
  var offers = List<Offer>()
  for (size, truck) in [(TruckSize.large, rates.large), (TruckSize.small, rates.small)] {
    if load.is_empty() or load.any(piece => not holds(truck, [piece])) { continue }
    trips = truckloads(load, truck).size
    for movers in 2..=6 {
      if movers > @free or load.any(piece => piece.pounds > 150 * movers) { continue }
      team = Team { truck: size, movers }
      same_day = @offer(moving, team, truck, trips, none)
      beforehand = @offer(moving, team, truck, trips, @shift(moving))
      offers.push(match @timing {
        :moving_day => same_day
        :beforehand => beforehand
        :whichever =>
          [same_day, beforehand].sorted_by(way => (way.minutes[1] > 600, way.dollars[1]))[0]
      })
    }
  }

  offers
}

fn Home.offer(
  self,
  moving: [List<Thing>],
  team: Team,
  truck: Truck,
  trips: Int,
  early: Shift?,
) -> Offer {
  rates = @rates else Rates {}
  rate = team.movers * rates.mover_hourly + truck.hourly
  on_road = trips * (20 + 2 * @drive_minutes) - @drive_minutes
  var offer = Offer { team, trips, minutes: [], dollars: [], early }
  for percent in [90, 120] {
    var minutes = on_road, dollars = truck.fee + (on_road * rate).ceil_div(60)
    for floor in Floor.all {
      here = moving.filter(line => line[0].floor == floor)
      var seconds = here.sum(line => @seconds(line))
      if early is some(shift) {
        packing = here.sum(line => @early_seconds(line))
        seconds -= packing
        dollars += (
          shared(packing, shift.packers, percent) * shift.packers * rates.mover_hourly
        ).ceil_div(60)
      }

      in_room = shared(seconds, team.movers, percent)
      minutes += in_room
      dollars += (in_room * rate).ceil_div(60)
      dollars += here.sum(line => @crews_cartons(line) * line[0].sort.packing.dollars)
    }

    offer.minutes.push(minutes)
    offer.dollars.push(dollars + (early?.days else 0) * rates.packing_day)
  }

  offer
}

// A crew's minutes, if the work takes this percent of its usual time.
fn shared(seconds: Int, people: Int, percent: Int) -> Int {
  (seconds * percent).ceil_div(60 * [200, 295, 385, 460, 525][people - 2])
}

fn Home.shift(self, moving: [List<Thing>]) -> Shift? {
  rooms = Floor.all.map(
    floor => moving.filter(line => line[0].floor == floor).sum(line => @early_seconds(line))
  )
  if rooms.sum() == 0 { return none }
  for packers in 2..=6 {
    minutes = [90, 120].map(percent => rooms.sum(seconds => shared(seconds, packers, percent)))
    var days = 1
    while minutes[1] > 600 * days { days += 1 }
    if days == 1 or packers == @free { return Shift { packers, minutes, days } }
  }

  panic("all who are free are always sent")
}

fn Home.early_seconds(self, line: [Thing]) -> Int {
  packing = line[0].sort.packing
  if packing == :wardrobe { 0 } else { 60 * @crews_cartons(line) * packing.minutes }
}

fn Home.crews_cartons(self, line: [Thing]) -> Int {
  is_breakable = line[0].sort.packing is :dish | :picture
  own = @own_choices.first_where(((floor, _)) => floor == line[0].floor)
  choice = if own is some((_, chosen)) { chosen } else { @crew_packs }
  is_crews = choice == :everything or (choice == :breakables and is_breakable)
  if is_crews { cartons(line) } else { 0 }
}

fn Home.seconds(self, line: [Thing]) -> Int {
  thing = line[0]
  var seconds = if thing.is_taken_apart { 60 * line.size * thing.sort.apart_minutes } else { 0 }
  seconds += 60 * @crews_cartons(line) * thing.sort.packing.minutes
  new_floor: Floor = if @is_new_home_one_level { :ground } else { thing.floor }
  for piece in pieces(line) {
    seconds += carrying(piece, thing.floor, @origin) + carrying(piece, new_floor, @destination)
  }

  seconds
}

fn carrying(piece: Bulk, floor: Floor, door: Access) -> Int {
  indoors = match floor {
    :ground => 0
    :second | :basement => 1
    :third => 2
  }

  outdoors = if door.has_elevator and door.flights > 0 { 1 } else { door.flights }
  var seconds = 15 * piece.cubic_feet + (2 + indoors + outdoors) * piece.pounds
  for _ in 50..door.carry_feet by 25 { seconds += 2 * piece.cubic_feet }
  seconds
}

pub data Bulk { cubic_feet: Int, pounds: Int }

fn cartons(line: [Thing]) -> Int {
  halves = line.sum(
    thing => thing.sort.cartons * match thing.fullness {
      :empty => 0
      :half => 1
      :full => 2
      :crammed => 3
    }
  )

  (halves + 1) / 2
}

fn pieces(line: [Thing]) -> List<Bulk> {
  (sort, packing) = (line[0].sort, line[0].sort.packing)
  var all =
    List.filled(cartons(line), Bulk { cubic_feet: packing.cubic_feet, pounds: packing.pounds })
  if sort.cubic_feet > 0 {
    for _ in line {
      all.push(Bulk { cubic_feet: sort.cubic_feet, pounds: sort.pounds })
    }
  }

  all
}

fn holds(truck: Truck, load: [Bulk]) -> Bool {
  load.sum(piece => piece.cubic_feet) <= truck.cubic_feet
    and load.sum(piece => piece.pounds) <= truck.pounds
}

pub fn truckloads(load: [Bulk], truck: Truck) -> List<List<Bulk>> {
  queue = load.sorted_by(piece => (piece.cubic_feet, piece.pounds)).reversed()
  var fewest = 0
  while load.sum(piece => piece.cubic_feet) > fewest * truck.cubic_feet { fewest += 1 }
  while load.sum(piece => piece.pounds) > fewest * truck.pounds { fewest += 1 }

  first = one_at_a_time(queue, truck)
  if first.size == fewest { return first }
  second = side_by_side(queue, truck, fewest)
  if second.all(aboard => holds(truck, aboard)) { second } else { first }
}

// Fills one truck, and leaves the rest on the curb for the next.
fn one_at_a_time(queue: [Bulk], truck: Truck) -> List<List<Bulk>> {
  if queue.is_empty() { return [] }
  var aboard = List<Bulk>(), on_curb = List<Bulk>()
  for piece in queue {
    if holds(truck, aboard + [piece]) { aboard.push(piece) } else { on_curb.push(piece) }
  }

  [aboard] + one_at_a_time(on_curb, truck)
}

// Keeps the trucks as even as it can, even if that overloads them.
fn side_by_side(queue: [Bulk], truck: Truck, count: Int) -> List<List<Bulk>> {
  var loads = List.filled(count, List<Bulk>())
  for piece in queue {
    shares = loads.map(aboard => share(truck, aboard + [piece]))
    var least = 0
    for at in 1..count {
      if shares[at] < shares[least] { least = at }
    }

    loads[least].push(piece)
  }

  loads
}

// With figures this small, two floats compare just as the fractions do.
fn share(truck: Truck, load: [Bulk]) -> F64 {
  max(
    F64(load.sum(piece => piece.cubic_feet)) / F64(truck.cubic_feet),
    F64(load.sum(piece => piece.pounds)) / F64(truck.pounds),
  )
}
