// What a mover can tap, with the figures that an estimate starts from.
import json { Json }

// A carton's volume is the room that it takes in a truck, and its weight is when it's packed.
pub table Carton | cubic_feet: Size | pounds: Size | packing_minutes: Size | dollars: Size {
  book           | 2                | 40           | 6                     | 2
  medium         | 3                | 30           | 10                    | 3
  large          | 5                | 25           | 8                     | 4
  dish           | 5                | 50           | 30                    | 9
  wardrobe       | 13               | 45           | 6                     | 14
  picture        | 3                | 20           | 12                    | 8
}

// Whether a piece of furniture comes apart, and the minutes that one mover needs to take it apart
// and put it together again.
pub type Teardown = solid | optional(minutes: Size) | usual(minutes: Size)

// What a thing holds when it's full.
pub type Contents = nothing | fills(count: Size, carton: Carton)

// Volume and weight are those of the furniture alone, so loose contents have neither.
pub table Kind | label: Str | cubic_feet: Size | pounds: Size | teardown: Teardown
    | contents: Contents {
  sofa          | "Sofa"               | 50 | 180 | :optional(15) | :nothing
  loveseat      | "Loveseat"           | 35 | 120 | :optional(15) | :nothing
  sleeper_sofa  | "Sleeper sofa"       | 55 | 310 | :optional(25) | :nothing
  armchair      | "Armchair"           | 20 | 70  | :solid        | :nothing
  coffee_table  | "Coffee table"       | 10 | 40  | :solid        | :nothing
  side_table    | "Side table"         | 4  | 20  | :solid        | :nothing
  television    | "TV and stand"       | 22 | 110 | :optional(15) | :fills(1, :medium)
  bookcase      | "Bookcase"           | 20 | 80  | :optional(20) | :fills(6, :book)
  floor_lamp    | "Floor lamp"         | 3  | 12  | :solid        | :nothing
  rug           | "Rug"                | 8  | 40  | :solid        | :nothing
  plant         | "Potted plant"       | 6  | 30  | :solid        | :nothing
  upright_piano | "Upright piano"      | 60 | 500 | :solid        | :nothing
  grand_piano   | "Grand piano"        | 80 | 750 | :usual(90)    | :nothing
  dining_table  | "Dining table"       | 30 | 130 | :usual(25)    | :nothing
  chair         | "Chair"              | 5  | 15  | :solid        | :nothing
  stool         | "Stool"              | 3  | 12  | :solid        | :nothing
  china_cabinet | "China cabinet"      | 40 | 190 | :optional(30) | :fills(3, :dish)
  sideboard     | "Sideboard"          | 30 | 140 | :solid        | :fills(2, :dish)
  refrigerator  | "Refrigerator"       | 50 | 280 | :optional(30) | :nothing
  stove         | "Stove"              | 25 | 170 | :solid        | :nothing
  microwave     | "Microwave"          | 3  | 35  | :solid        | :nothing
  washer        | "Washer"             | 25 | 190 | :solid        | :nothing
  dryer         | "Dryer"              | 25 | 125 | :solid        | :nothing
  freezer       | "Chest freezer"      | 30 | 150 | :solid        | :nothing
  king_bed      | "King bed"           | 75 | 270 | :usual(50)    | :nothing
  queen_bed     | "Queen bed"          | 60 | 200 | :usual(40)    | :nothing
  twin_bed      | "Twin bed"           | 35 | 100 | :usual(25)    | :nothing
  bunk_bed      | "Bunk bed"           | 65 | 220 | :usual(80)    | :nothing
  crib          | "Crib"               | 12 | 50  | :usual(35)    | :nothing
  dresser       | "Dresser"            | 30 | 130 | :solid        | :fills(2, :large)
  nightstand    | "Nightstand"         | 5  | 30  | :solid        | :nothing
  armoire       | "Armoire"            | 45 | 220 | :usual(60)    | :fills(2, :wardrobe)
  desk          | "Desk"               | 25 | 110 | :optional(30) | :fills(1, :medium)
  office_chair  | "Office chair"       | 10 | 35  | :solid        | :nothing
  file_cabinet  | "File cabinet"       | 12 | 80  | :solid        | :fills(4, :book)
  workbench     | "Workbench"          | 30 | 160 | :optional(30) | :nothing
  shelving      | "Storage rack"       | 15 | 60  | :usual(20)    | :fills(6, :medium)
  bicycle       | "Bicycle"            | 10 | 30  | :solid        | :nothing
  mower         | "Lawn mower"         | 15 | 80  | :solid        | :nothing
  grill         | "Grill"              | 20 | 100 | :solid        | :nothing
  patio_table   | "Patio table"        | 25 | 70  | :optional(15) | :nothing
  treadmill     | "Treadmill"          | 35 | 250 | :usual(40)    | :nothing
  pool_table    | "Pool table"         | 70 | 800 | :usual(180)   | :nothing
  safe          | "Safe"               | 20 | 600 | :solid        | :nothing
  books         | "Shelf of books"     | 0  | 0   | :solid        | :fills(1, :book)
  closet        | "Closet of clothes"  | 0  | 0   | :solid        | :fills(4, :wardrobe)
  linens        | "Linens"             | 0  | 0   | :solid        | :fills(3, :large)
  shoes         | "Shoes"              | 0  | 0   | :solid        | :fills(2, :medium)
  dishes        | "Cupboard of dishes" | 0  | 0   | :solid        | :fills(2, :dish)
  pots          | "Pots and pans"      | 0  | 0   | :solid        | :fills(3, :medium)
  pantry        | "Pantry"             | 0  | 0   | :solid        | :fills(4, :book)
  toiletries    | "Toiletries"         | 0  | 0   | :solid        | :fills(2, :medium)
  toys          | "Toys"               | 0  | 0   | :solid        | :fills(3, :large)
  pictures      | "Picture or mirror"  | 0  | 0   | :solid        | :fills(1, :picture)
  computer      | "Computer"           | 0  | 0   | :solid        | :fills(2, :medium)
  tools         | "Hand tools"         | 0  | 0   | :solid        | :fills(3, :book)
  odds_and_ends | "Odds and ends"      | 0  | 0   | :solid        | :fills(1, :medium)
}

pub Kind is Json

pub fn Kind.is_loose(self) -> Bool { @cubic_feet == 0 }

// Nothing in the catalog rides for free: it's furniture that has a weight, or it fills cartons.
claim every kind: Kind {
  if kind.is_loose() { kind.pounds == 0 and kind.contents != :nothing } else { kind.pounds > 0 }
}

// Furniture weighs 2 to 30 pounds a cubic foot, so most figures can't gain or lose a digit unseen.
claim every kind: Kind { 2 * kind.cubic_feet <= kind.pounds <= 30 * kind.cubic_feet }
