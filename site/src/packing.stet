// The mover's choices about packing.
import json { Json }
import ./catalog { Carton }

// What the crew packs. The customer supplies and packs the other cartons.
pub table Service | label: Str {
  everything      | "Everything"
  breakables      | "Breakables"
  nothing         | "Nothing"
}

pub Service is Json

pub table Service.covers(self, carton: Carton) -> Bool {
  :everything | _                 => true
  :breakables | :dish or :picture => true
  _           | _                 => false
}

// The price and its claims both ask `covers`, so here is the rule again.
claim every carton: Carton {
  Service.everything.covers(carton)
    and not Service.nothing.covers(carton)
    and Service.breakables.covers(carton) == (carton == :dish or carton == :picture)
}

// When the crew packs.
pub table Timing | label: Str {
  moving_day     | "On moving day"
  beforehand     | "Beforehand"
  whichever      | "Whichever is better"
}

pub Timing is Json

// The customer needs their clothes until the last morning.
pub fn waits_for_moving_day(carton: Carton) -> Bool { carton == :wardrobe }

pub table Party | label: Str {
  crew          | "Crew"
  customer      | "Customer"
}
