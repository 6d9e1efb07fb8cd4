// What the moving company charges, and what its trucks can hold.
import json { Json }

pub type Dollars = Int where 0 <= it <= 10_000, "Enter whole dollars, from 0 to 10,000."
pub type TruckVolume = Int where 100 <= it <= 5000, "Enter 100 to 5,000 cubic feet."
pub type TruckPayload = Int where 500 <= it <= 50_000, "Enter 500 to 50,000 pounds."

pub table TruckSize | label: Str {
  large             | "Large truck"
  small             | "Small truck"
}

pub TruckSize is Json

// `fee` is charged once for the move, and `hourly` for as long as the crew is at work.
pub data Truck { cubic_feet: TruckVolume, pounds: TruckPayload, fee: Dollars, hourly: Dollars }

pub data Rates {
  company: Text = "",
  mover_hourly: Dollars = 55,
  // This is charged for each day that packers come, besides their hours.
  packing_day: Dollars = 150,
  large: Truck = Truck { cubic_feet: 1600, pounds: 10_000, fee: 250, hourly: 60 },
  small: Truck = Truck { cubic_feet: 600, pounds: 3500, fee: 80, hourly: 35 },
}

pub Rates is Json

pub fn Rates.truck(self, size: TruckSize) -> Truck {
  // The plans and their claims both find a truck's limits here.
  claim result == (if size == :large { @large } else { @small })

  match size {
    :large => @large
    :small => @small
  }
}
