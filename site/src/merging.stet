// A form saves only the fields that the mover changed, since another tab may have changed the rest.
// `shown` is what the form opened with, `typed` is what it holds, and `newest` is what's saved now.
import ./rates { Rates, Truck }

pub fn field<T: Equal + Copy>(shown: T, typed: T, newest: T) -> T {
  if typed == shown { newest } else { typed }
}

pub fn all_rates(shown: Rates, typed: Rates, newest: Rates) -> Rates {
  // With one tab, just what the form holds is saved. An untouched form changes nothing.
  claim if newest == shown { result == typed }
  claim if typed == shown { result == newest }

  Rates {
    company: field(shown.company, typed.company, newest.company),
    mover_hourly: field(shown.mover_hourly, typed.mover_hourly, newest.mover_hourly),
    packing_day: field(shown.packing_day, typed.packing_day, newest.packing_day),
    large: truck(shown.large, typed.large, newest.large),
    small: truck(shown.small, typed.small, newest.small),
  }
}

fn truck(shown: Truck, typed: Truck, newest: Truck) -> Truck {
  Truck {
    cubic_feet: field(shown.cubic_feet, typed.cubic_feet, newest.cubic_feet),
    pounds: field(shown.pounds, typed.pounds, newest.pounds),
    fee: field(shown.fee, typed.fee, newest.fee),
    hourly: field(shown.hourly, typed.hourly, newest.hourly),
  }
}
