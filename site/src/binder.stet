// A mover's estimates: the one that's open, and the earlier ones.
import json { Json }
import ./job { Job, frees_no_id }
import ./merging
import ./rates { Rates }
import ./room { Room }

pub data Binder {
  open: Job,
  filed: List<Job> = [],
  // A new estimate starts with these. Each field is as the mover last changed it, in any estimate.
  rates: Rates = Rates {},
  // Goes up whenever another job is opened, so that a tab can tell if it's still on the same one.
  opening: Int = 0,
}

pub Binder is Json { is_saved = true }

// Opens another job. The one that was open is filed, unless nothing was ever written in it.
pub fn Binder.start(edit self, take job: Job) {
  claim @open == old job and @opening > old @opening and @rates == old @rates
  claim @filed == (if is_blank(old @open) { old @filed } else { [old @open] + old @filed })

  @opening += 1
  previous = replace(edit @open, job)
  if not is_blank(previous) { @filed.insert(0, previous) }
}

pub fn Binder.reopen(edit self, job: Job) {
  claim @open == (if (old @filed).has(job) { job } else { old @open }) and @rates == old @rates
  claim @opening > old @opening or identical(self, old self)
  claim every other: Job {
    is_blank(other) or copies(self, other) == copies(old self, other)
  }

  at = @filed.find(job) else return
  found = @filed.remove(at)
  @start(found)
}

// All that the mover can change while one estimate is open, and so all that Undo puts back.
pub data Version { job: Job, usual_rates: Rates }

// Saves the form for rates, which opened with `shown` and now holds `typed`.
pub fn Version.save_rates(edit self, shown: Rates, typed: Rates) {
  claim took_just_changes(old @job.rates, @job.rates, shown, typed)
  claim took_just_changes(old @usual_rates, @usual_rates, shown, typed)

  @job.rates = merging.all_rates(shown, typed, @job.rates)
  @usual_rates = merging.all_rates(shown, typed, @usual_rates)
}

// Whether each field that the mover changed has what they typed, and each other one is as it was.
spec fn took_just_changes(before: Rates, after: Rates, shown: Rates, typed: Rates) -> Bool {
  after.company == (if typed.company == shown.company { before.company } else { typed.company })
    and every at, figure in figures(typed) {
      figures(after)[at]
        == (if figure == figures(shown)[at] { figures(before)[at] } else { figure })
    }
}

spec fn figures(rates: Rates) -> List<Int> {
  (large, small) = (rates.large, rates.small)
  [
    rates.mover_hourly, rates.packing_day,
    large.cubic_feet, large.pounds, large.fee, large.hourly,
    small.cubic_feet, small.pounds, small.fee, small.hourly,
  ]
}

pub fn Binder.version(self) -> Version { Version { job: @open, usual_rates: @rates } }

// `opening` says which job the mover was looking at. No other one is changed.
pub fn Binder.revise(edit self, opening: Int, make_change: fn(edit Version)) {
  claim @filed == old @filed and @opening == old @opening
  claim if opening != old @opening { identical(self, old self) }
  claim if opening == old @opening { frees_no_id(old @open, @open) }

  if opening != @opening { return }
  var version = @version()
  make_change(edit version)
  version.job.retire_ids(@open)
  @open = version.job
  @rates = version.usual_rates
}

pub fn Binder.discard(edit self, job: Job) {
  claim identical(self, Binder { ..old self, filed: @filed })
  claim every other: Job {
    copies(self, other)
      == copies(old self, other) - (if other == job and (old @filed).has(job) { 1 } else { 0 })
  }

  at = @filed.find(job) else return
  _ = @filed.remove(at)
}

spec fn copies(binder: Binder, job: Job) -> Int {
  binder.filed.count(other => other == job) + (if binder.open == job { 1 } else { 0 })
}

pub fn is_blank(job: Job) -> Bool {
  // A blank job is thrown away, so it mustn't have a customer, an address or a tap.
  claim if result {
    job.customer == ""
      and job.origin.address == ""
      and job.destination.address == ""
      and every room in job.rooms { room.items.is_empty() }
  }

  // When the crew packs is ignored in every estimate, so that choice alone never gets one filed.
  // That also keeps an estimate blank if it was saved before packing days, with another timing.
  fresh = Job { ..Job(job.rates), timing: job.timing }
  unnumbered(job) == unnumbered(fresh)
}

// A thing that was added and taken out again leaves a trace only in the ids.
fn unnumbered(job: Job) -> Job {
  rooms = job.rooms.map(room => Room { ..room, id: 0, retired_line_id: 0 })
  Job { ..job, rooms, retired_room_id: 0 }
}
