// A mover's estimates: the one that's open, and the earlier ones.
import json { Json }
import ./job { Job }
import ./rates { Rates }

// A new estimate starts with `rates`, which are the ones that were saved last.
pub data Binder { open: Job, filed: List<Job> = [], rates: Rates = Rates {} }

pub Binder is Json

// Opens another job. The one that was open is filed, unless nothing was ever written in it.
pub fn Binder.start(edit self, take job: Job) {
  claim @open == old job
  claim @filed == (if is_blank(old @open) { old @filed } else { [old @open] + old @filed })

  previous = replace(edit @open, job)
  if not is_blank(previous) { @filed.insert(0, previous) }
}

pub fn Binder.reopen(edit self, job: Job) {
  at = @filed.find(job) else return
  found = @filed.remove(at)
  @start(found)
}

// Puts back another version of the open job. If that undoes a change of rates, it does so for new
// estimates too.
pub fn Binder.restore(edit self, take version: Job) {
  if version.rates != @open.rates { @rates = version.rates }
  @open = version
}

pub fn Binder.discard(edit self, job: Job) {
  at = @filed.find(job) else return
  _ = @filed.remove(at)
}

pub fn is_blank(job: Job) -> Bool { job == Job(job.rates) }
