import ./catalog { Kind }
import ./item { Article, Custom, CustomVolume, CustomWeight }
import ./job { Job }

// A job with one room, on the ground floor.
pub fn job_with(kinds: [Kind]) -> Job {
  var job = Job {}
  job.add_room(:living, :ground)
  for kind in kinds { job.rooms[0].add(:stock(kind)) }
  job
}

pub fn statue(cubic_feet: CustomVolume, pounds: CustomWeight) -> Article {
  :custom(Custom { name: "Statue", cubic_feet, pounds })
}
