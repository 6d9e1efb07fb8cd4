// How many movers a job needs, and how quickly they get through its work.
import ./item { Article }
import ./job { Job }

// No mover's share of a piece may be more than this.
pub const pounds_per_mover = 150

pub const smallest = 2
pub const largest = 6

pub const working_day_minutes = 10 * 60

pub type Movers = Int where smallest <= it <= largest

// A crew's speed, in hundredths of one mover's. In a large crew, people wait for each other.
pub table pace(movers: Movers) -> Int {
  2    => 200
  3    => 295
  4    => 385
  5    => 460
  else => 525
}

pub fn needed_for(pounds: Size) -> Int {
  claim result >= smallest and result * pounds_per_mover >= pounds
  claim result == smallest or (result - 1) * pounds_per_mover < pounds

  max(pounds.ceil_div(pounds_per_mover), smallest)
}

// The heaviest article that's moving, or none if nothing is.
fn heaviest(job: Job) -> Article? {
  claim every room in job.rooms {
    every item in room.items {
      item.staying == item.count
        or (result is some(found) and item.article.pounds() <= found.pounds())
    }
  }

  claim if result is some(found) {
    any room in job.rooms {
      any item in room.items { item.staying < item.count and item.article == found }
    }
  }

  moving = job.rooms.flat_map(room => room.items.filter(item => item.moving() > 0))
  moving.max_by(item => item.article.pounds())?.article
}

// This may be more than the largest crew, and then the job can't be quoted.
pub fn needed(job: Job) -> Int {
  claim result >= 2 and can_lift_everything(result, job)

  // Nobody pays for a mover who isn't needed, or is turned away for want of one.
  claim result == 2 or not can_lift_everything(result - 1, job)

  needed_for(heaviest(job)?.pounds() else 0)
}

pub data HeavyItem { article: Article, movers_needed: Int }

// The heaviest article that's moving, if it's too much for the smallest crew.
pub fn heavy_item(job: Job) -> HeavyItem? {
  // The page names the same number of movers that the plans start from.
  claim if result is some(heavy) {
    heavy.movers_needed == needed(job) > 2
  } else {
    needed(job) == 2
  }

  article = try heaviest(job)
  movers_needed = needed_for(article.pounds())
  if movers_needed > smallest { HeavyItem { article, movers_needed } } else { none }
}

pub spec fn can_lift_everything(movers: Int, job: Job) -> Bool {
  every room in job.rooms {
    every item in room.items {
      item.staying == item.count or item.article.pounds() <= movers * 150
    }
  }
}
