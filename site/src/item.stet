// One line of a room's inventory, such as six chairs of which two stay behind.
import json { Json }
import ./catalog { Carton, Contents, Kind, Teardown }

pub const max_count = 99

const custom_teardown_minutes = 30

pub type Count = Int where 0 <= it <= max_count
pub type CustomVolume = Int where 1 <= it <= 2000, "Enter 1 to 2,000 cubic feet."
pub type CustomWeight = Int where 1 <= it <= 10_000, "Enter 1 to 10,000 pounds."

// Something that isn't in the catalog, as the mover measured it.
pub data Custom { name: Text, cubic_feet: CustomVolume, pounds: CustomWeight }

pub type Article = stock(Kind) | custom(Custom)

pub table Fullness | label: Str  | percent: Size {
  empty            | "Empty"     | 0
  half             | "Half full" | 50
  full             | "Full"      | 100
  crammed          | "Crammed"   | 150
}

pub data Item {
  key id: Int,
  article: Article,
  count: Count = 1,
  staying: Count = 0,
  fullness: Fullness = :full,
  is_taken_apart: Bool = false,
} where staying <= count

pub Item is Json

// One of the article, full, and taken apart if such a thing usually is.
pub fn Item.new(id: Int, take article: Article) -> Item {
  is_taken_apart = article.teardown() is :usual(_)
  Item { id, article, is_taken_apart }
}

pub fn Article.name(self) -> Text {
  match self {
    :stock(kind) => kind.label
    :custom(custom) => custom.name
  }
}

pub fn Article.cubic_feet(self) -> Size {
  match self {
    :stock(kind) => kind.cubic_feet
    :custom(custom) => custom.cubic_feet
  }
}

pub fn Article.pounds(self) -> Size {
  match self {
    :stock(kind) => kind.pounds
    :custom(custom) => custom.pounds
  }
}

pub fn Article.teardown(self) -> Teardown {
  match self {
    :stock(kind) => kind.teardown
    :custom(_) => :optional(custom_teardown_minutes)
  }
}

pub fn Article.contents(self) -> Contents {
  match self {
    :stock(kind) => kind.contents
    :custom(_) => :nothing
  }
}

pub fn Article.is_loose(self) -> Bool { self is :stock(kind) and kind.is_loose() }

// How many go on the truck.
pub fn Item.moving(self) -> Count { @count - @staying }

// The size of carton that it's packed in. That's of no account if it fills none.
pub fn Item.carton(self) -> Carton {
  if @article.contents() is :fills(_, carton) { carton } else { :medium }
}

// The cartons that the moving ones fill between them. One that's partly filled is still a carton.
pub fn Item.cartons(self) -> Size {
  claim result == moving_cartons(self)

  // What's moving all fits, no carton is empty, and what stays behind has none.
  claim match @article.contents() {
    :nothing => result == 0
    :fills(full, _) =>
      (result - 1) * 100 < (@count - @staying) * full * @fullness.percent <= result * 100
  }

  :fills(when_full, _) = @article.contents() else return 0
  (@moving() * when_full * @fullness.percent).ceil_div(100)
}

// The cartons, volume and weight of the ones that are moving. These don't call `moving` or
// `cartons`, so that a slip in one of those can't change both the code and its claim.
pub spec fn moving_cartons(item: Item) -> Int {
  :fills(full, _) = item.article.contents() else return 0
  ((item.count - item.staying) * full * item.fullness.percent).ceil_div(100)
}

pub spec fn moving_volume(item: Item) -> Int {
  (item.count - item.staying) * item.article.cubic_feet()
    + moving_cartons(item) * item.carton().cubic_feet
}

pub spec fn moving_weight(item: Item) -> Int {
  (item.count - item.staying) * item.article.pounds() + moving_cartons(item) * item.carton().pounds
}

pub fn Item.teardown_minutes_each(self) -> Size {
  match @article.teardown() {
    :optional(minutes) | :usual(minutes) if @is_taken_apart => minutes
    else => 0
  }
}

// Marks this many as staying behind, or all of them if there are fewer.
pub fn Item.leave_behind(edit self, staying: Count) {
  claim @staying == min(staying, @count)
  claim identical(self, Item { ..old self, staying: @staying })

  @staying = min(staying, @count)
}

pub fn Item.add_one(edit self) {
  if @count < max_count { @count += 1 }
}
