// A room of the customer's home, and the items that were found in it.
import json { Json }
import ./item { Article, Item, max_count }
import ./packing { Service }

// `flights` counts the stairs between a floor and the front door.
pub table Floor | label: Str     | flights: Size {
  third         | "Third floor"  | 2
  second        | "Second floor" | 1
  ground        | "Ground floor" | 0
  basement      | "Basement"     | 1
}

pub table RoomKind | label: Str {
  living           | "Living room"
  kitchen          | "Kitchen"
  dining           | "Dining room"
  bedroom          | "Bedroom"
  kids             | "Kids' room"
  office           | "Office"
  bathroom         | "Bathroom"
  laundry          | "Laundry"
  garage           | "Garage"
  storage          | "Storage"
}

pub data Room {
  key id: Int,
  name: Text,
  kind: RoomKind,
  floor: Floor,
  items: List<Item> = [],
  // Without a choice of its own, the room follows the home's.
  crew_packs: Service? = none,
  // A line that has gone had this id, so each new one gets a higher one.
  retired_line_id: Int = 0,
}

pub Room is Json

// The page finds a line by its id, so with a repeated one it could leave the wrong thing behind.
pub spec fn has_distinct_ids(items: [Item]) -> Bool {
  every later in 0..items.size {
    every earlier in 0..later { items[earlier].id != items[later].id }
  }
}

// How many of the article are on the list, and how many of those stay.
pub spec fn found(items: [Item], article: Article) -> Int {
  items.sum(item => if item.article == article { item.count } else { 0 })
}

pub spec fn left_behind(items: [Item], article: Article) -> Int {
  items.sum(item => if item.article == article { item.staying } else { 0 })
}

// How many of the article were found here, whether they go or stay.
pub fn Room.count_of(self, article: Article) -> Int {
  @items.sum(item => if item.article == article { item.count } else { 0 })
}

// Adds one that's moving. It joins a line only if nothing has been adjusted there, so that a full
// bookcase isn't counted as a second half-empty one.
pub fn Room.add(edit self, article: Article) {
  claim every other: Article {
    found(@items, other) == found(old @items, other) + (if other == article { 1 } else { 0 })
      and left_behind(@items, other) == left_behind(old @items, other)
  }

  claim if has_distinct_ids(old @items) { has_distinct_ids(@items) }
  claim every line in @items {
    line.id > old @highest_line_id() or any other in old @items { other.id == line.id }
  }

  fresh = Item(@highest_line_id() + 1, article)
  if @items.find_where(item => is_alike(item, fresh) and item.count < max_count) is some(at) {
    @items[at].count += 1
  } else {
    @items.push(fresh)
  }
}

fn is_alike(a: Item, b: Item) -> Bool {
  a.article == b.article and a.fullness == b.fullness and a.is_taken_apart == b.is_taken_apart
}

// This counts the lines that have gone.
pub fn Room.highest_line_id(self) -> Int {
  claim result >= @retired_line_id and every line in @items { line.id <= result }

  max(@items.map(item => item.id).max() else 0, @retired_line_id)
}

// Adds a line that came from another room, just as it was.
pub fn Room.adopt(edit self, take item: Item) {
  claim @items.last() is some(added) and @items == old @items + [Item { ..old item, id: added.id }]
  claim if has_distinct_ids(old @items) { has_distinct_ids(@items) }
  claim @items.last() is some(added) and added.id > old @highest_line_id()

  id = @highest_line_id() + 1
  @items.push(Item { ..item, id })
}

// Does nothing if the item has gone, as it may have in another tab.
pub fn Room.change_item(edit self, id: Int, change: fn(edit Item)) {
  at = @items.find_where(item => item.id == id) else return
  change(edit @items[at])
}

// Takes one off a line, and drops the line at zero. The one that goes is a moving one, if any is.
pub fn Room.remove_one(edit self, id: Int) {
  // What was to stay behind never ends up on the truck, and no other line is touched.
  claim if (old @items).first_where(line => line.id == id) is some(taken) {
    every article: Article {
      gone = if article == taken.article { min(taken.count, 1) } else { 0 }
      found(@items, article) == found(old @items, article) - gone
        and left_behind(@items, article)
          == left_behind(old @items, article)
            - (if taken.staying == taken.count { gone } else { 0 })
    }
  }

  claim every line in old @items { line.id == id or @items.has(line) }

  at = @items.find_where(item => item.id == id) else return
  if @items[at].count <= 1 {
    _ = @items.remove(at)
    return
  }

  edit item = @items[at]
  item.staying = min(item.staying, item.count - 1)
  item.count -= 1
}
