// Which parts of the catalog to offer.
import text_search
import ./catalog { Kind }
import ./room { RoomKind }

// The first of them also serves as the room's emblem.
pub fn usual_in(room: RoomKind) -> List<Kind> {
  match room {
    :living => [
      :sofa, :loveseat, :sleeper_sofa, :armchair, :coffee_table, :side_table, :television,
      :bookcase, :floor_lamp, :rug, :plant, :upright_piano, :books, :pictures, :toys,
      :odds_and_ends,
    ]
    :kitchen => [
      :refrigerator, :stove, :microwave, :freezer, :dining_table, :chair, :stool, :plant, :dishes,
      :pots, :pantry, :odds_and_ends,
    ]
    :dining => [
      :dining_table, :chair, :china_cabinet, :sideboard, :rug, :floor_lamp, :plant, :grand_piano,
      :dishes, :linens, :pictures, :odds_and_ends,
    ]
    :bedroom => [
      :king_bed, :queen_bed, :twin_bed, :nightstand, :dresser, :armoire, :armchair, :television,
      :closet, :shoes, :linens, :books, :pictures, :odds_and_ends,
    ]
    :kids => [
      :twin_bed, :bunk_bed, :crib, :dresser, :desk, :chair, :bookcase, :rug, :closet, :toys, :books,
      :odds_and_ends,
    ]
    :office => [
      :desk, :office_chair, :file_cabinet, :bookcase, :armchair, :floor_lamp, :sleeper_sofa, :safe,
      :computer, :books, :pictures, :odds_and_ends,
    ]
    :bathroom => [:toiletries, :side_table, :stool, :plant, :linens, :pictures, :odds_and_ends]
    :laundry => [:washer, :dryer, :freezer, :shelving, :linens, :closet, :odds_and_ends]
    :garage => [
      :workbench, :shelving, :bicycle, :mower, :grill, :patio_table, :chair, :freezer, :tools,
      :toys, :odds_and_ends,
    ]
    :storage => [
      :shelving, :treadmill, :pool_table, :safe, :bicycle, :freezer, :rug, :file_cabinet, :tools,
      :books, :closet, :odds_and_ends,
    ]
  }
}

// Other words that a mover might search by. They include plurals such as "shelves of books", since
// the search only looks for a plural's ending on the last word.
table other_names(kind: Kind) -> Str {
  :sofa or :loveseat or :sleeper_sofa => "couch"
  :television                         => "television, TVs and stands"
  :bookcase                           => "bookshelf"
  :refrigerator                       => "fridge"
  :stove                              => "oven, range"
  :washer                             => "washing machine"
  :king_bed or :queen_bed             => "mattress"
  :twin_bed or :bunk_bed              => "mattress"
  :armoire                            => "wardrobe"
  :closet                             => "wardrobe, closets of clothes"
  :dresser                            => "chest of drawers, chests of drawers"
  :shelving                           => "shelves"
  :bicycle                            => "bike"
  :rug                                => "carpet"
  :books                              => "shelves of books"
  :dishes                             => "cupboards of dishes"
  :pictures                           => "pictures or mirrors"
  :odds_and_ends                      => "box, carton"
  else                                => ""
}

pub fn search(typed: Str) -> List<Kind> {
  wanted = with_singulars(squeezed(typed))
  Kind.all.filter(kind => {
    names = squeezed("{kind.label}, {other_names(kind)}")
    wanted.any(text => names.contains(text))
  })
}

fn squeezed(text: Str) -> Text { text_search.fold(text).words().list().join("") }

// How a plural may end, and how its singular does.
const endings: List<(Text, Text)> = [
  ("s", ""), ("ches", "ch"), ("shes", "sh"), ("sses", "ss"), ("xes", "x"), ("ies", "y"),
  ("ves", "f"),
]

fn with_singulars(text: Str) -> List<Text> {
  var forms: List<Text> = [text]
  for (plural, singular) in endings {
    stem = text.strip_suffix(plural) else continue

    // One letter is no word, and would find nearly everything.
    if stem.size + singular.size > 1 { forms.push(stem + singular) }
  }

  forms
}

test "everything in the catalog is usual in some room" {
  for kind in Kind.all { expect RoomKind.all.any(room => usual_in(room).has(kind)) }
}
