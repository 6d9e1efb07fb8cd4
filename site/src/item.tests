test "contents become cartons, rounded up once for the line" {
  linens = Item { id: 1, article: :stock(:linens), count: 2 }
  expect linens.carton() == :large
  expect linens.cartons() == 6
  expect Item { ..linens, fullness: :empty }.cartons() == 0
  expect Item { ..linens, fullness: :half }.cartons() == 3
  expect Item { ..linens, fullness: :crammed }.cartons() == 9
  expect Item { ..linens, count: 3, fullness: :half }.cartons() == 5
  expect Item { ..linens, count: 3, fullness: :crammed }.cartons() == 14
}

test "furniture that holds nothing fills no cartons" {
  expect Item(1, :stock(:sofa)).cartons() == 0
}

test "a bed is taken apart unless the mover says not, and a sofa only if they say so" {
  bed = Item(1, :stock(:queen_bed))
  expect bed.teardown_minutes_each() == 40
  expect Item { ..bed, is_taken_apart: false }.teardown_minutes_each() == 0

  sofa = Item(2, :stock(:sofa))
  expect sofa.teardown_minutes_each() == 0
  expect Item { ..sofa, is_taken_apart: true }.teardown_minutes_each() == 15
}

test "a bookcase that stays behind keeps its books" {
  var bookcases = Item { id: 1, article: :stock(:bookcase), count: 3 }
  bookcases.leave_behind(1)
  expect bookcases.moving() == 2 and bookcases.cartons() == 12
  bookcases.leave_behind(50)
  expect bookcases.moving() == 0 and bookcases.cartons() == 0
}
