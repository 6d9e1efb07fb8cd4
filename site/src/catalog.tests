// A figure that changes reprices every saved estimate, so none should change by accident.
test "the catalog's columns have the totals that estimates were given with" {
  expect Kind.all.sum(kind => kind.cubic_feet) == 1253
  expect Kind.all.sum(kind => kind.pounds) == 7294
  expect Kind.all.sum(kind => if kind.teardown is :usual(minutes) { minutes } else { 0 }) == 645
  expect Kind.all.sum(kind => if kind.teardown is :optional(minutes) { minutes } else { 0 }) == 225
  expect Carton.all.map(cartons_in_catalog) == [18, 18, 8, 7, 6, 1]
}

fn cartons_in_catalog(size: Carton) -> Int {
  Kind.all.sum(kind => if kind.contents is :fills(count, carton) and carton == size {
    count
  } else {
    0
  })
}
