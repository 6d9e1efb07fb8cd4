import ./model { Packing, Sort }

// A figure that changes reprices every saved estimate, so none should change by accident.
test "each thing has the figures that the model has for it" {
  kind = Kind.all[each(0..Kind.all.size)]
  sort = Sort.from_name(kind.name) else panic("the model should have each thing")
  expect (kind.label, kind.cubic_feet, kind.pounds) == (sort.label, sort.cubic_feet, sort.pounds)
  expect kind.teardown == match sort.apart_minutes {
    0 => Teardown.solid
    minutes if sort.is_usually_apart => :usual(minutes)
    minutes => :optional(minutes)
  }

  carton = Carton.from_name(sort.packing.name) else panic("the catalog should have each carton")
  expect kind.contents
    == if sort.cartons == 0 { Contents.nothing } else { :fills(sort.cartons, carton) }
}

test "each carton has the figures that the model has for it" {
  expect Carton.all.map(it => (it.name, it.cubic_feet, it.pounds, it.packing_minutes, it.dollars))
    == Packing.all.map(it => (it.name, it.cubic_feet, it.pounds, it.minutes, it.dollars))
}

test "the catalog's columns have the totals that estimates were given with" {
  expect Kind.all.sum(kind => kind.cubic_feet) == 1253
  expect Kind.all.sum(kind => kind.pounds) == 7294
  expect Kind.all.sum(kind => if kind.teardown is :usual(minutes) { minutes } else { 0 }) == 645
  expect Kind.all.sum(kind => if kind.teardown is :optional(minutes) { minutes } else { 0 }) == 225
  expect Carton.all.map(cartons_in_catalog) == [18, 18, 8, 7, 6, 1]
}

fn cartons_in_catalog(size: Carton) -> Int {
  Kind.all.sum(kind => if kind.contents is :fills(count, carton) and carton == size {
    count
  } else {
    0
  })
}
