fn found(typed: Str) -> List<Text> { search(typed).map(kind => kind.label) }

test "the search finds plurals, words with a stray space, and mattresses" {
  expect found("chairs") == ["Armchair", "Chair", "Office chair"]
  expect found("couches") == ["Sofa", "Loveseat", "Sleeper sofa"]
  expect found("sofas") == ["Sofa", "Sleeper sofa"]
  for typed in ["beds", "mattress"] {
    expect found(typed) == ["King bed", "Queen bed", "Twin bed", "Bunk bed"]
  }

  expect found("boxes") == ["Odds and ends"] and found("pantries") == ["Pantry"]
  expect found("book case") == ["Bookcase"]
  expect found("shelves") == ["Bookcase", "Storage rack", "Shelf of books"]
  expect found("dishes") == ["Cupboard of dishes"] and found("zebras").is_empty()
}
