fn found(typed: Str) -> List<Text> { search(typed).map(kind => kind.label) }

test "the search finds plurals, words with a stray space, and mattresses" {
  expect found("chairs") == ["Armchair", "Chair", "Office chair"]
  expect found("couches") == ["Sofa", "Loveseat", "Sleeper sofa"]
  expect found("sofas") == ["Sofa", "Sleeper sofa"]
  for typed in ["beds", "mattress"] {
    expect found(typed) == ["King bed", "Queen bed", "Twin bed", "Bunk bed"]
  }

  expect found("boxes") == ["Odds and ends"] and found("pantries") == ["Pantry"]
  expect found("book case") == ["Bookcase"]
  expect found("shelves") == ["Bookcase", "Storage rack", "Shelf of books"]
  expect found("dishes") == ["Cupboard of dishes"] and found("zebras").is_empty()
}

fn names_of(kind: Kind) -> List<Text> {
  "{kind.label}, {other_names(kind)}".split(',')
    .list()
    .map(name => name.trim().lower_ascii())
    .filter(name => name != "")
}

// The search goes from a plural to its singular, and this goes the other way.
fn plural_of(word: Str) -> Text {
  if word.ends_with("lf") { return "{word[..word.size - 1]}ves" }
  if word.ends_with("ry") { return "{word[..word.size - 1]}ies" }
  if ["ss", "x", "ch", "sh"].any(ending => word.ends_with(ending)) { return "{word}es" }
  if word.ends_with("s") { word } else { "{word}s" }
}

test "the plural of each word that the search knows finds all that the singular finds" {
  // These are known only as a part of a longer word.
  parts: List<Text> = ["book", "pot", "dish", "case", "bench", "seat"]
  for word in Kind.all.flat_map(names_of).flat_map(name => name.words().list().map(it => "{it}"))
      + parts {
    for kind in search(word) { expect search(plural_of(word)).has(kind) }
  }
}

test "the plural of a whole name, such as \"shelves of books\", finds that thing" {
  for kind in Kind.all {
    for name in names_of(kind) {
      words = name.words().list()
      plurals = words.map(word => plural_of(word))
      if words.size == 3 and words[1] is "of" | "and" | "or" {
        expect search("{plurals[0]} {words[1]} {plurals[2]}").has(kind)
      } else {
        expect search(plural_of(name)).has(kind)
      }
    }
  }
}

test "any part of a name finds it, and a space more or less changes nothing" (
  kind: Kind,
  a: u8,
  b: u8,
  c: u8,
) {
  for name in names_of(kind) {
    from = Int(a) % name.size
    typed = name[from..=from + Int(b) % (name.size - from)]
    expect search(typed).has(kind)
    for text in ["{typed}", plural_of(typed)] {
      at = Int(c) % text.size
      expect search("{text[..at]} {text[at..]}") == search(text)
      expect search(text.replace(" ", "")) == search(text)
    }
  }
}

test "capitals make no difference to a plural, and the first letters that are typed aren't one" {
  expect found(" PANTRIES ") == ["Pantry"] and found("TVs") == ["TV and stand"]
  expect not found("s").has("Rug") and found("as") == ["Bookcase", "Washer"]
  expect search("").size == Kind.all.size
}
