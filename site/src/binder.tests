import json

// One value that couldn't be read would take all the mover's estimates with it.
test "any binder reads back as it was saved" (binder: Binder) {
  expect json.try_decode<Binder>(json.encode(binder)) == some(binder)
}

test "a binder that was saved before openings were counted still reads" {
  text = `{"open":{"customer":"Bob"},"filed":[{"customer":"Ada"}]}`
  expect json.try_decode<Binder>(text)
    == some(Binder { open: Job { customer: "Bob" }, filed: [Job { customer: "Ada" }] })
}
