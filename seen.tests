test "reading less of a passage doesn't forget the rest" {
  var seen = Seen.new()
  seen.record("a", 9)
  seen.record("a", 2)
  expect seen.count("a") == 9 and seen.count("b") == 0
}

test "the parts of a key can't run into each other" {
  expect Set.of([key("ab", "", ""), key("a", "b", ""), key("a", "", "b"), key("", "a", "b")]).size
    == 4
}

test "the places of the pieces in a key can't run into each other, or into the words" {
  keys = [
    entry_key("", "", Wording { text: "", places: [] }),
    entry_key("", "", Wording { text: "", places: [0] }),
    entry_key("", "", Wording { text: "", places: [0, 0] }),
    entry_key("", "", Wording { text: "0:", places: [] }),
    entry_key("", "", Wording { text: "hello, world", places: [1, 1] }),
    entry_key("", "", Wording { text: "hello, world", places: [11] }),
  ]

  expect Set.of(keys).size == keys.size
}
