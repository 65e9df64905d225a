import ./passage { Part }

test "the parts of a key can't run into each other" {
  keys = [
    words_key("ab", "", ""),
    words_key("a", "b", ""),
    words_key("a", "", "b"),
    words_key("", "a", "b"),
  ]

  expect Set.of(keys).size == keys.size
}

fn seen_key_of(parts: List<Part<Int, Int>>) -> Text { of(Passage { id: "", parts }).1 }

test "the places of the pieces in a key can't run into each other, or into the words" {
  keys = [
    seen_key_of([]),
    seen_key_of([:filled("")]),
    seen_key_of([:filled(""), :filled("")]),
    seen_key_of([:text("0:")]),
    seen_key_of([:text("h"), :filled(""), :filled(""), :text("ello, world")]),
    seen_key_of([:text("hello, worl"), :filled(""), :text("d")]),
  ]

  expect Set.of(keys).size == keys.size
}
