import ./unicode_tables { all_with }

test "an accented letter, a flag and a family are one character each" {
  expect split("e\u{301}🇯🇵👩‍👩‍👧").map(character => character.offset) == [0, 3, 11]
}

test "spaces and breaks are told from letters" {
  kinds = split("a \u{3000}\u{a0}\r\n\n\u{c}").map(character => character.kind)
  expect kinds == [:letter, :space, :space, :letter, :line_break, :line_break, :page_break]
}

test "the characters add up to the text" (text: Text) {
  expect split(text).map(character => character.text).join("") == text
}

test "each kind of space and line break is known" {
  for char in " \t\u{2000}\u{2006}\u{2008}\u{200b}\u{3000}".chars {
    expect kind_of("{char}") is :space
  }

  for char in "\n\r\u{b}\u{85}\u{2028}\u{2029}".chars { expect kind_of("{char}") is :line_break }
}

test "all white space parts two words, except the no-break spaces" {
  letters = all_with("White_Space").filter(space => kind_of(space) is :letter)
  expect letters == ["\u{a0}", "\u{2007}", "\u{202f}"]
}
