import ./characters
import ./unicode_tables { all_with }
import ./wrap { TextBox }

// Returns the text with <s> at each sentence's linger, and <c> at each clause's.
fn marked(text: Str, width: Size = 80, lines: Size = 2) -> Text {
  measured = characters.split(text).map(character => Measured { character, width: 1, part: 0 })
  var result = ""
  for at, linger in find(measured, wrap.wrap(measured, TextBox { width, lines })) {
    if linger is some(kind) { result += "<{kind.name[..1]}>" }
    result += measured[at].character.text
  }

  result
}

test "typing lingers after clauses and sentences" {
  expect marked("Oh, you. Sit—now") == "Oh,<c> you.<s> Sit—<c>now"
  expect marked("So—\"no\"") == "So—<c>\"no\""
  expect marked("雨、だ。傘") == "雨、<c>だ。<s>傘"
}

test "typing lingers once for a run of punctuation, after a closing quote" {
  expect marked("\"Wait...!\" she said") == "\"Wait...!\"<s> she said"
  expect marked("「雨。」傘") == "「雨。」<s>傘"
}

test "typing doesn't linger inside a number or a name" {
  for text in ["3.14 or 1,000 at 9:30 on example.com today", "Mr.\u{a0}Li came"] {
    expect marked(text) == text
  }
}

test "typing lingers at the end of a line, but not of a page" {
  expect marked("One. Two. Six.  ", 4) == "One.<s> Two. Six.  "
  expect marked("One.\n\u{c}Two") == "One.\n\u{c}Two"
  expect marked("雨。傘", 2, 1) == "雨。傘"
}

test "French punctuation lingers once, even if a narrow box splits it" {
  expect marked("Oui. » Puis", 4, 3) == "Oui. »<s> Puis"
  expect marked("Oui. \u{a0}» Puis") == "Oui. \u{a0}»<s> Puis"
  expect marked("Oui. » Puis", 4, 1) == "Oui. » Puis"
}

test "a mark isn't set off by a line break, or if it touches the next word" {
  expect marked("Oui.\n» Puis") == "Oui.<s>\n» Puis"
  expect marked("Hi! :D ok") == "Hi!<s> :D ok"
  expect marked("Mr.\u{a0}»Li« ok") == "Mr.\u{a0}»Li« ok"
}

test "typing lingers on each mark that ends a sentence or a clause" {
  for mark in ".!?…‼⁉。．！？؟۔।॥".chars { expect marked("a{mark} b") == "a{mark}<s> b" }
  for mark in ",;:—、，；：،؛".chars { expect marked("a{mark} b") == "a{mark}<c> b" }
  for mark in "-)\"%".chars { expect marked("a{mark} b") == "a{mark} b" }
}

test "typing lingers on rare, half-width and Armenian marks" {
  expect marked("何⁈だ――ﾊｲ｡ﾏﾀ､ﾈ") == "何⁈<s>だ――<c>ﾊｲ｡<s>ﾏﾀ､<c>ﾈ"
  expect marked("Այո։ Ոչ") == "Այո։<s> Ոչ"
}

test "typing lingers on each mark that Unicode says ends a sentence or a clause" {
  sentence_ends = all_with("Sentence_Terminal")
  expect all_with("Terminal_Punctuation").filter(mark => {
    marked("a{mark} b") != "a{mark}{if sentence_ends.has(mark) { "<s>" } else { "<c>" }} b"
  }) == []
}

test "typing lingers in a full-width number, unless that has word joiners" {
  expect marked("１，０") == "１，<c>０"
  expect marked("１\u{2060}，\u{2060}０") == "１\u{2060}，\u{2060}０"
}
