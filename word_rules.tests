import ./characters
import ./unicode_tables { all_with }

// Returns the text with | where a line may break, and ~ where it may as a last resort.
fn marked(text: Str) -> Text {
  characters.split(text)
    .map(character => match character.break_before {
      :allowed => "|{character.text}"
      :last_resort => "~{character.text}"
      :avoided => character.text
    })
    .join("")
}

test "a line may break between words, but not before their punctuation" {
  expect marked("Well, \"no\" then.") == "Well, |\"no\" |then."
  expect marked("Quoi ? Non") == "Quoi ~? |Non"
  expect marked("Mr.\u{a0}Li") == "Mr.\u{a0}Li"
}

test "a hyphenated word is one word" {
  expect marked("a well-known - fact") == "a |well-~known |- |fact"
}

test "Japanese breaks between characters, but not before a full stop" {
  expect marked("雨だ。傘") == "雨|だ。|傘"
}

test "Japanese brackets, small kana and long marks stay with their neighbors" {
  expect marked("彼は「ちょっとー！」とOK") == "彼|は|「ちょっ|とー！」|と|OK"
  expect marked("say \"雨\"") == "say |\"雨\""
}

test "a Korean word is kept whole" { expect marked("비가 온다") == "비가 |온다" }

test "a line may break after a dash, unless a quote closes there" {
  expect marked("So—no——\"") == "So—|no——\""
  expect marked("« Oui »") == "« ~Oui ~»"
}

test "a mark belongs to the word that it touches" {
  expect marked("So—\"no\"—'tis—\" he") == "So—|\"no\"—|'tis—\" |he"
  expect marked("Er: »Ja!« Dann ›nein‹ und") == "Er: |»Ja!« |Dann |›nein‹ |und"
  expect marked("l'« ami » (« Oui »), qu’« il") == "l'« ~ami ~» |(« ~Oui ~»), |qu’« ~il"
  expect marked("我——\"他——。OK") == "我——\"他——。|OK"
}

test "a quote closes after each emoji" {
  emojis = all_with("Emoji_Presentation")
    + ["❤️", "1️⃣", "👩‍⚕️", "🏴\u{e0067}\u{e0062}\u{e0073}\u{e0063}\u{e0074}\u{e007f}"]
  expect emojis.filter(each => marked("{each}« a") != "{each}« |a") == []
}

test "a quote opens after a dash or an emoji if any kind of word touches it" {
  before = each("so—", "😀")
  for after in [
    "“no",
    "“(no",
    "“-ing",
    "“雨",
    "“「雨",
    "“😀",
    "“🇩🇪",
    "«\u{202f}…\u{202f}oui",
    "„—",
  ] {
    expect marked(before + after) == "{before}|{marked(after)}"
  }
}

test "after Chinese, a curly quote faces one way whatever follows" {
  expect marked("雨——“ a") == "雨——|“ |a"
  expect marked("雨’tis") == "雨’|tis"
  expect marked("Tom。”“Ann") == "Tom。”|“Ann"
}

test "the Chinese rule on curly quotes holds across marks, and across nothing else" {
  expect marked("雨a’s") == "雨|a’s"
  expect marked("雨 ’tis") == "雨 |’tis"
  expect marked("雨\n’tis") == "雨\n’tis"
  expect marked("雨😀”a") == "雨|😀”a"
  expect marked("雨”\u{2060}a") == "雨”\u{2060}a"
}

test "a bracket or a straight quote beside a Chinese curly quote keeps its own rule" {
  expect marked("雨（“a”）") == "雨|（“a”）"
  expect marked("雨”\"a\"") == "雨”\"a\""
  expect marked("雨——\"‘a") == "雨——|\"‘a"
  expect marked("雨——\"”a") == "雨——\"”|a"
}

test "a zero-width space lets Thai break" { expect marked("ฝน\u{200b}ตก") == "ฝน\u{200b}|ตก" }

test "a no-break space or a word joiner holds even Japanese together" {
  for glue in "\u{a0}\u{2007}\u{202f}\u{2060}".chars { expect marked("雨{glue}傘") == "雨{glue}傘" }
}

test "French punctuation stays with its word, across a space" {
  for mark in "!?:;»›".chars { expect marked("a {mark}") == "a ~{mark}" }
  for mark in "«‹".chars { expect marked("{mark} a") == "{mark} ~a" }
  expect marked("«\u{a0} a \u{a0}»") == "«\u{a0} ~a ~\u{a0}»"
}

test "a word may be split after each kind of hyphen, or a slash" {
  for mark in "-\u{2010}–/".chars { expect marked("a{mark}b") == "a{mark}~b" }
}

test "quotes stay with the Japanese between them" {
  for (open, close) in [("“", "”"), ("'", "'"), ("(", ")")] {
    expect marked("{open}雨傘{close}") == "{open}雨|傘{close}"
  }
}

test "a space parts two words, whatever combines with it" {
  marks = all_with("Grapheme_Extend") + all_with("Spacing_Mark") + all_with("Emoji_Modifier")
  expect (marks + ["\u{200d}"]).filter(mark => not marked("a {mark}b").contains("|")) == []
}

test "a line may break after each Chinese or Japanese letter" {
  letters = all_with(each("Han", "Hiragana", "Katakana"))
    .filter(letter => letter.chars.all(unicode.is_letter))
  expect letters.filter(letter => marked("{letter}a") != "{letter}|a") == []
}

test "a half-width character breaks as its full-width form does" {
  for code in 0xff61..=0xff9d {
    half = "ｱ{Char.of(u32(code)) else panic("it's a character")}ｱ"
    expect unicode.nfkc(marked(half)) == marked(unicode.nfkc(half))
  }
}
