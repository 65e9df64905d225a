// Checks where a quote goes and where typing lingers, from the player's side.

import dialogue { Passage }
import unicode
import ./helpers { Look, in_box, started }

fn saying(text: Str) -> Passage<Look, Int> { Passage { id: "quotes", parts: [:text(text)] } }

// Returns the pages, with a slash for each new line.
fn pages(text: Str, width: Size, lines: Size = 1) -> List<Text> {
  in_box(saying(text), width, lines)
    .pages()
    .map(page => dialogue.plain_text(page).replace("\n", "/"))
}

// Types the text on one line, and returns it with the milliseconds of each linger, as in <300>.
fn typed(text: Str) -> Text {
  var reader = started(saying(text), max(80, 2 * text.size), 3), result = ""
  while reader.phase is :typing {
    count = reader.visible.size
    var ticks = 0
    while reader.visible.size == count and reader.phase is :typing {
      reader.tick(30ms)
      ticks += 1
    }

    if ticks > 1 { result += "<{30 * (ticks - 1)}>" }
    result += dialogue.plain_text(reader.visible[count..])
  }

  result
}

test "a quote straight after a long dash or an emoji closes that word" {
  expect pages("„Aber ich wollte—“", 17) == ["„Aber ich", "wollte—“"]
  expect pages("‚Aber ich wollte—‘", 17) == ["‚Aber ich", "wollte—‘"]
  expect pages("„Ich mag dich 😀“", 16) == ["„Ich mag dich", "😀“"]
  expect pages("»Aber ich wollte—« sagte er.", 9, 3) == ["»Aber ich/wollte—«/sagte er."]
  expect typed("„Ich wollte—“ sagte er") == "„Ich wollte—“<120> sagte er"
}

test "a quote after a long dash opens if a word touches its other side" {
  expect pages("so—“no”", 5, 2) == ["so—/“no”"]
  expect pages("so—’tis", 5, 2) == ["so—/’tis"]
}

test "a French quote that opens straight after a long dash needs a no-break space after it" {
  expect pages("dit—«\u{a0}Oui\u{a0}»", 8) == ["dit—", "«\u{a0}Oui\u{a0}»"]
  expect pages("dit—« Oui »", 8) == ["dit—«", "Oui »"]
}

test "a Chinese closing quote stays with its word before a Latin name or a number" {
  expect pages("“你等一下——”Tom说。", 11) == ["“你等一", "下——”Tom", "说。"]
  expect pages("“你等一下——”3个人", 11) == ["“你等一", "下——”3个人"]
  for next in ["Tom说。", "3个人"] {
    expect typed("“你等一下——”{next}") == "“你等一下——”<120>{next}"
  }
}

test "a Chinese word ends after a closing quote, or before an opening one" {
  expect pages("“你好。”“再见。”", 6) == ["“你", "好。”", "“再", "见。”"]
  expect typed("“你好。”“再见。”") == "“你好。”<300>“再见。”"
  expect typed("“你好。”Tom说") == "“你好。”<300>Tom说"
  expect typed("“好，”Tom说") == "“好，”<120>Tom说"
  expect typed("嗯……“再见”") == "嗯……<300>“再见”"
}

test "a full-width full stop counts as Chinese, even after a Latin name" {
  expect pages("“我叫Tom。”“你好。”", 8) == ["“我叫", "Tom。”", "“你好。”"]
  expect typed("“我叫Tom。”“你好。”") == "“我叫Tom。”<300>“你好。”"
}

test "typing lingers once after French punctuation, whatever spaces set it off" {
  space = each(" ", "\u{a0}", "\u{202f}")
  for speech in ["« Oui. »", "« Oui ! »", "Quoi... ?"] {
    spaced = speech.replace(" ", space)
    expect typed("{spaced} Puis") == "{spaced}<300> Puis"
  }
}

test "a German opening quote or a name isn't part of the punctuation before it" {
  expect typed("Er ging. »Nein« sagte sie") == "Er ging.<300> »Nein« sagte sie"
  expect typed("Mr.\u{a0}Li came") == "Mr.\u{a0}Li came"
}

test "a » between a space and an emoji is taken as French, but a low quote opens there" {
  expect pages("Er ging. »😀«", 10) == ["Er ging. »", "😀«"]
  expect typed("Er ging. »😀«") == "Er ging. »<300>😀«"
  expect pages("Er ging. „😀“", 10) == ["Er ging.", "„😀“"]
  expect typed("Er ging. „😀“") == "Er ging.<300> „😀“"
}

test "some marks that translations use don't linger, and a line may begin with some" {
  for mark in ["⋯⋯", "‥‥", "・・・", "──", "♪"] { expect typed("嗯{mark}好") == "嗯{mark}好" }
  for mark in ["⋯⋯", "──", "♪"] { expect pages("ありがとう{mark}", 10) == ["ありがとう", mark] }
  expect typed("ありがとう♪") == "ありがとう♪"
}

// What follows writes speech a word at a time, in each language's way. So it knows which word each
// quote belongs to, and where the lingers are, without reading any text.

// The space before a word may be empty. The linger after it is in milliseconds.
data Word { space: Text = " ", text: Text, linger: Int = 0 }

table Quotes    | open: Str | close: Str {
  straight      | "\""      | "\""
  english       | "“"       | "”"
  english_inner | "‘"       | "’"
  german        | "„"       | "“"
  german_inner  | "‚"       | "‘"
  book          | "»"       | "«"
  book_inner    | "›"       | "‹"
  swiss         | "«"       | "»"
  swedish       | "”"       | "”"
}

// How the last word in the quotes ends.
table Ending | text: Str | linger: Int {
  bare       | "ja"      | 0
  comma      | "ja,"     | 120
  stop       | "ja."     | 300
  dots       | "ja...?"  | 300
  dash       | "ja—"     | 120
  two_dashes | "ja——"    | 120
  bar        | "ja―"     | 120
  emoji      | "😀"      | 0
  skin_tone  | "👍🏽"      | 0
  heart      | "❤️"      | 0
  flag       | "🇩🇪"      | 0
}

data Speech {
  follows_dash: Bool,
  quotes: Quotes,
  inner: Quotes?,
  trails_in: Bool,
  ending: Ending,
  has_comma: Bool,
}

fn Speech.words(self) -> List<Word> {
  open = "{@quotes.open}{@inner?.open else ""}{if @trails_in { "..." } else { "" }}"
  close = "{@inner?.close else ""}{@quotes.close}{if @has_comma { "," } else { "" }}"
  [
    if @follows_dash { Word { text: "so—", linger: 120 } } else { Word { text: "so" } },
    Word { space: if @follows_dash { "" } else { " " }, text: "{open}oh" },
    Word { text: "{@ending.text}{close}", linger: if @has_comma { 120 } else { @ending.linger } },
  ]
}

// Checks that typing lingers just after the words that call for it, and that pages end just between
// words. In a box that's too narrow for some of them, the others still have to be whole.
fn expect_as_written(middle: [Word]) {
  words = [Word { space: "", text: "A" }] + middle + [Word { text: "Z" }]
  text = words.map(word => word.space + word.text).join("")
  expect typed(text)
    == words
      .map(word => "{word.space}{word.text}{if word.linger > 0 { "<{word.linger}>" } else { "" }}")
      .join("")

  for width in 2..=16 {
    drawn = pages(text, width)
    if words.all(word => unicode.display_width(word.text) <= width) {
      expect drawn == plain_pages(words, width)
    }

    var rest = drawn.join("\n")
    for word in words.filter(word => unicode.display_width(word.text) <= width) {
      expect rest.contains(word.text)
      rest = copy rest.cut_text(word.text).1 else panic("that was checked")
    }
  }
}

fn plain_pages(words: [Word], width: Size) -> List<Text> {
  var rows = List<Text>()
  for word in words {
    if edit rows.last() is some(row)
        and unicode.display_width(row + word.space + word.text) <= width {
      row += word.space + word.text
    } else {
      rows.push(word.text)
    }
  }

  rows
}

test "each kind of quote stays with each kind of word, and the linger comes after it" {
  speech = Speech {
    follows_dash: each(false, true),
    quotes: each(Quotes.all),
    inner: none,
    trails_in: false,
    ending: each(Ending.all),
    has_comma: false,
  }

  expect_as_written(speech.words())
}

test "any two speeches wrap and linger as they were written" (first: Speech, second: Speech) {
  words = first.words() + second.words()

  // These are read as the French qu’«, which has a test of its own.
  if words.any(word => word.text is "ja’«" | "ja’‹") { return }
  expect_as_written(words)
}

test "an apostrophe and a « after a letter are French, even if they were meant to close" {
  expect pages("so qu’« il", 8) == ["so", "qu’« il"]
  expect pages("so ja’« so", 8) == ["so", "ja’« so"]
}

// In Chinese and Japanese, each letter is a word, and no spaces show which way a quote faces.
table Marks   | text: Str | linger: Int {
  no_marks    | ""        | 0
  comma       | "，"      | 120
  stop        | "。"      | 300
  dash        | "——"      | 120
  ellipsis    | "……"      | 300
  dash_dots   | "——…"     | 300
  latin_comma | ","       | 120
  latin_ask   | "?"       | 300
  dash_ask    | "——?"     | 300
  bracket     | ")"       | 0
}

table Letter | text: Str {
  han        | "好"
  kana       | "ね"
  half_width | "ﾈ"
}

table Opening | text: Str {
  han         | "你"
  dots        | "……Tom"
  name        | "Tom"
  number      | "3"
  aside       | "(Tom)"
  price       | "$5"
  emoji       | "😀"
}

table Curly | open: Str | close: Str {
  double    | "“"       | "”"
  single    | "‘"       | "’"
  nested    | "“‘"      | "’”"
}

// The quotes hold an opening and a letter with its marks. More marks may follow them, and then
// either some other words or the next line.
data Line {
  quotes: Curly,
  opening: Opening,
  letter: Letter,
  inside: Marks,
  outside: Marks,
  next: Opening?,
}

fn Line.words(self) -> List<Word> {
  var words: List<Word> = [
    Word { space: "", text: "{@quotes.open}{@opening.text}" },
    Word {
      space: "",
      text: "{@letter.text}{@inside.text}{@quotes.close}{@outside.text}",
      linger: if @outside.linger > 0 { @outside.linger } else { @inside.linger },
    },
  ]

  // Marks that have no quote on either side could belong to either word, so none are written.
  if @next is some(next) and next is not :dots and @outside is not (:dash_dots | :dash_ask) {
    words.append([Word { space: "", text: next.text }, Word { space: "", text: "说" }])
  }

  words
}

test "any Chinese lines wrap and linger as they were written" (
  lead: Marks,
  first: Line,
  second: Line,
) {
  said = Word { text: "说{lead.text}", linger: lead.linger }
  expect_as_written([said] + first.words() + second.words())
}

// French sets some marks off by a space, which writers and their tools type in several ways.
table Space | text: Str {
  plain     | " "
  no_break  | "\u{a0}"
  narrow    | "\u{202f}"
  figure    | "\u{2007}"
  thin      | "\u{2009}"
  doubled   | "  "
  mixed     | "\u{a0} "
  reversed  | " \u{a0}"
}

table French  | text: Str | is_set_off: Bool | linger: Int {
  stop        | "."       | false            | 300
  dots        | "…"       | false            | 300
  comma       | ","       | false            | 120
  dash        | "—"       | false            | 120
  bracket     | ")"       | false            | 0
  exclamation | "!"       | true             | 300
  question    | "?"       | true             | 300
  colon       | ":"       | true             | 120
  semicolon   | ";"       | true             | 120
  quote       | "»"       | true             | 0
  inner_quote | "›"       | true             | 0
}

// The last mark that calls for a linger decides how long it is.
fn french_word(opening: Space?, marks: [(Space, French)]) -> Word {
  var word = Word { text: if opening is some(space) { "«{space.text}oui" } else { "oui" } }
  for (space, mark) in marks {
    word.text += if mark.is_set_off { space.text + mark.text } else { copy mark.text }
    if mark.linger > 0 { word.linger = mark.linger }
  }

  word
}

test "any French wraps and lingers as it was written" (
  words: List<(Space?, List<(Space, French)>)>,
) {
  expect_as_written(
    words.first_items(3).map(((opening, marks)) => french_word(opening, marks.first_items(4)))
  )
}
