import unicode
import ./characters
import ./unicode_tables { all_with }

// Returns the pages, with | between lines and # between pages.
fn wrapped(text: Str, width: Size, lines: Size) -> Text {
  measured = characters.split(text)
    .map(character => Measured { character, width: unicode.display_width(character.text), part: 0 })

  var drawn = "", line = 0
  for at, slot in wrap(measured, TextBox { width, lines }) {
    if slot.place is some(place) {
      drawn += "|".repeat(place.line - line) + measured[at].character.text
      line = place.line
    }

    if slot.ends_page {
      drawn += "#"
      line = 0
    }
  }

  drawn
}

test "a word that doesn't fit goes to the next line, and then to the next page" {
  expect wrapped("the tide is coming in fast", 8, 2) == "the tide|is#coming|in fast"
  expect wrapped("a well-known fact", 10, 3) == "a|well-known|fact"
}

test "a word that's wider than the box is split, at a hyphen if it has one" {
  expect wrapped("oh aaaaaaah no", 5, 9) == "oh|aaaaa|aah|no"
  expect wrapped("out-of-the-way", 8, 9) == "out-of-|the-way"
  expect wrapped("( hello )", 5, 9) == "(|hello|)"
  expect wrapped("« hello »", 5, 9) == "«|hello|»"
}

test "a word that's wider than the box starts a new line, even if its first piece would fit" {
  expect wrapped("a b-cdefghijk", 5, 9) == "a|b-|cdefg|hijk"
  expect wrapped("to a/bcdefg", 6, 9) == "to|a/|bcdefg"
}

test "spaces are kept, except at the end of a line" {
  expect wrapped("  a  b   \nc    d ", 5, 9) == "  a|b|c|d"
  expect wrapped("    abc", 5, 9) == "abc"
}

test "blank lines are kept, except at the top of a page that the text ran on to" {
  expect wrapped("\na\n\nb\n\n\nc", 5, 4) == "|a||b#c"
  expect wrapped("a\u{c}\nb", 5, 2) == "a#|b"
}

test "no page is empty" {
  expect wrapped("\u{c}a\u{c}\u{c} \u{c}b\n\n\n\u{c}", 5, 2) == "a#b"
  expect wrapped("\n\n\na", 5, 2) == "a"
  expect wrapped("", 5, 2) == ""
}

test "a Japanese full stop takes the character before it to the next line" {
  expect wrapped("今日は雨。傘", 8, 9) == "今日は|雨。傘"
}

test "a word that opens with a mark isn't tied to the word before it" {
  expect wrapped("interrupted—\"Absolutely not\"", 14, 9) == "interrupted—|\"Absolutely|not\""
  expect wrapped("preguntó—¿Cuándo?", 12, 9) == "preguntó—|¿Cuándo?"
}

test "German quotes don't tie a word to its neighbors" {
  expect wrapped("Er schrieb »E-Mail« und ging", 14, 9) == "Er schrieb|»E-Mail« und|ging"
}

test "a line breaks at the rarer spaces and long dashes, and at a space with a stray joiner" {
  expect wrapped("hello\u{205f}world", 8, 9) == "hello|world"
  expect wrapped("hello―world", 8, 9) == "hello―|world"
  expect wrapped("hello \u{200c}world", 8, 9) == "hello| \u{200c}world"
}

test "half-width Japanese wraps as the rest does" {
  expect wrapped("ｵｲ ｺﾝﾆﾁﾊ｡ﾏﾀﾈ", 5, 9) == "ｵｲ ｺﾝ|ﾆﾁﾊ｡ﾏ|ﾀﾈ"
}

// Whether the line breaks at a gap between two words that each fit, and nowhere else.
fn breaks_at(gap: Str) -> Bool {
  [first, second] = wrapped("a some{gap}following", 13, 9).split('|').list() else return false
  first.starts_with("a some") and second.ends_with("following")
}

test "a line breaks between two words, whatever marks they touch" {
  runs: List<Text> = ["\"...", "...\"", "!«", "‹«", "»›", "»…", "¿¡", "**"]
  marks = all_with("Punctuation") + runs
  gaps = marks.flat_map(mark => [" {mark}", "{mark} "])
  expect gaps.filter(gap => not breaks_at(gap)) == []

  // Chinese and Japanese marks have rules of their own, and a second dash lengthens the first.
  dashes = all_with("Dash_Punctuation")
  openers = marks.filter(mark => cells(mark) == mark.char_count() and not dashes.has(mark))
  expect openers.filter(mark => not breaks_at("—{mark}")) == []
}

// The plain way to wrap words of one-cell letters.
fn plainly_wrapped(words: [Text], width: Size, lines: Size) -> Text {
  var rows = List<Text>()
  for word in words {
    if edit rows.last() is some(row) and row.size + 1 + word.size <= width {
      row += " {word}"
    } else {
      rows.push(word)
    }
  }

  rows.chunks(lines).map(page => page.join("|")).join("#")
}

type WordSize = Int where 1 <= it <= 6
type Width = Int where 6 <= it <= 20
type Lines = Int where 1 <= it <= 3

test "words wrap as they do the plain way" (sizes: List<WordSize>, width: Width, lines: Lines) {
  words = sizes.map(size => "w".repeat(size))
  expect wrapped(words.join(" "), width, lines) == plainly_wrapped(words, width, lines)
}

// What follows is a second model, of all the rules in NOTES.md. It cuts the text into pages, lines
// and words, where the code goes a character at a time. A Korean letter is two cells wide.

fn cells(text: Str) -> Int { unicode.display_width(text) }

// Cuts a word that's wider than the box into one piece for each line.
fn pieces_of(word: Str, width: Size) -> List<Text> {
  var pieces = List<Text>(), rest = word.char_list().map(char => "{char}")
  while cells(rest.join("")) > width {
    var longest = 0, hyphenated: Int? = none
    for size in 1..rest.size {
      if cells(rest[..size].join("")) > width { break }
      longest = size
      if rest[size - 1] == "-" and rest[size] != "-" { hyphenated = size }
    }

    size = hyphenated else longest
    pieces.push(rest[..size].join(""))
    rest.remove_range(0, size)
  }

  pieces + [rest.join("")]
}

fn rows_of(paragraph: Str, width: Size) -> List<Text> {
  var rows: List<Text> = [""], gap = ""
  for word in paragraph.split(' ') {
    if word.is_empty() {
      gap += " "
      continue
    }

    pieces = pieces_of(word, width)
    row = rows.pop() else panic("there's always a row")
    if cells(row + gap + pieces[0]) <= width and (row.is_empty() or pieces.size == 1) {
      rows.push(row + gap + pieces[0])
    } else {
      if not row.is_empty() { rows.push(row) }
      rows.push(pieces[0])
    }

    rows.extend(pieces[1..])
    gap = " "
  }

  rows
}

fn modeled(text: Str, width: Size, lines: Size) -> Text {
  var pages = List<Text>()
  for section in text.split('\u{c}') {
    var rows = List<Text>()
    for paragraph in section.split('\n') { rows.append(rows_of(paragraph, width)) }
    while rows.any(row => not row.is_empty()) {
      var page = copy rows.first_items(lines)
      rows.remove_range(0, page.size)
      while page.last() is some("") { _ = page.pop() }
      if not page.is_empty() { pages.push(page.join("|")) }
      while rows.first() is some("") { _ = rows.remove(0) }
    }
  }

  pages.join("#")
}

table Key | text: Str {
  letter  | "a"
  word    | "word"
  wide    | "가"
  hyphen  | "-"
  space   | " "
  newline | "\n"
  page    | "\u{c}"
}

type Narrow = Int where 2 <= it <= 12

test "any text wraps as the model says" (keys: List<Key>, width: Narrow, lines: Lines) {
  text = keys.map(key => key.text).join("")
  expect wrapped(text, width, lines) == modeled(text, width, lines)
}

test "every text of up to six characters wraps as the model says" {
  (width, lines) = each((2, 2), (3, 1), (4, 2))
  var texts: List<Text> = [""]
  for _ in 0..6 {
    texts = texts.flat_map(text => ["a", "-", " ", "\n", "\u{c}"].map(next => text + next))
    for text in texts {
      expect wrapped(text, width, lines) == modeled(text, width, lines)
    }
  }
}

test "wrapping from the start of any page gives the same pages from there on" (
  keys: List<Key>,
  width: Narrow,
  lines: Lines,
) {
  text = characters.split(keys.map(key => key.text).join(""))
    .map(character => Measured { character, width: cells(character.text), part: 0 })

  box = TextBox { width, lines }
  slots = wrap(text, box)
  for at, slot in slots {
    if not slot.ends_page { continue }
    expect wrap(text, box, at + 1) == List.filled(at + 1, Slot {}) + slots[at + 1..]
  }
}

test "README.md's ways round the limits on words work" {
  expect wrapped("Wait...what", 9, 9) == "Wait...wh|at"
  expect wrapped("Wait...\u{200b}what", 9, 9) == "Wait...|what"
  expect wrapped("dijo —Hola", 8, 9) == "dijo —|Hola"
  expect wrapped("dijo —\u{2060}Hola", 8, 9) == "dijo|—\u{2060}Hola"
  expect wrapped("金は１，０００", 10, 9) == "金は１，０|００"
  expect wrapped("金は1,000", 8, 9) == "金は|1,000"
  joined = ["１", "，", "０", "０", "０"].join("\u{2060}")
  expect wrapped("金は{joined}", 10, 9) == "金は|{joined}"
}
