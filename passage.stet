// What a developer writes: one speaker's turn, with all that happens while it's typed.

pub type Wait = Duration where it >= 0s

// A speed as a share of the player's own, so 50 is half as fast and 200 is twice as fast.
pub type Percent = Int where it >= 1

// Style and Cue are the caller's own types. The package only hands their values back.
pub type Part<Style: Owned + Copy, Cue: Owned + Copy> =
  | text(Text)
  | styled(Style, Text)
  | filled(Text)  // A value that's filled in, such as a name or a count.
  | styled_filled(Style, Text)
  | speed(Percent)  // This lasts until the next one, or the end of the passage.
  | pause(Wait)
  | cue(Cue)
  | page_break

pub data Passage<Style: Owned + Copy, Cue: Owned + Copy> {
  // This tells the same words apart in different scenes, so that seeing one doesn't skip the other.
  id: Text,
  speaker: Text = "",
  parts: List<Part<Style, Cue>>,
  // If there are any, they're offered with the last page, and picking one ends the passage.
  choices: List<Text> = [],
}

// The words that a passage has whatever is filled in, and the offset of each piece among them.
pub data Wording { text: Text, places: List<Size> }

// All of a passage's text, without its styles.
internal fn Passage.words(self) -> Text {
  claim result.bytes == @parts.flat_map(part => written_in(part))
  claim result.size == @parts.sum(part => part.added_text().size)

  var words = ""
  for part in @parts { words.add(part.added_text()) }
  words
}

// Its words without the values that are filled in.
internal fn Passage.wording(self) -> Wording {
  claim result.text.bytes == other_words_in(@parts) and result.places == places_in(@parts)
  claim result.places.is_empty() == not @parts.any(part => part.is_filled())
  claim if result.places.is_empty() {
    result.text.bytes == @parts.flat_map(part => written_in(part))
  }

  var text = "", places = List<Size>()
  for part in @parts {
    if part.is_filled() { places.push(text.size) } else { text.add(part.added_text()) }
  }

  Wording { text, places }
}

internal fn count_cues<Style: Owned + Copy, Cue: Owned + Copy>(parts: [Part<Style, Cue>]) -> Size {
  claim result == cues_of(parts).size

  parts.count(part => part is :cue(_))
}

// The text that a part adds. A page break is a form feed, so that it also ends a word.
pub fn Part.added_text(self) -> Str {
  match self {
    :text(text) | :styled(_, text) | :filled(text) | :styled_filled(_, text) => text
    :page_break => "\u{c}"
    :speed(_) | :pause(_) | :cue(_) => ""
  }
}

pub fn Part.style(self) -> Style? {
  if self is :styled(style, _) | :styled_filled(style, _) { style } else { none }
}

pub fn Part.is_filled(self) -> Bool { self is :filled(_) | :styled_filled(_, _) }

pub spec fn cues_of<Style: Owned + Copy, Cue: Owned + Copy>(parts: [Part<Style, Cue>]) -> [Cue] {
  parts.filter_map(part => if part is :cue(cue) { some(cue) } else { none })
}

pub spec fn cues_from<Style: Owned + Copy, Cue: Owned + Copy>(
  parts: [Part<Style, Cue>],
  first: Size,
) -> [Cue] {
  cues = cues_of(parts)
  cues[min(first, cues.size)..]
}

// The bytes of the text that isn't filled in.
pub spec fn other_words_in<Style: Owned + Copy, Cue: Owned + Copy>(
  parts: [Part<Style, Cue>],
) -> [u8] {
  parts.flat_map(part => if part is :filled(_) | :styled_filled(_, _) {
    []
  } else {
    written_in(part)
  })
}

// How many of those come before each piece that is.
pub spec fn places_in<Style: Owned + Copy, Cue: Owned + Copy>(parts: [Part<Style, Cue>]) -> [Int] {
  claim every place in result { 0 <= place <= other_words_in(parts).size }

  last = parts.last() else return []
  front = parts[..parts.size - 1]
  places_in(front)
    + if last is :filled(_) | :styled_filled(_, _) { [other_words_in(front).size] } else { [] }
}

// How many of the first bytes of the words, up to end, aren't filled in.
pub spec fn others_before<Style: Owned + Copy, Cue: Owned + Copy>(
  parts: [Part<Style, Cue>],
  end: Int,
) -> Int {
  claim 0 <= result <= other_words_in(parts).size
  claim if end <= 0 { result == 0 }
  claim if end >= bytes_in(parts) { result == other_words_in(parts).size }

  last = parts.last() else return 0
  front = parts[..parts.size - 1]
  others_before(front, end) + max(0, min(end - bytes_in(front), other_words_in([last]).size))
}

pub spec fn bytes_in<Style: Owned + Copy, Cue: Owned + Copy>(parts: [Part<Style, Cue>]) -> Int {
  parts.flat_map(part => written_in(part)).size
}

spec fn written_in<Style: Owned + Copy, Cue: Owned + Copy>(part: Part<Style, Cue>) -> [u8] {
  if part is :text(text) | :styled(_, text) { return text.bytes }
  if part is :filled(value) | :styled_filled(_, value) { return value.bytes }
  if part is :page_break { "\u{c}".bytes } else { [] }
}
