// Converts between the characters that a passage shows and its count in the record of what's seen,
// which has to mean the same whatever is filled in.
//
// With nothing filled in, the count is of characters. Otherwise it's of bytes, since a value can
// change where the characters beside it begin, as an accent or half of a flag does.

import ./characters { Character }
import ./passage { Part }

// What a whole piece counts for, however long its value is. Players' saves depend on this. In a
// value that's longer still, the count stands just short of it until the value ends.
const piece_size = 100_000_000

// The marks are the counts at the end of each character. There are none if nothing is filled in.
pub type Ruler { marks: List<Size>?, whole: Size }

pub fn Ruler.plain() -> Ruler { Ruler { marks: none, whole: 0 } }

pub fn of<Style: Owned + Copy, Cue: Owned + Copy>(
  parts: [Part<Style, Cue>],
  text: [Character],
) -> Ruler {
  if not parts.any(part => part.is_filled()) { return Ruler.plain() }
  var by_byte = List<Size>(), count: Size = 0
  for part in parts {
    size = part.added_text().size
    worth = if part.is_filled() { piece_size } else { size }
    for at in 1..size { by_byte.push(count + min(at, worth - 1)) }
    count += worth
    if size > 0 { by_byte.push(count) }
  }

  marks = List.filled_by(text.size, at => by_byte[(text.get(at + 1)?.offset else by_byte.size) - 1])
  Ruler { marks, whole: count }
}

// Returns the count to record once that many characters have been shown. Empty pieces at the very
// end have no character after them, so they count when the last page is finished.
pub fn Ruler.count_after(self, shown: Size, is_at_end: Bool = false) -> Size {
  marks = @marks else return shown
  if is_at_end { @whole } else if shown == 0 { 0 } else { marks[shown - 1] }
}

// Returns how many characters have been seen, if the record has this count.
pub fn Ruler.characters_seen(self, count: Size) -> Size {
  marks = @marks else return count
  marks.find_where(mark => mark > count) else marks.size
}
