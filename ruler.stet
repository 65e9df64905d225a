// Converts between the characters that a passage shows and its count in the record of what's seen,
// which has to mean the same whatever is filled in.
//
// With nothing filled in, the count is of characters. Otherwise it's of bytes, since a value can
// change where the characters beside it begin, as an accent or half of a flag does.

import ./characters { Character }
import ./passage { Part, bytes_in, other_words_in, others_before, places_in }

// What a whole piece counts for, however long its value is. Players' saves depend on this. In a
// value that's longer still, the count stands just short of it until the value ends.
const piece_size = 100_000_000

// The marks are the counts at the end of each character. There are none if nothing is filled in.
pub type Ruler { marks: List<Size>?, whole: Size } where is_in_order(marks, whole)

pub fn Ruler.plain() -> Ruler { Ruler { marks: none, whole: 0 } }

pub fn of<Style: Owned + Copy, Cue: Owned + Copy>(
  parts: [Part<Style, Cue>],
  text: [Character],
) -> Ruler {
  claim result.is_for(other_words_in(parts).size, places_in(parts).size, text.size)
  claim result.marks_other_words(parts, text)

  if not parts.any(part => part.is_filled()) { return Ruler.plain() }
  var by_byte = List<Size>(), count: Size = 0
  for index, part in parts {
    invariant count
      == other_words_in(parts[..index]).size + piece_size * places_in(parts[..index]).size
    invariant by_byte.size == bytes_in(parts[..index])
    invariant every at in 0..by_byte.size {
      stands_for(by_byte[at], places_in(parts[..index]), others_before(parts[..index], at + 1))
    }

    size = part.added_text().size
    worth = if part.is_filled() { piece_size } else { size }
    for at in 1..=size {
      by_byte.push(count + if at == size { worth } else { min(at, worth - 1) })
    }

    count += worth
  }

  marks = List.filled_by(text.size, at => by_byte[(text.get(at + 1)?.offset else by_byte.size) - 1])
  Ruler { marks, whole: count }
}

// Returns the count to record once that many characters have been shown. Empty pieces at the very
// end have no character after them, so they count when the last page is finished.
pub fn Ruler.count_after(self, shown: Size, is_at_end: Bool = false) -> Size {
  marks = @marks else return shown
  if is_at_end { @whole } else { marks.first_items(shown).last() else 0 }
}

// Returns how many characters have been seen, if the record has this count.
pub fn Ruler.characters_seen(self, count: Size) -> Size {
  marks = @marks else return count
  marks.find_where(mark => mark > count) else marks.size
}

fn is_in_order(marks: List<Size>?, whole: Size) -> Bool {
  list = marks else return true
  list.is_sorted() and list.all(mark => mark <= whole)
}

// Whether it fits a passage with that many bytes of other words, pieces and characters.
pub spec fn Ruler.is_for(self, other_bytes: Int, pieces: Int, characters: Int) -> Bool {
  marks = @marks else return pieces == 0
  pieces > 0 and marks.size == characters and @whole == other_bytes + piece_size * pieces
}

// Whether each character's mark says just how much of the other words has been shown by its end.
pub spec fn Ruler.marks_other_words<Style: Owned + Copy, Cue: Owned + Copy>(
  self,
  parts: [Part<Style, Cue>],
  text: [Character],
) -> Bool {
  marks = @marks else return places_in(parts).size == 0
  marks.size == text.size and every at in 0..text.size {
    stands_for(marks[at], places_in(parts), others_shown(parts, text, at + 1))
  }
}

// How many bytes of a passage's other words are in that many of its characters.
pub spec fn others_shown<Style: Owned + Copy, Cue: Owned + Copy>(
  parts: [Part<Style, Cue>],
  text: [Character],
  characters: Int,
) -> Int {
  if characters <= 0 { return 0 }
  others_before(
    parts,
    if characters < text.size { text[characters].offset } else { bytes_in(parts) },
  )
}

// Whether a count takes in that many bytes of the other words, and not the next.
spec fn stands_for(count: Int, places: [Int], others: Int) -> Bool {
  count_through(places, others) <= count < count_through(places, others + 1)
}

spec fn count_through(places: [Int], others: Int) -> Int {
  others + piece_size * places.count(place => place < others)
}

// With nothing filled in, the record counts characters, as it always has. With anything, the
// characters that are seen are just those whose showing would add nothing to it.
pub proof fn reads_what_it_records(ruler: Ruler, shown: Size, count: Size, is_at_end: Bool) {
  claim if ruler.marks is none {
    ruler.count_after(shown, is_at_end) == shown and ruler.characters_seen(count) == count
  }

  claim if ruler.marks is some(marks) and shown <= marks.size {
    (shown <= ruler.characters_seen(count)) == (ruler.count_after(shown) <= count)
  }
}

// Whatever two showings have filled in, the characters that are seen in the second have no more of
// the other words than the first had shown.
pub proof fn other_words_stay_unseen(
  first: Ruler,
  first_parts: [Part<Int, Int>],
  first_text: [Character],
  shown: Size,
  second: Ruler,
  second_parts: [Part<Int, Int>],
  second_text: [Character],
) {
  spec places = places_in(first_parts)
  spec count = first.count_after(shown)
  spec before = others_shown(first_parts, first_text, shown)
  spec after = others_shown(second_parts, second_text, second.characters_seen(count))

  require first.marks_other_words(first_parts, first_text)
  require second.marks_other_words(second_parts, second_text)
  require places == places_in(second_parts) and places.size > 0 and shown <= first_text.size

  claim after <= before
}
