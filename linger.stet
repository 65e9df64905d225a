// Decides where typing lingers on punctuation.

import unicode
import ./char_classes { is_in, is_long_dash }
import ./measured { Measured }
import ./wrap { Slot }

pub type Linger = clause | sentence

// A sentence's end also ends a clause.
const sentence_ends: List<Int> =
  unicode.property_ranges("Sentence_Terminal") else panic("Unicode has that property")

const clause_ends: List<Int> =
  unicode.property_ranges("Terminal_Punctuation") else panic("Unicode has that property")

// Returns the linger that comes before each character. One comes where a word with punctuation
// ends, so "3.14" has none, and "Wait...!" has one, after any closing quote. A space that sets off
// a mark, as in "Quoi... ?", doesn't interrupt the punctuation.
//
// A linger needs a glyph on each side of it, on the same page. One after a page's last glyph would
// swallow a press, by "finishing" a page that already looked finished.
pub fn find(text: [Measured], slots: [Slot]) -> List<Linger?> {
  require slots.size == text.size

  var lingers = List<Linger?>.filled(text.size, none)
  var owed: Linger? = none, unconfirmed: (Size, Linger)? = none
  for at, each in text {
    character = each.character
    ends_word = not character.sets_off_mark
      and (character.kind is not :letter or character.break_before is :allowed)
    if ends_word and owed.take() is some(linger) { unconfirmed = (at, linger) }
    if slots[at].place is not none and unconfirmed.take() is some((before, linger)) {
      lingers[before] = linger
    }

    if slots[at].ends_page {
      (owed, unconfirmed) = (none, none)
    } else if slots[at].place is not none and not character.sets_off_mark {
      owed = owed_after(character.text, owed)
    }
  }

  lingers
}

fn owed_after(character: Str, owed: Linger?) -> Linger? {
  (first, _) = try character.decode_char(0)
  if not unicode.is_punctuation_or_symbol(first) { return none }
  if first == '…' or is_in(sentence_ends, first) { return :sentence }
  if is_long_dash(first) or is_in(clause_ends, first) { :clause } else { owed }
}
