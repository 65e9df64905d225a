// Splits text into the characters that a reader sees, and finds where a line may break.

import unicode
import ./char_classes {
  cannot_end_line, cannot_start_line, closes_in_cjk, is_any_space, is_dash_or_emoji, is_emoji,
  is_glue, is_long_dash, is_mark, is_no_break_space, is_quote, is_space, is_word_char,
  is_written_without_spaces, opens_in_cjk,
}

pub type Kind = letter | space | line_break | page_break

// Whether a line may break just before a character. A last resort is inside a word, as after the
// hyphen of "well-known", and is only for a word that's wider than the box.
pub type Break = allowed | last_resort | avoided

// A grapheme, such as a letter with its accents or a whole emoji. The offset is in bytes.
pub data Character {
  text: Text,
  offset: Size,
  kind: Kind,
  break_before: Break,
  // Whether it's a space, plain or no-break, that French puts before a closing mark.
  sets_off_mark: Bool,
}

// What the text so far ends with. Chinese and Japanese have no spaces to show which way a curly
// quote faces, so that's fixed after one of their characters.
type Ending =
  | cjk         // A Chinese or Japanese character, and any marks after it.
  | cjk_closed  // The same, and last a closing quote with any marks that stay with it.
  | other

pub fn split(text: Str) -> List<Character> {
  claim result.flat_map(character => character.text.bytes) == text.bytes
  claim every character in result { character.offset < text.size }
  claim every i in 1..result.size { result[i - 1].offset < result[i].offset }
  claim every character in result {
    (character.kind is not :letter) == is_white_space(character.text)
  }

  var characters = List<Character>(), offset = 0, follows_space = false
  var last_letter: (Char, Size)? = none  // It's kept with the offset of its end.
  var ending: Ending = :other, is_in_gap = false, sets_off_mark = false
  for grapheme in unicode.graphemes(text) {
    invariant offset <= text.size and _rest.rest.bytes == text.bytes[offset..]
    invariant characters.flat_map(character => character.text.bytes) == text.bytes[..offset]

    (first, _) = grapheme.decode_char(0) else panic("a grapheme isn't empty")
    kind = kind_of(grapheme)
    break_before: Break = if kind is :letter and last_letter is some((last, end)) {
      if follows_space {
        break_at_space(text[..end], text[offset..])
      } else {
        break_between(ending, last, first, text[offset..])
      }
    } else {
      :avoided
    }

    // A run of spaces is only searched from its first, or a long one would be slow.
    was_in_gap = replace(edit is_in_gap, is_any_space(first))
    if not is_in_gap {
      sets_off_mark = false
    } else if not was_in_gap {
      (_, after_gap) = unicode.split_prefix_where(text[offset..], is_any_space)
      sets_off_mark = starts_with_closing_mark(after_gap)
    }

    characters.push(Character { text: grapheme, offset, kind, break_before, sets_off_mark })
    offset += grapheme.size
    follows_space = kind is :space
    if kind is :letter { last_letter = (first, offset) }
    ending = if kind is :letter { ending.with_next(grapheme, first, break_before) } else { :other }
  }

  // A proof can't see this, since it depends on the iterator's private state.
  if offset != text.size { panic("the graphemes reach the end of the text") }
  characters
}

fn Ending.with_next(self, letter: Str, first: Char, break_before: Break) -> Ending {
  is_wide = is_written_without_spaces(first)
  if self is :other and not is_wide { return :other }
  if not unicode.is_punctuation_or_symbol(first) {
    return if is_wide { :cjk } else { :other }
  }

  if letter.chars.any(is_emoji) { return :other }
  stays_closed = self is :cjk_closed and break_before is not :allowed and not cannot_end_line(first)
  if stays_closed or closes_in_cjk(first) { :cjk_closed } else { :cjk }
}

// French puts a space between a word and some of its punctuation. The same marks may touch a word
// on their other side, as in the German »Ja«, and then they belong to that one.
fn break_at_space(text_before: Str, text_after: Str) -> Break {
  (before, _) = unicode.split_suffix_where(text_before, is_no_break_space)
  (_, after) = unicode.split_prefix_where(text_after, is_no_break_space)
  opens = ["«", "‹"].any(mark => before.ends_with(mark)) and not ends_with_word(before)
  if opens or starts_with_closing_mark(after) { :last_resort } else { :allowed }
}

fn starts_with_closing_mark(text: Str) -> Bool {
  ["!", "?", ":", ";", "»", "›"].any(mark => text.starts_with(mark)) and not starts_with_word(text)
}

fn break_between(ending: Ending, before: Char, after: Char, text_after: Str) -> Break {
  // A space that has a combining mark is drawn, but it still parts two words.
  if is_space(after) { return :allowed }
  if is_long_dash(before) and starts_with_word(text_after) {
    if ending is :other or not ends_at_curly_quote(text_after) { return :allowed }
  }

  if cannot_end_line(before) or cannot_start_line(after) { return :avoided }
  if ending is :cjk_closed or (ending is :cjk and opens_in_cjk(after)) { return :allowed }
  if is_long_dash(before) or is_written_without_spaces(before) or is_written_without_spaces(after) {
    // German closes with the quotes that other languages open with.
    closes = is_quote(after) and is_dash_or_emoji(before) and not touches_word(text_after)
    return if closes { :avoided } else { :allowed }
  }

  if before is '-' | '\u{2010}' | '–' | '/' { :last_resort } else { :avoided }
}

// Whether a word comes next, perhaps after some marks, as in ¿Qué. Chinese and Japanese don't
// count, since they also come straight after a closing mark.
fn starts_with_word(text: Str) -> Bool {
  (_, rest) = unicode.split_prefix_where(text, is_mark)
  rest.decode_char(0) is some((char, _))
    and is_word_char(char)
    and not is_written_without_spaces(char)
}

// Whether the marks that come next are the rest of a Chinese or Japanese word, as in 下——?”Tom.
fn ends_at_curly_quote(text: Str) -> Bool {
  (marks, rest) = unicode.split_prefix_where(text, char => {
    is_mark(char) and not opens_in_cjk(char) and not closes_in_cjk(char)
  })

  (next, _) = rest.decode_char(0) else return false
  closes_in_cjk(next) or (opens_in_cjk(next) and not marks.chars.any(cannot_end_line))
}

// Whether a word of any kind, even an emoji, comes after just marks and no-break spaces.
fn touches_word(text: Str) -> Bool {
  (_, rest) = unicode.split_prefix_where(text, char => {
    is_glue(char) or (unicode.is_punctuation_or_symbol(char) and not is_dash_or_emoji(char))
  })

  rest.decode_char(0) is some((char, _)) and (is_word_char(char) or is_emoji(char))
}

// Whether the marks at the end of the text close a word. Those in the French l'« open the next.
fn ends_with_word(text: Str) -> Bool {
  (quoted, _) = unicode.split_suffix_where(text, is_quote)
  (_, ending) = unicode.split_suffix_where(quoted, is_dash_or_emoji)
  if not ending.is_empty() { return true }
  (front, marks) = unicode.split_suffix_where(text, is_mark)
  (_, word) = unicode.split_suffix_where(front, is_word_char)
  not word.is_empty() and not marks.starts_with("'") and not marks.starts_with("’")
}

fn kind_of(grapheme: Str) -> Kind {
  claim (result is not :letter) == is_white_space(grapheme)

  if grapheme == "\r\n" { return :line_break }
  [only] = grapheme.char_list() else return :letter
  match only {
    '\u{c}' => :page_break
    '\n' | '\r' | '\u{b}' | '\u{85}' | '\u{2028}' | '\u{2029}' => :line_break
    else => if is_space(only) { :space } else { :letter }
  }
}

// The only characters that may go without a glyph. Claims call all the others letters.
pub spec fn is_white_space(character: Str) -> Bool {
  character is " " | "\t" | "\n" | "\r" | "\r\n" | "\u{b}" | "\u{c}" | "\u{85}" | "\u{1680}"
    | "\u{2000}" | "\u{2001}" | "\u{2002}" | "\u{2003}" | "\u{2004}" | "\u{2005}" | "\u{2006}"
    | "\u{2008}" | "\u{2009}" | "\u{200a}" | "\u{200b}" | "\u{2028}" | "\u{2029}" | "\u{205f}"
    | "\u{3000}"
}
