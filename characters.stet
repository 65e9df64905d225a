// Splits text into the characters that a reader sees, and finds where a line may break.

import unicode

pub type Kind = letter | space | line_break | page_break

// Whether a line may break just before a character. A last resort is inside a word, as after the
// hyphen of "well-known", and is only for a word that's wider than the box.
pub type Break = allowed | last_resort | avoided

// A grapheme, such as a letter with its accents or a whole emoji. The offset is in bytes.
pub data Character { text: Text, offset: Size, kind: Kind, break_before: Break }

pub fn split(text: Str) -> List<Character> {
  claim result.flat_map(character => character.text.bytes) == text.bytes
  claim every character in result { character.offset < text.size }
  claim every i in 1..result.size { result[i - 1].offset < result[i].offset }
  claim every character in result {
    (character.kind is not :letter) == is_white_space(character.text)
  }

  var characters = List<Character>(), offset = 0, last_letter: Char? = none, follows_space = false
  for grapheme in unicode.graphemes(text) {
    invariant offset <= text.size and _rest.rest.bytes == text.bytes[offset..]
    invariant characters.flat_map(character => character.text.bytes) == text.bytes[..offset]

    (first, _) = grapheme.decode_char(0) else panic("a grapheme isn't empty")
    kind = kind_of(grapheme)
    break_before: Break = if kind is :letter and last_letter is some(last) {
      if follows_space { break_at_space(last, first) } else { break_between(last, first) }
    } else {
      :avoided
    }

    characters.push(Character { text: grapheme, offset, kind, break_before })
    offset += grapheme.size
    follows_space = kind is :space
    if kind is :letter { last_letter = first }
  }

  // A proof can't see this, since it depends on the iterator's private state.
  if offset != text.size { panic("the graphemes reach the end of the text") }
  characters
}

// French puts a space between a word and some of its punctuation.
fn break_at_space(before: Char, after: Char) -> Break {
  if before is '«' | '‹' or after is '!' | '?' | ':' | ';' | '»' | '›' {
    :last_resort
  } else {
    :allowed
  }
}

fn break_between(before: Char, after: Char) -> Break {
  if cannot_end_line(before) or cannot_start_line(after) { return :avoided }
  if before == '—' or is_written_without_spaces(before) or is_written_without_spaces(after) {
    return :allowed
  }

  if before is '-' | '\u{2010}' | '–' | '/' { :last_resort } else { :avoided }
}

// A straight quote may be opening or closing, so it stays with both of its neighbors.
fn cannot_end_line(char: Char) -> Bool {
  is_glue(char)
    or char is '"' | '\''
    or unicode.category(char) is :open_punctuation | :initial_punctuation
}

// Japanese doesn't start a line with a small kana, or with a mark that lengthens or repeats a
// sound.
fn cannot_start_line(char: Char) -> Bool {
  is_glue(char)
    or unicode.category(char) is :close_punctuation | :final_punctuation | :other_punctuation
      | :dash_punctuation
    or "ぁぃぅぇぉっゃゅょゎァィゥェォッャュョヮヵヶーゝゞヽヾ々～".chars.any(each => each == char)
}

// The no-break spaces and the word joiner.
fn is_glue(char: Char) -> Bool { char is '\u{a0}' | '\u{2007}' | '\u{202f}' | '\u{2060}' }

// Chinese, Japanese and emoji are wide. So is Korean, but that has spaces between its words.
fn is_written_without_spaces(char: Char) -> Bool {
  unicode.char_width(char) == 2 and unicode.script(char) is not :hangul
}

fn kind_of(grapheme: Str) -> Kind {
  claim (result is not :letter) == is_white_space(grapheme)

  if grapheme == "\r\n" { return :line_break }
  [only] = grapheme.char_list() else return :letter
  match only {
    '\u{c}' => :page_break
    '\n' | '\r' | '\u{b}' | '\u{85}' | '\u{2028}' | '\u{2029}' => :line_break
    // The no-break spaces aren't here, since they're part of a word.
    ' ' | '\t' | '\u{2000}'..='\u{2006}' | '\u{2008}'..='\u{200b}' | '\u{3000}' => :space
    else => :letter
  }
}

// The only characters that may go without a glyph. Claims call all the others letters.
pub spec fn is_white_space(character: Str) -> Bool {
  character is " " | "\t" | "\n" | "\r" | "\r\n" | "\u{b}" | "\u{c}" | "\u{85}" | "\u{2000}"
    | "\u{2001}" | "\u{2002}" | "\u{2003}" | "\u{2004}" | "\u{2005}" | "\u{2006}" | "\u{2008}"
    | "\u{2009}" | "\u{200a}" | "\u{200b}" | "\u{2028}" | "\u{2029}" | "\u{3000}"
}
