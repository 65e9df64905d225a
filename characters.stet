// Splits text into the characters that a reader sees. word_rules.stet says where a line may
// break among them.

import unicode
import ./char_classes { is_space }
import ./word_rules { Break, BreakFinder, Gap }

pub type Kind = letter | space | line_break | page_break

// A grapheme, such as a letter with its accents or a whole emoji. The offset is in bytes.
pub data Character {
  text: Text,
  offset: Size,
  kind: Kind,
  break_before: Break,
  // Whether it's a space, plain or no-break, that French puts before a closing mark.
  sets_off_mark: Bool,
}

pub fn split(text: Str) -> List<Character> {
  claim result.flat_map(character => character.text.bytes) == text.bytes
  claim every character in result { character.offset < text.size }
  claim every i in 1..result.size { result[i - 1].offset < result[i].offset }
  claim every character in result {
    (character.kind is not :letter) == is_white_space(character.text)
  }

  var characters = List<Character>(), offset = 0
  var breaks = BreakFinder.new(), gap: Gap = :outside
  for grapheme in unicode.graphemes(text) {
    invariant offset <= text.size and _rest.rest.bytes == text.bytes[offset..]
    invariant characters.flat_map(character => character.text.bytes) == text.bytes[..offset]

    (first, _) = grapheme.decode_char(0) else panic("a grapheme isn't empty")
    kind = kind_of(grapheme)
    break_before: Break = if kind is :letter {
      breaks.pass_letter(text, offset, grapheme, first)
    } else {
      breaks.pass_white_space(is_a_space: kind is :space)
      :avoided
    }

    gap = gap.with_next(first, text[offset..])
    sets_off_mark = gap is :sets_off_mark
    characters.push(Character { text: grapheme, offset, kind, break_before, sets_off_mark })
    offset += grapheme.size
  }

  // A proof can't see this, since it depends on the iterator's private state.
  if offset != text.size { panic("the graphemes reach the end of the text") }
  characters
}

fn kind_of(grapheme: Str) -> Kind {
  claim (result is not :letter) == is_white_space(grapheme)

  if grapheme == "\r\n" { return :line_break }
  [only] = grapheme.char_list() else return :letter
  match only {
    '\u{c}' => :page_break
    '\n' | '\r' | '\u{b}' | '\u{85}' | '\u{2028}' | '\u{2029}' => :line_break
    else => if is_space(only) { :space } else { :letter }
  }
}

// The only characters that may go without a glyph. Claims call all the others letters.
pub spec fn is_white_space(character: Str) -> Bool {
  character is " " | "\t" | "\n" | "\r" | "\r\n" | "\u{b}" | "\u{c}" | "\u{85}" | "\u{1680}"
    | "\u{2000}" | "\u{2001}" | "\u{2002}" | "\u{2003}" | "\u{2004}" | "\u{2005}" | "\u{2006}"
    | "\u{2008}" | "\u{2009}" | "\u{200a}" | "\u{200b}" | "\u{2028}" | "\u{2029}" | "\u{205f}"
    | "\u{3000}"
}
