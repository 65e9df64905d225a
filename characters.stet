// Splits text into the characters that a reader sees, and finds where a line may break.

import unicode
import extra/ucd/breaks

pub type Kind = letter | space | line_break | page_break

// Whether a line may break just before a character. A last resort is inside a word, as after the
// hyphen of "well-known", and is only for a word that's wider than the box.
pub type Break = allowed | last_resort | avoided

// A grapheme, such as a letter with its accents or a whole emoji. The offset is in bytes.
pub data Character { text: Text, offset: Size, kind: Kind, break_before: Break }

pub fn split(text: Str) -> List<Character> {
  opportunities = break_opportunities(text)
  var characters = List<Character>(), offset = 0, follows_space = false
  for grapheme in unicode.graphemes(text) {
    kind = kind_of(grapheme)
    otherwise: Break = if follows_space { :last_resort } else { :avoided }
    break_before = opportunities.get(offset) else otherwise
    characters.push(Character { text: grapheme, offset, kind, break_before })
    offset += grapheme.size
    follows_space = kind is :space
  }

  characters
}

fn break_opportunities(text: Str) -> Map<Int, Break> {
  var opportunities = Map<Int, Break>()
  for segment in breaks.wrap_segments(text) {
    end = segment.offset + segment.text.size + segment.trailing_space.size
    is_inside_word = segment.trailing_space.is_empty()
      and ["-", "\u{2010}", "\u{ad}"].any(hyphen => segment.text.ends_with(hyphen))
    opportunities[end] = if is_inside_word { :last_resort } else { :allowed }
  }

  opportunities
}

fn kind_of(grapheme: Str) -> Kind {
  if grapheme == "\r\n" { return :line_break }
  [only] = grapheme.char_list() else return :letter
  match only {
    '\u{c}' => :page_break
    '\n' | '\r' | '\u{b}' | '\u{85}' | '\u{2028}' | '\u{2029}' => :line_break
    // The no-break spaces aren't here, since they're part of a word.
    ' ' | '\t' | '\u{2000}'..='\u{2006}' | '\u{2008}'..='\u{200b}' | '\u{3000}' => :space
    else => :letter
  }
}
