// Sorts single code points into the classes that the rules on words and lingering go by.

import unicode

const emoji: List<Int> =
  unicode.property_ranges("Emoji_Presentation") else panic("Unicode has that property")

// Punctuation that could be at either end of a word. A line may break at a dash, or at a Chinese or
// Japanese mark, so a search for a word stops there.
pub fn is_edge_mark(char: Char) -> Bool {
  unicode.is_punctuation_or_symbol(char)
    and unicode.category(char) is not :dash_punctuation
    and not is_written_without_spaces(char)
}

// What may come between a quote and the word that it opens, as in “-ing or “「雨. Unlike an edge
// mark, it may be a short dash, a full-width mark or a no-break space, but never an emoji.
pub fn may_follow_opening_quote(char: Char) -> Bool {
  is_glue(char) or (unicode.is_punctuation_or_symbol(char) and not is_dash_or_emoji(char))
}

// The low quotes, as in „Ja“, aren't here, since they only ever open.
pub fn is_quote(char: Char) -> Bool {
  char is '"' | '\'' or unicode.category(char) is :initial_punctuation | :final_punctuation
}

pub fn is_word_char(char: Char) -> Bool {
  unicode.is_letter(char)
    or unicode.is_digit(char)
    or unicode.category(char) is :nonspacing_mark | :spacing_mark
}

// In Chinese or Japanese, a straight quote may be opening or closing, so it stays with both of its
// neighbors.
pub fn cannot_end_line(char: Char) -> Bool {
  is_glue(char)
    or char is '"' | '\''
    or unicode.category(char) is :open_punctuation | :initial_punctuation
}

pub fn cannot_start_line(char: Char) -> Bool {
  is_glue(char)
    or unicode.category(char) is :close_punctuation | :final_punctuation | :other_punctuation
      | :dash_punctuation
    or continues_sound(char)
}

// Japanese doesn't start a line with a small kana, or with a mark that lengthens or repeats a
// sound.
fn continues_sound(char: Char) -> Bool {
  char is 'ぁ' | 'ぃ' | 'ぅ' | 'ぇ' | 'ぉ' | 'っ' | 'ゃ' | 'ゅ' | 'ょ' | 'ゎ' | 'ァ' | 'ィ' | 'ゥ'
    | 'ェ' | 'ォ' | 'ッ' | 'ャ' | 'ュ' | 'ョ' | 'ヮ' | 'ヵ' | 'ヶ' | 'ー' | 'ゝ' | 'ゞ' | 'ヽ'
    | 'ヾ' | '々' | '～' | 'ｧ'..='ｰ'
}

// The no-break spaces and the word joiner.
fn is_glue(char: Char) -> Bool { is_no_break_space(char) or char == '\u{2060}' }

pub fn is_no_break_space(char: Char) -> Bool { char is '\u{a0}' | '\u{2007}' | '\u{202f}' }

pub fn is_any_space(char: Char) -> Bool { is_space(char) or is_no_break_space(char) }

// The no-break spaces aren't here, since they're part of a word.
pub fn is_space(char: Char) -> Bool {
  char is ' ' | '\t' | '\u{1680}' | '\u{2000}'..='\u{2006}' | '\u{2008}'..='\u{200b}' | '\u{205f}'
    | '\u{3000}'
}

pub fn is_hyphen_or_slash(char: Char) -> Bool { char is '-' | '\u{2010}' | '–' | '/' }

pub fn is_long_dash(char: Char) -> Bool { char is '—' | '―' | '⸺' | '⸻' }

pub fn is_dash_or_emoji(char: Char) -> Bool { is_long_dash(char) or is_emoji(char) }

// The three that are named end an emoji that has several code points, as in ❤️ and 1️⃣.
pub fn is_emoji(char: Char) -> Bool {
  is_in(emoji, char) or char is '\u{fe0f}' | '\u{20e3}' | '\u{e007f}'
}

// The ranges are in order, and each is listed by its first and last code point.
pub fn is_in(ranges: [Int], char: Char) -> Bool {
  at = ranges.partition_point(bound => bound < Int(char))
  at % 2 == 1 or ranges.get(at) == Int(char)
}

// Chinese, Japanese and emoji are wide, apart from half-width Japanese. So is Korean, but that has
// spaces between its words.
pub fn is_written_without_spaces(char: Char) -> Bool {
  (unicode.char_width(char) == 2 and unicode.script(char) is not :hangul) or char is '｡'..='ﾟ'
}

pub fn opens_in_cjk(char: Char) -> Bool { char is '“' | '‘' }
pub fn closes_in_cjk(char: Char) -> Bool { char is '”' | '’' }
