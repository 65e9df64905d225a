// The rules on where a word ends, and which word a quote belongs to. Each has one function:
//
//   Two words with a space between them      break_at_space
//   Two letters that touch                   break_between
//   A long dash                              break_after_dash
//   A quote after a long dash or an emoji    is_closing_quote
//   French marks that a space sets off       starts_with_french_closer, ends_with_french_opener
//   Curly quotes in Chinese and Japanese     CjkEnding.ends_word_before

import unicode
import ./char_classes {
  cannot_end_line, cannot_start_line, closes_in_cjk, is_any_space, is_dash_or_emoji, is_edge_mark,
  is_emoji, is_hyphen_or_slash, is_long_dash, is_no_break_space, is_quote, is_space, is_word_char,
  is_written_without_spaces, may_follow_opening_quote, opens_in_cjk,
}

// Whether a line may break just before a character. A last resort is inside a word, as after the
// hyphen of "well-known", and is only for a word that's wider than the box.
pub type Break = allowed | last_resort | avoided

// Finds a text's breaks, when it's given each character in turn. A letter is any character that
// isn't white space.
pub type BreakFinder {
  last_letter: (Char, Size)? = none,  // It's kept with the offset of its end.
  follows_space: Bool = false,
  cjk: CjkEnding = :not_cjk,
}

pub fn BreakFinder.new() -> BreakFinder { BreakFinder {} }

// Returns the break before the letter at this offset, whose first code point is given too.
pub fn BreakFinder.pass_letter(
  edit self,
  text: Str,
  offset: Size,
  letter: Str,
  first: Char,
) -> Break {
  found: Break = match @last_letter {
    none => :avoided
    some((_, end)) if @follows_space => break_at_space(text[..end], text[offset..])
    some((last, _)) => break_between(@cjk, last, first, text[offset..])
  }

  (@last_letter, @follows_space) = ((first, offset + letter.size), false)
  @cjk = @cjk.with_next(letter, first, found)
  found
}

// Passes a space, a line break or a page break.
pub fn BreakFinder.pass_white_space(edit self, is_a_space: Bool) {
  (@follows_space, @cjk) = (is_a_space, :not_cjk)
}

// A space parts two words, unless French has put it between a word and its punctuation.
fn break_at_space(text_before: Str, text_after: Str) -> Break {
  (before, _) = unicode.split_suffix_where(text_before, is_no_break_space)
  (_, after) = unicode.split_prefix_where(text_after, is_no_break_space)
  is_french = ends_with_french_opener(before) or starts_with_french_closer(after)
  if is_french { :last_resort } else { :allowed }
}

// The first rule that applies decides. Here and below, `rest` is the text from `after` on.
fn break_between(cjk: CjkEnding, before: Char, after: Char, rest: Str) -> Break {
  // A space that has a combining mark is drawn, but it still parts two words, whatever they are.
  if is_space(after) { return :allowed }
  if is_long_dash(before) { return break_after_dash(cjk, after, rest) }

  // Punctuation stays with its word, so this comes before every rule that would part them.
  if cannot_end_line(before) or cannot_start_line(after) { return :avoided }
  if cjk.ends_word_before(after) { return :allowed }
  if is_written_without_spaces(before) or is_written_without_spaces(after) {
    // Only look ahead after an emoji, or a long run of quotes would be searched from each of them.
    return if is_emoji(before) and is_closing_quote(after, rest) { :avoided } else { :allowed }
  }

  if is_hyphen_or_slash(before) { :last_resort } else { :avoided }
}

// A long dash ends a word, unless the marks that follow it belong to that word too.
fn break_after_dash(cjk: CjkEnding, after: Char, rest: Str) -> Break {
  // Marks that lead to a word open it, even those that otherwise can't start a line, as in so—’tis.
  if leads_to_spaced_word(rest) and not cjk.runs_on_to_quote(rest) { return :allowed }
  if cannot_start_line(after) { return :avoided }

  // The “ that closes in German opens in Chinese, so Chinese has to be asked first.
  if cjk.ends_word_before(after) { return :allowed }
  if is_closing_quote(after, rest) { :avoided } else { :allowed }
}

// A quote straight after a long dash or an emoji closes that word, unless another word touches it.
// Its shape doesn't tell, since German closes with the quotes that other languages open with.
fn is_closing_quote(after: Char, rest: Str) -> Bool {
  is_quote(after) and not leads_to_any_word(rest)
}

// French

// The run of spaces, plain or no-break, that a character is in.
pub type Gap = outside | ordinary | sets_off_mark

pub fn Gap.with_next(self, next: Char, rest: Str) -> Gap {
  if not is_any_space(next) { return :outside }

  // A run is only searched from its first space, or a long one would be slow.
  if self is not :outside { return self }
  (_, after_gap) = unicode.split_prefix_where(rest, is_any_space)
  if starts_with_french_closer(after_gap) { :sets_off_mark } else { :ordinary }
}

// These marks close the word before the space, unless they touch the next, as in the German »Ja«.
fn starts_with_french_closer(text: Str) -> Bool {
  ["!", "?", ":", ";", "»", "›"].any(mark => text.starts_with(mark))
    and not leads_to_spaced_word(text)
}

// These quotes open the word after the space, unless they close the last, as in »Ja« or wollte—«.
fn ends_with_french_opener(text: Str) -> Bool {
  if not ["«", "‹"].any(mark => text.ends_with(mark)) { return false }
  (before_quotes, _) = unicode.split_suffix_where(text, is_quote)
  if ends_in(before_quotes, is_dash_or_emoji) { return false }

  // A word that ends in an apostrophe, as in l'«, comes before the quotation.
  (before_marks, marks) = unicode.split_suffix_where(text, is_edge_mark)
  not ends_in(before_marks, is_word_char) or marks.starts_with("'") or marks.starts_with("’")
}

// Chinese and Japanese

// What the text so far ends with. Chinese and Japanese have no spaces to show which way a curly
// quote faces, so that's fixed after one of their characters.
type CjkEnding =
  | not_cjk
  | unclosed  // A Chinese or Japanese character, and any marks after it.
  | closed    // The same, and last a closing quote with any marks that stay with it.

fn CjkEnding.with_next(self, letter: Str, first: Char, break_before: Break) -> CjkEnding {
  is_wide = is_written_without_spaces(first)
  if self is :not_cjk and not is_wide { return :not_cjk }
  if not unicode.is_punctuation_or_symbol(first) {
    return if is_wide { :unclosed } else { :not_cjk }
  }

  if letter.chars.any(is_emoji) { return :not_cjk }
  stays_closed = self is :closed and break_before is not :allowed and not cannot_end_line(first)
  if stays_closed or closes_in_cjk(first) { :closed } else { :unclosed }
}

// A word ends after a closing quote and its marks, or before an opening quote.
fn CjkEnding.ends_word_before(self, next: Char) -> Bool {
  self is :closed or (self is :unclosed and opens_in_cjk(next))
}

// Whether the marks that come next are the rest of this word, since a curly quote is going to end
// it, as in 下——?”Tom. No word ends between two opening marks.
fn CjkEnding.runs_on_to_quote(self, rest: Str) -> Bool {
  if self is :not_cjk { return false }
  (marks, after_marks) = unicode.split_prefix_where(rest, char => {
    is_edge_mark(char) and not opens_in_cjk(char) and not closes_in_cjk(char)
  })

  (next, _) = after_marks.decode_char(0) else return false
  closes_in_cjk(next) or (opens_in_cjk(next) and not marks.chars.any(cannot_end_line))
}

// Looking past marks

// Whether a word comes next in a language that has spaces, perhaps after some marks, as in ¿Qué.
// Chinese, Japanese and emoji don't count, since they also come straight after a closing mark.
fn leads_to_spaced_word(text: Str) -> Bool {
  first_past(text, is_edge_mark) is some(char)
    and is_word_char(char)
    and not is_written_without_spaces(char)
}

// Whether a quote touches a word in any language, or an emoji.
fn leads_to_any_word(text: Str) -> Bool {
  first_past(text, may_follow_opening_quote) is some(char)
    and (is_word_char(char) or is_emoji(char))
}

fn first_past(text: Str, is_skipped: fn(Char) -> Bool) -> Char? {
  (_, rest) = unicode.split_prefix_where(text, is_skipped)
  (char, _) = try rest.decode_char(0)
  char
}

fn ends_in(text: Str, is_wanted: fn(Char) -> Bool) -> Bool {
  not unicode.split_suffix_where(text, is_wanted).1.is_empty()
}
