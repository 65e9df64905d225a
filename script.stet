// Lays a passage out in advance, as a list of steps that only have to be played in order.

import ./characters { Character, is_white_space }
import ./keys
import ./linger { Linger }
import ./measured { BadWidth, Measured, follows_parts, measure, width_in }
import ./passage { Part, Passage, Percent, Wait, cues_from, cues_of }
import ./ruler { Ruler }
import ./wrap { Slot, TextBox }

// A character to draw. Its left edge is at x, and the page's first line is 0.
pub data Glyph<Style: Owned + Copy> { text: Text, style: Style?, x: Size, line: Size, width: Size }

// Breaks, and the spaces at a line's end, have no glyph. The linger comes before the character.
pub data Typed<Style: Owned + Copy> { glyph: Glyph<Style>?, speed: Percent, linger: Linger? }

// There's a page_end between each two pages, and none after the last.
pub type Step<Style: Owned + Copy, Cue: Owned + Copy> =
  | character(Typed<Style>)
  | pause(Wait)
  | cue(Cue)
  | page_end

// A passage that has been wrapped into pages for one box.
pub type Script<Style: Owned + Copy, Cue: Owned + Copy> {
  pub readonly id: Text,
  pub readonly speaker: Text,
  pub readonly choices: List<Text>,
  // With the three above, these make up its passage, so that it can be wrapped for another box.
  internal readonly parts: List<Part<Style, Cue>>,
  // The box that it was wrapped for, and all of the passage's characters with their widths there.
  box: TextBox,
  internal readonly text: List<Measured>,
  // Where the first page begins. The characters before it have steps, but no glyphs.
  internal readonly first_character: Size,
  // A bookmark's place holds for as long as this stays the same.
  internal readonly words_key: Text,
  // Its entry in the record of what's seen, and how that counts its characters.
  internal readonly seen_key: Text,
  internal readonly ruler: Ruler,
  internal readonly steps: List<Step<Style, Cue>>,
}

// Wraps a passage into pages. width_of is given each character, and its style if it has one.
pub fn Script.new(
  passage: Passage<Style, Cue>,
  box: TextBox,
  width_of: fn(Str, Style?) -> Int,
) -> Script<Style, Cue> fails BadWidth {
  spec text = characters.split(passage.words())

  claim if succeeds {
    result.is_layout_of(passage, text) and result.first_character == 0
  }

  claim if succeeds { result.has_keys_of(passage) }
  claim if succeeds {
    result.is_wrapped_for(box, width_of) and has_tidy_pages(result.steps, box)
  }

  claim if succeeds { identical(cues_in(result.steps), cues_of(passage.parts)) }

  // Each letter of the passage gets a glyph, once and in order.
  claim if succeeds { letters_drawn(glyphs_in(result.steps)) == letters_in(text) }

  script = Script.rest_of(passage, 0, 0, box, width_of)
  proof draws_the_rest(script.steps, text, 0, 0)
  script
}

// Wraps a passage from one of its characters on, and leaves out the cues before first_cue.
internal fn Script.rest_of(
  passage: Passage<Style, Cue>,
  first_character: Size,
  first_cue: Size,
  box: TextBox,
  width_of: fn(Str, Style?) -> Int,
) -> Script<Style, Cue> fails BadWidth {
  claim if succeeds {
    result.is_layout_of(passage, characters.split(passage.words()))
      and result.first_character == first_character
  }

  claim if succeeds { result.has_keys_of(passage) }
  claim if succeeds {
    result.is_wrapped_for(box, width_of) and has_tidy_pages(result.steps, box)
  }

  claim if succeeds {
    identical(cues_in(result.steps), cues_from(passage.parts, first_cue))
  }

  split = characters.split(passage.words())
  (words_key, seen_key) = keys.of(passage)
  seen_ruler = ruler.of(passage.parts, split)
  text = measure(passage.parts, split, box.width, width_of)
  steps = to_steps(passage.parts, text, box, first_character, first_cue)
  Script {
    id: passage.id,
    speaker: passage.speaker,
    choices: passage.choices,
    parts: passage.parts,
    box,
    text,
    first_character,
    words_key,
    seen_key,
    ruler: seen_ruler,
    steps,
  }
}

internal fn Script.empty() -> Script<Style, Cue> {
  Script {
    id: "",
    speaker: "",
    choices: [],
    parts: [],
    box: TextBox { width: 0, lines: 1 },
    text: [],
    first_character: 0,
    words_key: "",
    seen_key: "",
    ruler: Ruler.plain(),
    steps: [],
  }
}

// Returns a copy of the passage that it was made from.
internal fn Script.passage(self) -> Passage<Style, Cue> {
  Passage { id: @id, speaker: @speaker, parts: @parts, choices: @choices }
}

// Whether it already has this box, and this width for each of its characters.
internal fn Script.is_wrapped_for(self, box: TextBox, width_of: fn(Str, Style?) -> Int) -> Bool {
  box == @box and every at in 0..@text.size {
    @text[at].width == width_in(@parts[@text[at].part], @text[at].character, width_of)
  }
}

// Returns each page as it looks when it's finished. There's always at least one.
pub fn Script.pages(self) -> List<List<Glyph<Style>>> {
  claim identical(result.flat_map(page => page), glyphs_in(@steps))
  claim result.size == turns_in(@steps) + 1
  claim every end in 0..=@steps.size {
    if end == @steps.size or @steps[end] is :page_end {
      identical(result[turns_in(@steps[..end])], last_page_in(@steps[..end]))
    }
  }

  var pages = List<List<Glyph<Style>>>(), page = List<Glyph<Style>>()
  for at, step in @steps {
    invariant identical(pages.flat_map(each => each) + page, glyphs_in(@steps[..at]))
    invariant pages.size == turns_in(@steps[..at]) and identical(page, last_page_in(@steps[..at]))
    invariant every end in 0..at {
      if @steps[end] is :page_end {
        turns_in(@steps[..end]) < pages.size
          and identical(pages[turns_in(@steps[..end])], last_page_in(@steps[..end]))
      }
    }

    if step is :character(typed) and typed.glyph is some(glyph) { page.push(glyph) }
    if step is :page_end { pages.push(replace(edit page, [])) }
  }

  pages + [page]
}

// Returns how many steps have been seen, if that many characters have. A pause or a cue just before
// the first new character belongs to the new text.
internal fn Script.seen_steps(self, seen_characters: Size) -> Size {
  claim @is_seen_up_to(result, seen_characters)

  var count = 0, end = 0
  for at, step in @steps {
    // The steps from end to here are pauses, cues and page ends.
    invariant count == characters_in(@steps[..at]) and count == characters_in(@steps[..end])
    invariant end == 0 or @steps[end - 1] is :character(_)

    if step is not :character(_) { continue }
    if count == seen_characters { return end }
    count += 1
    end = at + 1
  }

  @steps.size
}

// Returns the steps from this one to the end of its page.
pub fn rest_of_page<Style: Owned + Copy, Cue: Owned + Copy>(
  steps: [Step<Style, Cue>],
  first: Size,
) -> [Step<Style, Cue>] {
  rest = steps[first..]
  rest[..rest.find_where(step => step is :page_end) else rest.size]
}

// Returns the glyphs of one page as plain text, with a line break between their lines.
pub fn plain_text<Style: Owned + Copy>(glyphs: [Glyph<Style>]) -> Text {
  var text = "", line = 0
  for glyph in glyphs {
    for _ in line..glyph.line { text.add("\n") }
    text.add(glyph.text)
    line = glyph.line
  }

  text
}

fn to_steps<Style: Owned + Copy, Cue: Owned + Copy>(
  parts: [Part<Style, Cue>],
  text: [Measured],
  box: TextBox,
  first_character: Size,
  first_cue: Size,
) -> List<Step<Style, Cue>> {
  spec is_measured = follows_parts(text, parts) and every each in text {
    (each.character.kind is not :letter) == is_white_space(each.character.text)
  }

  claim first_character <= text.size
  claim identical(cues_in(result), cues_from(parts, first_cue))
  claim if is_measured {
    types_out(result, text.map(each => each.character), first_character)
  }

  claim pages_end_beyond(result, first_character)
  claim has_tidy_pages(result, box)

  slots = wrap.wrap(text, box, first_character)
  lingers = linger.find(text, slots)
  var steps = List<Step<Style, Cue>>(), speed: Percent = 100, next = 0, next_cue = 0
  for index, part in parts {
    invariant 0 <= next <= text.size
    invariant next_cue == cues_of(parts[..index]).size
    invariant identical(cues_in(steps), cues_from(parts[..index], first_cue))
    invariant characters_in(steps) == next and pages_end_beyond(steps, first_character)
    invariant has_no_overlap(steps) and leaves_room(steps, slots, next)
    invariant if is_measured {
      (next == text.size or text[next].part >= index)
        and types_out(steps, text[..next].map(each => each.character), first_character)
    }

    match part {
      :speed(percent) => speed = percent
      :pause(wait) => steps.push(:pause(wait))
      :cue(cue) => {
        if next_cue >= first_cue { steps.push(:cue(cue)) }
        next_cue += 1
      }
      else => while next < text.size and text[next].part == index {
        invariant 0 <= next <= text.size
        invariant identical(cues_in(steps), cues_from(parts[..index], first_cue))
        invariant characters_in(steps) == next and pages_end_beyond(steps, first_character)
        invariant has_no_overlap(steps) and leaves_room(steps, slots, next)
        invariant if is_measured { next == text.size or text[next].part >= index }
        invariant if is_measured {
          types_out(steps, text[..next].map(each => each.character), first_character)
        }

        glyph = slots[next].place.map(place => Glyph {
          text: text[next].character.text,
          style: part.style(),
          x: place.x,
          line: place.line,
          width: text[next].width,
        })

        steps.push(:character(Typed { glyph, speed, linger: lingers[next] }))
        if slots[next].ends_page { steps.push(:page_end) }
        next += 1
      }
    }
  }

  steps
}

pub spec fn cues_in<Style: Owned + Copy, Cue: Owned + Copy>(steps: [Step<Style, Cue>]) -> [Cue] {
  steps.filter_map(step => if step is :cue(cue) { some(cue) } else { none })
}

pub spec fn glyphs_in<Style: Owned + Copy, Cue: Owned + Copy>(
  steps: [Step<Style, Cue>],
) -> [Glyph<Style>] {
  steps.filter_map(step => if step is :character(typed) { typed.glyph } else { none })
}

pub spec fn characters_in<Style: Owned + Copy, Cue: Owned + Copy>(
  steps: [Step<Style, Cue>],
) -> Int {
  steps.count(step => step is :character(_))
}

spec fn typed_in<Style: Owned + Copy, Cue: Owned + Copy>(
  steps: [Step<Style, Cue>],
) -> [Typed<Style>] {
  steps.filter_map(step => if step is :character(typed) { some(typed) } else { none })
}

// Whether the steps type just these characters. They draw none before the first, and from there on
// leave none but white space undrawn. Each has one step, even if it isn't drawn, so a count of
// those that have been seen means the same text in any box.
spec fn types_out<Style: Owned + Copy, Cue: Owned + Copy>(
  steps: [Step<Style, Cue>],
  text: [Character],
  first: Int,
) -> Bool {
  typed = typed_in(steps)
  characters_in(steps) == text.size and typed.size == text.size and every i in 0..text.size {
    if typed[i].glyph is some(glyph) {
      i >= first and glyph.text == text[i].text
    } else {
      i < first or is_white_space(text[i].text)
    }
  }
}

// Whether the steps are the rest of the script's own passage, which has these characters.
internal spec fn Script.is_laid_out(self, text: [Character]) -> Bool {
  identical(cues_in(@steps), cues_of(@parts).last_items(cues_in(@steps).size))
    and @first_character <= text.size
    and types_out(@steps, text, @first_character)
    and pages_end_beyond(@steps, @first_character)
}

internal spec fn Script.is_layout_of(
  self,
  passage: Passage<Style, Cue>,
  text: [Character],
) -> Bool {
  identical(@passage(), passage) and @is_laid_out(text)
}

// Whether its keys and its ruler are this passage's. Nothing else is in the keys, so new styles,
// cues or choices leave a passage seen, and so do new values.
internal spec fn Script.has_keys_of(self, passage: Passage<Style, Cue>) -> Bool {
  @words_key == keys.words_key(passage.id, passage.speaker, passage.words())
    and @seen_key == keys.seen_key(passage.id, passage.speaker, passage.wording())
    and identical(@ruler, ruler.of(passage.parts, characters.split(passage.words())))
}

// Whether every glyph is inside the box and clear of the others, and pages end after characters.
spec fn has_tidy_pages<Style: Owned + Copy, Cue: Owned + Copy>(
  steps: [Step<Style, Cue>],
  box: TextBox,
) -> Bool {
  (every step in steps { stays_inside(step, box) })
    and has_no_overlap(steps)
    and pages_end_after_characters(steps)
}

spec fn pages_end_beyond<Style: Owned + Copy, Cue: Owned + Copy>(
  steps: [Step<Style, Cue>],
  first: Int,
) -> Bool {
  every at in 0..steps.size {
    if steps[at] is :page_end { characters_in(steps[..at]) > first }
  }
}

pub proof fn counts_agree<Style: Owned + Copy, Cue: Owned + Copy>(steps: [Step<Style, Cue>]) {
  claim typed_in(steps).size == characters_in(steps)
  claim cues_in(steps).size == steps.count(step => step is :cue(_))
}

// From any step on, the letters that are drawn are those of the characters that are left.
pub proof fn draws_the_rest<Style: Owned + Copy, Cue: Owned + Copy>(
  steps: [Step<Style, Cue>],
  text: [Character],
  first: Int,
  at: Int,
) {
  require types_out(steps, text, first) and 0 <= first <= text.size and 0 <= at <= steps.size

  decreases steps.size - at
  claim characters_in(steps[..at]) <= text.size
  claim letters_drawn(glyphs_in(steps[at..]))
    == letters_in(text[max(first, characters_in(steps[..at]))..])

  if at == steps.size { return }
  draws_the_rest(steps, text, first, at + 1)
  count = characters_in(steps[..at])
  prove identical(steps[at..], [steps[at]] + steps[at + 1..])
  if steps[at] is :character(typed) {
    prove identical(steps, steps[..at] + [steps[at]] + steps[at + 1..])
    counts_agree(steps[..at])
    prove identical(typed_in(steps), typed_in(steps[..at]) + [typed] + typed_in(steps[at + 1..]))
    prove text[count..] == [text[count]] + text[count + 1..]
  }
}

pub spec fn turns_in<Style: Owned + Copy, Cue: Owned + Copy>(steps: [Step<Style, Cue>]) -> Int {
  steps.count(step => step is :page_end)
}

// The glyphs that come after the last page end.
pub spec fn last_page_in<Style: Owned + Copy, Cue: Owned + Copy>(
  steps: [Step<Style, Cue>],
) -> [Glyph<Style>] {
  last = steps.last() else return []
  if last is :page_end { [] } else { last_page_in(steps[..steps.size - 1]) + glyphs_in([last]) }
}

// The page in the box begins after the last page end.
pub proof fn last_page_begins<Style: Owned + Copy, Cue: Owned + Copy>(
  steps: [Step<Style, Cue>],
  start: Int,
) {
  require 0 <= start <= steps.size and (start == 0 or steps[start - 1] is :page_end)
  require every at in start..steps.size { steps[at] is not :page_end }

  decreases steps.size
  claim identical(last_page_in(steps), glyphs_in(steps[start..]))

  if start < steps.size { last_page_begins(steps[..steps.size - 1], start) }
}

pub spec fn stays_inside<Style: Owned + Copy, Cue: Owned + Copy>(
  step: Step<Style, Cue>,
  box: TextBox,
) -> Bool {
  if step is :character(typed) and typed.glyph is some(glyph) {
    glyph.x + glyph.width <= box.width and glyph.line < box.lines
  }
}

// Whether each glyph is to the right of those before it on its page, or on a later line.
spec fn has_no_overlap<Style: Owned + Copy, Cue: Owned + Copy>(steps: [Step<Style, Cue>]) -> Bool {
  every later in 0..steps.size {
    if steps[later] is :character(typed) and typed.glyph is some(glyph) {
      is_free(steps, later, glyph.x, glyph.line)
    }
  }
}

// Whether the places that are still to be filled on the last page come after all of its glyphs.
spec fn leaves_room<Style: Owned + Copy, Cue: Owned + Copy>(
  steps: [Step<Style, Cue>],
  slots: [Slot],
  next: Size,
) -> Bool {
  every later in next..slots.size {
    if slots[later].place is some(place) {
      is_free(steps, steps.size, place.x, place.line)
        or any between in next..later { slots[between].ends_page }
    }
  }
}

// Whether a place comes after each glyph that's on the page once that many steps have been taken.
spec fn is_free<Style: Owned + Copy, Cue: Owned + Copy>(
  steps: [Step<Style, Cue>],
  taken: Int,
  x: Int,
  line: Int,
) -> Bool {
  taken <= steps.size and every earlier in 0..taken {
    if steps[earlier] is :character(typed) and typed.glyph is some(glyph) {
      glyph.line < line
        or (glyph.line == line and glyph.x + glyph.width <= x)
        or any between in earlier..taken { steps[between] is :page_end }
    }
  }
}

// So a page that has been seen has no cue or pause left over that would count as unseen.
pub spec fn pages_end_after_characters<Style: Owned + Copy, Cue: Owned + Copy>(
  steps: [Step<Style, Cue>],
) -> Bool {
  every at in 0..steps.size {
    if steps[at] is :page_end { at > 0 and steps[at - 1] is :character(_) }
  }
}

// Whether the steps up to end are just those that lead to the last of that many characters, or all
// of the steps if there are no more characters.
internal spec fn Script.is_seen_up_to(self, end: Size, seen_characters: Size) -> Bool {
  if seen_characters >= characters_in(@steps) { return end == @steps.size }
  end < @steps.size
    and characters_in(@steps[..end]) == seen_characters
    and (end == 0 or @steps[end - 1] is :character(_))
}

pub spec fn letters_in(text: [Character]) -> [Text] {
  text.filter_map(each => if is_white_space(each.text) { none } else { some(each.text) })
}

pub spec fn letters_drawn<Style: Owned + Copy>(glyphs: [Glyph<Style>]) -> [Text] {
  glyphs.filter_map(glyph => if is_white_space(glyph.text) { none } else { some(glyph.text) })
}
