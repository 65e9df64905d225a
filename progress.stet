// Carries the player's place in a passage from one layout of it to another.

import ./characters { Character }
import ./measured { Measured }
import ./passage { count_cues, cues_from }
import ./script {
  Script, Step, Typed, characters_in, counts_agree, cues_in, draws_the_rest, glyphs_in,
  last_page_begins, last_page_in, letters_drawn, letters_in,
}

// How far a passage has been read. It counts from the passage's start, and holds for any box.
// Bookmarks hold one, so players' saves depend on these fields.
pub data Progress {
  // The cues that have fallen due.
  cues: Size,
  // The characters before the page that's in the box.
  page_start: Size,
  // If that page is finished, the characters up to its end.
  finished_at: Size?,
  // The characters that have appeared. After a change of box, they may run on past the page.
  characters: Size,
  // The pauses that have run out since the last of them.
  pauses: Size,
}

pub fn at_top(cues: Size) -> Progress {
  Progress { cues, page_start: 0, finished_at: none, characters: 0, pauses: 0 }
}

// Returns the progress once next_step steps have been taken, if the first restored_steps had
// appeared in an earlier box.
pub fn of<Style: Owned + Copy, Cue: Owned + Copy>(
  script: Script<Style, Cue>,
  next_step: Size,
  restored_steps: Size,
  is_finished: Bool,
) -> Progress {
  spec text = characters.split(script.passage().words())

  // The passage's cues and letters from there on are just those that haven't been passed.
  claim if script.is_laid_out(text) {
    identical(cues_from(script.parts, result.cues), cues_in(script.steps[next_step..]))
  }

  claim if script.is_laid_out(text) {
    result.page_start <= text.size
      and letters_in(text[result.page_start..]) == letters_drawn(
        last_page_in(script.steps[..next_step]) + glyphs_in(script.steps[next_step..])
      )
  }

  taken = script.steps[..next_step]
  appeared = script.steps[..max(next_step, restored_steps)]
  last_turn = taken.find_last_where(step => step is :page_end)
  last_character = appeared.find_last_where(step => step is :character(_))
  spec start = if last_turn is some(at) { at + 1 } else { 0 }
  proof last_page_begins(taken, start)
  prove if script.is_laid_out(text) {
    characters_in(script.steps[..start]) <= text.size
      and letters_drawn(glyphs_in(script.steps[start..]))
        == letters_in(text[max(script.first_character, characters_in(script.steps[..start]))..])
  } by {
    draws_the_rest(script.steps, text, script.first_character, start)
  }

  proof counts_agree(script.steps[next_step..])
  prove identical(cues_in(script.steps), cues_in(taken) + cues_in(script.steps[next_step..]))

  Progress {
    cues: count_cues(script.parts) - script.steps[next_step..].count(step => step is :cue(_)),
    page_start: if last_turn is some(at) {
      count_characters(taken[..at])
    } else {
      script.first_character
    },
    finished_at: if is_finished { count_characters(taken) } else { none },
    characters: count_characters(appeared),
    pauses: appeared[(last_character else 0)..].count(step => step is :pause(_)),
  }
}

// The cues and pauses aren't checked against the characters, since a patch may have moved them.
pub fn Progress.is_possible_in(self, text: [Character]) -> Bool {
  @page_start <= (@finished_at else @characters) <= @characters <= text.size
    and (@page_start == 0 or text[@page_start..].any(each => each.kind is :letter))
}

// A word that has begun to appear may move to another line in a new box, so it comes back whole.
pub fn Progress.with_whole_word(self, text: [Measured]) -> Progress {
  last_drawn = text[@page_start..@characters].last_where(each => each.character.kind is not :space)
  if last_drawn?.character.kind is not some(:letter) { return self }
  var whole = self
  for at in @characters..text.size {
    character = text[at].character
    if character.kind is :line_break | :page_break or character.break_before is :allowed { break }
    if character.kind is :letter { (whole.characters, whole.pauses) = (at + 1, 0) }
  }

  whole
}

// Returns how many of a new layout's steps had already appeared.
pub fn Progress.restored_steps<Style: Owned + Copy, Cue: Owned + Copy>(
  self,
  steps: [Step<Style, Cue>],
) -> Size {
  steps_through(steps, @characters, @pauses)
}

// Whether the page was finished, and a new layout has no more text on it.
pub fn Progress.stays_finished<Style: Owned + Copy, Cue: Owned + Copy>(
  self,
  steps: [Step<Style, Cue>],
) -> Bool {
  end = @finished_at else return false
  script.rest_of_page(steps, steps_through(steps, end, 0))
    .all(step => step is not :character(Typed { glyph: some(_), .. }))
}

// Returns how many steps it takes to type that many characters, and then wait out that many of the
// pauses that come before the next.
fn steps_through<Style: Owned + Copy, Cue: Owned + Copy>(
  steps: [Step<Style, Cue>],
  characters: Size,
  pauses: Size,
) -> Size {
  var end = 0, typed = 0, waited = 0
  for at, step in steps {
    if step is :character(_) {
      if typed == characters { break }
      (end, typed) = (at + 1, typed + 1)
    } else if step is :pause(_) and typed == characters and waited < pauses {
      (end, waited) = (at + 1, waited + 1)
    }
  }

  end
}

fn count_characters<Style: Owned + Copy, Cue: Owned + Copy>(steps: [Step<Style, Cue>]) -> Size {
  steps.count(step => step is :character(_))
}
