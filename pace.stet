// How long things take. These are the player's settings, so they may change at any time.

import ./passage { Wait }
import ./script { Step }

pub data Pace {
  // With 0s, text appears at once, apart from its pauses.
  per_character: Wait = 30ms,
  // How long to linger after a comma and after a full stop, counted in characters so that they
  // follow the speed.
  clause_linger: Size = 4,
  sentence_linger: Size = 10,
  // How long presses are ignored once a page is finished. A press that was meant to finish the
  // page may come just after it has finished by itself.
  press_guard: Wait = 150ms,
  // How long the button has to be left alone before a choice may be picked.
  choice_guard: Wait = 400ms,
  // With automatic advance, a finished page stays for the first, and the second for each glyph.
  auto_per_page: Wait = 1s,
  auto_per_glyph: Wait = 30ms,
  // How long each page stays while fast-forwarding.
  fast_forward_per_page: Wait = 50ms,
}

internal fn Pace.reading_time(self, glyphs: Size) -> Duration {
  @auto_per_page + @auto_per_glyph * glyphs
}

// How long to wait before a step.
internal fn Pace.delay<Style: Owned + Copy, Cue: Owned + Copy>(
  self,
  step: Step<Style, Cue>,
) -> Duration {
  match step {
    :character(typed) => {
      linger = match typed.linger {
        some(:clause) => @clause_linger
        some(:sentence) => @sentence_linger
        none => 0
      }

      beats = linger + if typed.glyph is none { 0 } else { 1 }
      @per_character * beats * 100 / typed.speed
    }
    :pause(wait) => wait
    :cue(_) | :page_end => 0s
  }
}
