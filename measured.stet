// Gives each character of a passage its width.

import ./characters { Character }
import ./passage { Part }

pub data Measured {
  character: Character,
  width: Size,
  // The index of the passage's part that it begins in, which gives it its style.
  part: Size,
}

// A character's width was negative, or more than the box's, so no line could hold it.
pub data BadWidth { character: Text, width: Int, box_width: Size }

BadWidth is Shown {
  fn text(self) -> Text {
    "\"{@character}\" has a width of {@width}, which isn't from 0 to the box's {@box_width}"
  }
}

// The characters come from the parts' joined text, since one may run across several parts.
pub fn measure<Style: Owned + Copy, Cue: Owned + Copy>(
  parts: [Part<Style, Cue>],
  take split: List<Character>,
  box_width: Size,
  width_of: fn(Str, Style?) -> Int,
) -> List<Measured> {
  spec is_of_parts = (every character in old split {
    character.offset < parts.sum(part => part.added_text().size)
  }) and every i in 1..(old split).size { (old split)[i - 1].offset < (old split)[i].offset }

  claim if succeeds { result.map(each => each.character) == old split }
  claim if succeeds and is_of_parts { follows_parts(result, parts) }
  claim if succeeds {
    every at in 0..result.size {
      result[at].part < parts.size
        and result[at].width == width_in(parts[result[at].part], result[at].character, width_of)
    }
  }

  var size = 0, part_ends = List<Size>()
  for at, part in parts {
    invariant size == parts[..at].sum(each => each.added_text().size) and part_ends.size == at
    invariant size == if at == 0 { 0 } else { part_ends[at - 1] }
    invariant every i in 0..at {
      part_ends[i] == parts[i].added_text().size + if i == 0 { 0 } else { part_ends[i - 1] }
    }

    invariant every i in 0..at {
      every j in 0..i { part_ends[j] <= part_ends[i] }
    }

    size += part.added_text().size
    part_ends.push(size)
  }

  var text = List<Measured>()
  for at, character in take split {
    invariant if at > 0 and text[at - 1].part > 0 {
      part_ends[text[at - 1].part - 1] <= (old split)[at - 1].offset
    }

    owner = part_ends.partition_point(end => end <= character.offset)
    width = width_in(parts[owner], character, width_of)
    if not (0 <= width <= box_width) {
      fail BadWidth { character: character.text, width, box_width }
    }

    text.push(Measured { character, width, part: owner })
  }

  text
}

pub fn width_in<Style: Owned + Copy, Cue: Owned + Copy>(
  part: Part<Style, Cue>,
  character: Character,
  width_of: fn(Str, Style?) -> Int,
) -> Int {
  match character.kind {
    :letter | :space => width_of(character.text, part.style())
    :line_break | :page_break => 0
  }
}

// Whether the characters begin in parts that have text, in order.
pub spec fn follows_parts<Style: Owned + Copy, Cue: Owned + Copy>(
  text: [Measured],
  parts: [Part<Style, Cue>],
) -> Bool {
  (every each in text {
    each.part < parts.size and parts[each.part] is not (:speed(_) | :pause(_) | :cue(_))
  }) and every i in 1..text.size { text[i - 1].part <= text[i].part }
}
