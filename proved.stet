// Laws about several calls. This file is only here for its proofs, and users can't import it.

import ./characters
import ./dialogue { Glyph, Pace, Passage, Reader, Script, TextBox, Wait }
import ./passage { cues_of }
import ./script { glyphs_in, letters_drawn, letters_in }

// All that a game can do while a passage is being shown.
pub type Call =
  | tick(Wait)
  | press(Int?)
  | set_button(Bool, Int?)
  | set_fast_forward(Bool)
  | set_auto_advance(Bool)
  | set_pace(Pace)
  | trim_backlog(Size)
  | take_cues
  | close

// Returns the cues that the call took.
fn make_call(edit reader: Reader<Int, Int>, call: Call) -> List<Int> {
  match call {
    :tick(elapsed) => reader.tick(elapsed)
    :press(highlighted) => _ = reader.press(highlighted)
    :set_button(is_down, highlighted) => _ = reader.set_button(is_down, highlighted)
    :set_fast_forward(is_on) => reader.set_fast_forward(is_on)
    :set_auto_advance(is_on) => reader.set_auto_advance(is_on)
    :set_pace(pace) => reader.set_pace(pace)
    :trim_backlog(keep) => reader.trim_backlog(keep)
    :take_cues => return reader.take_cues()
    :close => reader.close()
  }

  []
}

// However a passage is played, the cues so far are the first ones that were written, and once it
// has ended they're all of them. The reader may have any history.
pub fn cues_heard(
  edit reader: Reader<Int, Int>,
  passage: Passage<Int, Int>,
  box: TextBox,
  calls: [Call],
) -> List<Int> {
  proved require reader.is_valid() and reader.cues_to_come().size == 0

  claim if succeeds { result + reader.cues_to_come() == cues_of(passage.parts) }
  claim if succeeds and reader.phase is :idle { result == cues_of(passage.parts) }

  reader.start(Script.new(passage, box, (text, _) => text.size))
  var heard = List<Int>()
  for call in calls {
    invariant reader.is_valid() and heard + reader.cues_to_come() == cues_of(passage.parts)

    heard.append(make_call(edit reader, call))
  }

  heard + reader.take_cues()
}

// However a passage is played to its end, the backlog then has each of its letters, once and in
// order, just as the preview that this returns has them.
pub fn read_through(
  edit reader: Reader<Int, Int>,
  passage: Passage<Int, Int>,
  box: TextBox,
  calls: [Call],
) -> List<List<Glyph<Int>>> {
  proved require reader.is_valid() and reader.backlog.is_empty()
  proved require every call in calls { call is not (:close | :trim_backlog(_)) }

  claim if succeeds and reader.phase is :idle {
    letters_drawn(glyphs_read(reader)) == letters_in(characters.split(passage.words()))
      and glyphs_read(reader) == result.flat_map(page => page)
  }

  script = Script.new(passage, box, (text, _) => text.size)
  reader.start(script)
  for call in calls {
    invariant reader.is_valid() and reader.all_glyphs() == glyphs_in(script.steps)

    _ = make_call(edit reader, call)
  }

  script.pages()
}

// However a passage is played, each page is finished just as the preview has it, and in its turn.
pub fn shows_the_preview(
  edit reader: Reader<Int, Int>,
  script: Script<Int, Int>,
  calls: [Call],
) -> ProofOnly<Bool> {
  proved require reader.is_valid()

  claim if succeeds { result }

  reader.start(script)
  var turns = 0
  for call in calls {
    invariant reader.is_valid()
      and (reader.phase is :idle or (reader.is_playing(script) and reader.pages_turned() == turns))

    was_finished = reader.phase is :page_finished
    _ = make_call(edit reader, call)
    if was_finished and reader.phase is :typing { turns += 1 }
  }

  pages = script.pages()
  proof_only(reader.phase is :idle | :typing or reader.visible == pages[turns])
}

spec fn glyphs_read(reader: Reader<Int, Int>) -> [Glyph<Int>] {
  reader.backlog.flat_map(page => page.glyphs)
}

// No passage is refused if its characters fit the box. Without this, a Script.new that always
// failed would keep the laws above.
pub fn in_cells(passage: Passage<Int, Int>, box: TextBox) -> Script<Int, Int> {
  proved require box.width >= 1

  claim succeeds

  Script.new(passage, box, (_, _) => 1)
}

// A press that began before the choices opened never picks one, however long it is held.
pub fn hold_button(edit reader: Reader<Int, Int>, frames: [Wait], highlighted: Int) {
  claim if not (old reader).can_pick() { reader.picked == old reader.picked }

  _ = reader.set_button(true, highlighted)
  for elapsed in frames {
    reader.tick(elapsed)
    _ = reader.set_button(true, highlighted)
  }

  // A game's own menu may report a click when the button comes up.
  _ = reader.set_button(false, highlighted)
  _ = reader.press(highlighted)
}
