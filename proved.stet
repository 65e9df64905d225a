// Laws about several calls. This file is only here for its proofs, and users can't import it.

import ./characters
import ./dialogue { Glyph, Pace, Passage, Reader, Script, TextBox, Wait }
import ./passage { cues_of }
import ./seen
import ./script { glyphs_in, letters_drawn, letters_in }

// All that a game can do while a passage is being shown, apart from loading or changing the box.
pub type Call =
  | tick(Wait)
  | press(Int?)
  | set_button(Bool, Int?)
  | set_fast_forward(Bool)
  | set_auto_advance(Bool)
  | set_pace(Pace)
  | trim_backlog(Size)
  | take_cues
  | close

// Returns the cues that the call took.
fn make_call(edit reader: Reader<Int, Int>, call: Call) -> List<Int> {
  match call {
    :tick(elapsed) => reader.tick(elapsed)
    :press(highlighted) => _ = reader.press(highlighted)
    :set_button(is_down, highlighted) => _ = reader.set_button(is_down, highlighted)
    :set_fast_forward(is_on) => reader.set_fast_forward(is_on)
    :set_auto_advance(is_on) => reader.set_auto_advance(is_on)
    :set_pace(pace) => reader.set_pace(pace)
    :trim_backlog(keep) => reader.trim_backlog(keep)
    :take_cues => return reader.take_cues()
    :close => reader.close()
  }

  []
}

// However a passage is played, the cues so far are the first ones that were written, and once it
// has ended they're all of them. The reader may have any history.
pub fn cues_heard(
  edit reader: Reader<Int, Int>,
  passage: Passage<Int, Int>,
  box: TextBox,
  calls: [Call],
) -> List<Int> {
  proved require reader.is_valid() and reader.cues_to_come().size == 0

  claim if succeeds { result + reader.cues_to_come() == cues_of(passage.parts) }
  claim if succeeds and reader.phase is :idle { result == cues_of(passage.parts) }

  reader.start(Script.new(passage, box, (text, _) => text.size))
  var heard = List<Int>()
  for call in calls {
    invariant reader.is_valid() and heard + reader.cues_to_come() == cues_of(passage.parts)

    heard.append(make_call(edit reader, call))
  }

  heard + reader.take_cues()
}

// However a passage is played to its end, the backlog then has each of its letters, once and in
// order, just as the preview that this returns has them.
pub fn read_through(
  edit reader: Reader<Int, Int>,
  passage: Passage<Int, Int>,
  box: TextBox,
  calls: [Call],
) -> List<List<Glyph<Int>>> {
  proved require reader.is_valid() and reader.backlog.is_empty()
  proved require every call in calls { call is not (:close | :trim_backlog(_)) }

  claim if succeeds and reader.phase is :idle {
    letters_drawn(glyphs_read(reader)) == letters_in(characters.split(passage.words()))
      and glyphs_read(reader) == result.flat_map(page => page)
  }

  script = Script.new(passage, box, (text, _) => text.size)
  reader.start(script)
  for call in calls {
    invariant reader.is_valid() and reader.all_glyphs() == glyphs_in(script.steps)

    _ = make_call(edit reader, call)
  }

  script.pages()
}

// A load saves the game, and resumes it in a new reader with the passage as it is by then.
pub type Move = call(Call) | set_box(TextBox) | load(Passage<Int, Int>, TextBox)

fn reload(edit reader: Reader<Int, Int>, passage: Passage<Int, Int>, box: TextBox) {
  saved = reader.bookmark()
  reader = Reader.new(reader.pace, reader.seen())
  _ = reader.resume(saved, passage, box, (text, _) => text.size)
}

// However often the game is loaded or the box changed, the game gets each cue once and in order,
// even if the words have been patched or the cues moved.
pub fn cues_saved(passage: Passage<Int, Int>, box: TextBox, moves: [Move]) -> List<Int> {
  proved require every move in moves {
    if move is :load(patched, _) { cues_of(patched.parts) == cues_of(passage.parts) }
  }

  claim if succeeds { result == cues_of(passage.parts) }

  var reader = Reader<Int, Int>.new(), heard = List<Int>(), playing = copy passage
  reader.start(Script.new(passage, box, (text, _) => text.size))
  for move in moves {
    invariant reader.is_valid() and heard + reader.cues_to_come() == cues_of(passage.parts)
    invariant cues_of(playing.parts) == cues_of(passage.parts)
    invariant reader.phase is :idle or reader.is_showing(playing, characters.split(playing.words()))

    match move {
      :call(call) => heard.append(make_call(edit reader, call))
      :set_box(new_box) => reader.set_box(new_box, (text, _) => text.size)
      :load(patched, new_box) => {
        heard.append(reader.take_cues())
        reload(edit reader, patched, new_box)
        playing = patched
      }
    }
  }

  reader.close()
  heard + reader.take_cues()
}

// However often the same passage is loaded or the box changed, the pages that have been turned and
// what's still to come have each letter once and in order. This returns those pages' glyphs.
pub fn pages_turned(
  edit reader: Reader<Int, Int>,
  passage: Passage<Int, Int>,
  box: TextBox,
  moves: [Move],
) -> List<Glyph<Int>> {
  spec text = characters.split(passage.words())

  proved require reader.is_valid() and reader.backlog.is_empty()
  proved require every move in moves { move is not :call(:close | :trim_backlog(_)) }

  claim if succeeds {
    letters_drawn(result) + reader.letters_to_come() == letters_in(text)
  }

  claim if succeeds and reader.phase is :idle { letters_drawn(result) == letters_in(text) }

  spec key = seen.key(passage.id, passage.speaker, passage.words())
  var turned = List<Glyph<Int>>()
  reader.start(Script.new(passage, box, (each, _) => each.size))
  for move in moves {
    invariant reader.is_valid()
    invariant reader.phase is :idle or reader.is_showing(passage, text)
    invariant reader.phase is :idle or reader.has_key(key)
    invariant letters_drawn(turned) + letters_drawn(reader.all_glyphs()) == letters_in(text)

    spec before = reader
    prove letters_drawn(reader.all_glyphs())
      == letters_drawn(glyphs_read(reader)) + reader.letters_to_come()
    match move {
      :call(call) => _ = make_call(edit reader, call)
      :set_box(new_box) => {
        reader.set_box(new_box, (each, _) => each.size)
        prove reader.letters_to_come() == before.letters_to_come()
        prove letters_drawn(reader.all_glyphs())
          == letters_drawn(glyphs_read(before)) + reader.letters_to_come()
      }
      :load(_, new_box) => {
        turned.append(reader.backlog.flat_map(page => page.glyphs))
        reload(edit reader, passage, new_box)
        prove reader.backlog.is_empty()
        prove reader.letters_to_come() == before.letters_to_come()
        prove letters_drawn(reader.all_glyphs()) == before.letters_to_come()
      }
    }
  }

  prove letters_drawn(reader.all_glyphs())
    == letters_drawn(glyphs_read(reader)) + reader.letters_to_come()

  turned + reader.backlog.flat_map(page => page.glyphs)
}

// However a passage is played, each page is finished just as the preview has it, and in its turn.
pub fn shows_the_preview(
  edit reader: Reader<Int, Int>,
  script: Script<Int, Int>,
  calls: [Call],
) -> ProofOnly<Bool> {
  proved require reader.is_valid()

  claim if succeeds { result }

  reader.start(script)
  var turns = 0
  for call in calls {
    invariant reader.is_valid()
      and (reader.phase is :idle or (reader.is_playing(script) and reader.pages_turned() == turns))

    was_finished = reader.phase is :page_finished
    _ = make_call(edit reader, call)
    if was_finished and reader.phase is :typing { turns += 1 }
  }

  pages = script.pages()
  proof_only(reader.phase is :idle | :typing or reader.visible == pages[turns])
}

spec fn glyphs_read(reader: Reader<Int, Int>) -> [Glyph<Int>] {
  reader.backlog.flat_map(page => page.glyphs)
}

// No passage is refused if its characters fit the box. Without this, a Script.new that always
// failed would keep the laws above.
pub fn in_cells(passage: Passage<Int, Int>, box: TextBox) -> Script<Int, Int> {
  proved require box.width >= 1

  claim succeeds

  Script.new(passage, box, (_, _) => 1)
}

// A press that began before the choices opened never picks one, however long it is held.
pub fn hold_button(edit reader: Reader<Int, Int>, frames: [Wait], highlighted: Int) {
  claim if not (old reader).can_pick() { reader.picked == old reader.picked }

  _ = reader.set_button(true, highlighted)
  for elapsed in frames {
    reader.tick(elapsed)
    _ = reader.set_button(true, highlighted)
  }

  // A game's own menu may report a click when the button comes up.
  _ = reader.set_button(false, highlighted)
  _ = reader.press(highlighted)
}
