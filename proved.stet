// Laws about several calls. This file is only here for its proofs, and users can't import it.

import ./characters
import ./dialogue { Glyph, Pace, Passage, Reader, Script, TextBox, Wait }
import ./keys
import ./passage { cues_of, other_words_in, places_in }
import ./ruler { other_words_stay_unseen, others_shown }
import ./script { glyphs_in, letters_drawn, letters_in }

// All that a game can do while a passage is being shown, apart from loading or changing the box.
pub type Call =
  | tick(Wait)
  | press(Int?)
  | set_button(Bool, Int?)
  | set_fast_forward(Bool)
  | set_auto_advance(Bool)
  | set_pace(Pace)
  | trim_backlog(Size)
  | take_cues
  | close

// The sample widths. They have a name so that a proof can tell that two calls use the same ones.
fn in_bytes(text: Str, _style: Int?) -> Int { text.size }

// Returns the cues that the call took.
fn make_call(edit reader: Reader<Int, Int>, call: Call) -> List<Int> {
  match call {
    :tick(elapsed) => reader.tick(elapsed)
    :press(highlighted) => _ = reader.press(highlighted)
    :set_button(is_down, highlighted) => _ = reader.set_button(is_down, highlighted)
    :set_fast_forward(is_on) => reader.set_fast_forward(is_on)
    :set_auto_advance(is_on) => reader.set_auto_advance(is_on)
    :set_pace(pace) => reader.set_pace(pace)
    :trim_backlog(keep) => reader.trim_backlog(keep)
    :take_cues => return reader.take_cues()
    :close => reader.close()
  }

  []
}

// However a passage is played, the cues so far are the first ones that were written, and once it
// has ended they're all of them. The reader may have any history.
pub fn cues_heard(
  edit reader: Reader<Int, Int>,
  passage: Passage<Int, Int>,
  box: TextBox,
  calls: [Call],
) -> List<Int> {
  proved require reader.is_valid() and reader.cues_to_come().size == 0

  claim if succeeds { result + reader.cues_to_come() == cues_of(passage.parts) }
  claim if succeeds and reader.phase is :idle { result == cues_of(passage.parts) }

  reader.start(Script.new(passage, box, in_bytes))
  var heard = List<Int>()
  for call in calls {
    invariant reader.is_valid() and heard + reader.cues_to_come() == cues_of(passage.parts)

    heard.append(make_call(edit reader, call))
  }

  heard + reader.take_cues()
}

// However a passage is played to its end, the backlog then has each of its letters, once and in
// order, just as the preview that this returns has them.
pub fn read_through(
  edit reader: Reader<Int, Int>,
  passage: Passage<Int, Int>,
  box: TextBox,
  calls: [Call],
) -> List<List<Glyph<Int>>> {
  proved require reader.is_valid() and reader.backlog.is_empty()
  proved require every call in calls { call is not (:close | :trim_backlog(_)) }

  claim if succeeds and reader.phase is :idle {
    letters_drawn(glyphs_read(reader)) == letters_in(characters.split(passage.words()))
      and glyphs_read(reader) == result.flat_map(page => page)
  }

  script = Script.new(passage, box, in_bytes)
  reader.start(script)
  for call in calls {
    invariant reader.is_valid() and reader.all_glyphs() == glyphs_in(script.steps)

    _ = make_call(edit reader, call)
  }

  script.pages()
}

// Once a passage has been played to its end, only its choices stop fast-forward in it, whatever is
// filled in, in any box and whatever else the player does.
pub fn read_again(
  edit reader: Reader<Int, Int>,
  first: Passage<Int, Int>,
  second: Passage<Int, Int>,
  boxes: (TextBox, TextBox),
  calls: [Call],
  later_calls: [Call],
) -> Bool {
  proved require reader.is_valid()
  proved require first.id == second.id and first.speaker == second.speaker
  proved require other_words_in(first.parts) == other_words_in(second.parts)
  proved require places_in(first.parts) == places_in(second.parts)
  proved require every call in calls { call is not :close }

  claim if succeeds { result }

  script = Script.new(first, boxes.0, in_bytes)
  spec read = script
  spec whole = read.ruler.count_after(characters.split(first.words()).size, true)
  reader.start(script)
  for call in calls {
    invariant reader.is_valid()
    invariant if reader.phase is :idle {
      reader.count_seen(read.seen_key) >= whole
    } else {
      reader.is_playing(read)
    }

    _ = make_call(edit reader, call)
  }

  // This fails unless the first showing has ended.
  again = Script.new(second, boxes.1, in_bytes)
  spec replayed = again
  prove first.wording() == second.wording()
  prove replayed.seen_key == read.seen_key
  prove replayed.ruler.count_after(characters.split(second.words()).size, true) == whole
  reader.start(again)
  for call in later_calls {
    invariant reader.is_valid() and reader.count_seen(read.seen_key) >= whole
    invariant reader.phase is :idle or reader.is_playing(replayed)

    _ = make_call(edit reader, call)
  }

  reader.can_fast_forward() or reader.phase is :before_choices | :choosing
}

// Wherever a passage was left, what that adds to the record lets fast-forward reach none of the
// other words that weren't shown, whatever is filled in next time.
pub fn left_partway(
  first: Passage<Int, Int>,
  second: Passage<Int, Int>,
  boxes: (TextBox, TextBox),
  shown: Size,
) -> ProofOnly<Bool> {
  proved require places_in(first.parts) == places_in(second.parts)
  proved require places_in(first.parts).size > 0

  claim if succeeds and shown <= characters.split(first.words()).size { result }

  (first_text, second_text) = (characters.split(first.words()), characters.split(second.words()))
  before = Script.new(first, boxes.0, in_bytes).ruler
  after = Script.new(second, boxes.1, in_bytes).ruler
  seen_characters = after.characters_seen(before.count_after(shown))
  prove if shown <= first_text.size {
    others_shown(second.parts, second_text, seen_characters)
      <= others_shown(first.parts, first_text, shown)
  } by {
    other_words_stay_unseen(
      before, first.parts, first_text, shown, after, second.parts, second_text,
    )
  }

  proof_only(
    others_shown(second.parts, second_text, seen_characters)
      <= others_shown(first.parts, first_text, shown)
  )
}

// A load saves the game, and resumes it in a new reader with the passage as it is by then.
pub type Move = call(Call) | set_box(TextBox) | load(Passage<Int, Int>, TextBox)

fn reload(edit reader: Reader<Int, Int>, passage: Passage<Int, Int>, box: TextBox) {
  saved = reader.bookmark()
  reader = Reader.new(reader.pace, reader.seen())
  _ = reader.resume(saved, passage, box, in_bytes)
}

// However often the game is loaded or the box changed, the game gets each cue once and in order,
// even if the words have been patched or the cues moved.
pub fn cues_saved(passage: Passage<Int, Int>, box: TextBox, moves: [Move]) -> List<Int> {
  proved require every move in moves {
    if move is :load(patched, _) { cues_of(patched.parts) == cues_of(passage.parts) }
  }

  claim if succeeds { result == cues_of(passage.parts) }

  var reader = Reader<Int, Int>.new(), heard = List<Int>(), playing = copy passage
  reader.start(Script.new(passage, box, in_bytes))
  for move in moves {
    invariant reader.is_valid() and heard + reader.cues_to_come() == cues_of(passage.parts)
    invariant cues_of(playing.parts) == cues_of(passage.parts)
    invariant reader.phase is :idle or reader.is_showing(playing, characters.split(playing.words()))

    match move {
      :call(call) => heard.append(make_call(edit reader, call))
      :set_box(new_box) => reader.set_box(new_box, in_bytes)
      :load(patched, new_box) => {
        heard.append(reader.take_cues())
        reload(edit reader, patched, new_box)
        playing = patched
      }
    }
  }

  reader.close()
  heard + reader.take_cues()
}

// However often the same passage is loaded or the box changed, the pages that have been turned and
// what's still to come have each letter once and in order. This returns those pages' glyphs.
pub fn glyphs_turned(
  edit reader: Reader<Int, Int>,
  passage: Passage<Int, Int>,
  box: TextBox,
  moves: [Move],
) -> List<Glyph<Int>> {
  spec text = characters.split(passage.words())

  proved require reader.is_valid() and reader.backlog.is_empty()
  proved require every move in moves { move is not :call(:close | :trim_backlog(_)) }

  claim if succeeds {
    letters_drawn(result) + reader.letters_to_come() == letters_in(text)
  }

  claim if succeeds and reader.phase is :idle { letters_drawn(result) == letters_in(text) }

  spec key = keys.words_key(passage.id, passage.speaker, passage.words())
  var turned = List<Glyph<Int>>()
  reader.start(Script.new(passage, box, in_bytes))
  for move in moves {
    invariant reader.is_valid()
    invariant reader.phase is :idle or reader.is_showing(passage, text)
    invariant reader.phase is :idle or reader.has_words_key(key)
    invariant letters_drawn(turned) + letters_drawn(reader.all_glyphs()) == letters_in(text)

    spec before = reader
    proof letters_add_up(reader)
    match move {
      :call(call) => _ = make_call(edit reader, call)
      :set_box(new_box) => {
        reader.set_box(new_box, in_bytes)
        prove reader.letters_to_come() == before.letters_to_come()
        proof letters_add_up(reader)
      }
      :load(_, new_box) => {
        turned.append(reader.backlog.flat_map(page => page.glyphs))
        reload(edit reader, passage, new_box)
        prove reader.backlog.is_empty()
        prove reader.letters_to_come() == before.letters_to_come()
        prove letters_drawn(reader.all_glyphs()) == before.letters_to_come()
      }
    }
  }

  proof letters_add_up(reader)
  turned + reader.backlog.flat_map(page => page.glyphs)
}

// Whatever has been played, loaded or changed, giving the reader the box and widths that it was
// last given changes nothing at all.
pub fn same_box_again(passage: Passage<Int, Int>, box: TextBox, moves: [Move]) -> ProofOnly<Bool> {
  claim if succeeds { result }

  var reader = Reader<Int, Int>.new(), last_box = box
  reader.start(Script.new(passage, box, in_bytes))
  for move in moves {
    invariant reader.is_valid()
    invariant reader.phase is :idle or reader.has_box(last_box, in_bytes)

    match move {
      :call(call) => _ = make_call(edit reader, call)
      :set_box(new_box) => {
        reader.set_box(new_box, in_bytes)
        last_box = new_box
      }
      :load(patched, new_box) => {
        reload(edit reader, patched, new_box)
        last_box = new_box
      }
    }
  }

  spec before = reader
  reader.set_box(last_box, in_bytes) catch _ { return proof_only(false) }
  proof_only(identical(reader, before))
}

// However a passage is played, each page is finished just as the preview has it, and in its turn.
pub fn shows_the_preview(
  edit reader: Reader<Int, Int>,
  script: Script<Int, Int>,
  calls: [Call],
) -> ProofOnly<Bool> {
  proved require reader.is_valid()

  claim if succeeds { result }

  reader.start(script)
  var turns = 0
  for call in calls {
    invariant reader.is_valid()
      and (reader.phase is :idle or (reader.is_playing(script) and reader.pages_turned() == turns))

    was_finished = reader.phase is :page_finished
    _ = make_call(edit reader, call)
    if was_finished and reader.phase is :typing { turns += 1 }
  }

  pages = script.pages()
  proof_only(reader.phase is :idle | :typing or reader.visible == pages[turns])
}

spec fn glyphs_read(reader: Reader<Int, Int>) -> [Glyph<Int>] {
  reader.backlog.flat_map(page => page.glyphs)
}

proof fn letters_add_up(reader: Reader<Int, Int>) {
  claim letters_drawn(reader.all_glyphs())
    == letters_drawn(glyphs_read(reader)) + reader.letters_to_come()
}

// No passage is refused if its characters fit the box. Without this, a Script.new that always
// failed would keep the laws above.
pub fn in_cells(passage: Passage<Int, Int>, box: TextBox) -> Script<Int, Int> {
  proved require box.width >= 1

  claim succeeds

  Script.new(passage, box, (_, _) => 1)
}

// A press that began before the choices opened never picks one, however long it is held.
pub fn hold_button(edit reader: Reader<Int, Int>, frames: [Wait], highlighted: Int) {
  claim if not (old reader).can_pick() { reader.picked == old reader.picked }

  _ = reader.set_button(true, highlighted)
  for elapsed in frames {
    reader.tick(elapsed)
    _ = reader.set_button(true, highlighted)
  }

  // A game's own menu may report a click when the button comes up.
  _ = reader.set_button(false, highlighted)
  _ = reader.press(highlighted)
}
