// Plays generated passages in generated ways, and checks the rules from the player's side.

import dialogue { Glyph, Pace, Part, Passage, Reader, Script }
import ./helpers {
  Look, cells, change_box, fast_forward, in_box, read_to_end, reloaded, resume, saved_place,
  started,
}

type Short = Int where 1 <= it <= 7
type Width = Int where 2 <= it <= 12
type Lines = Int where 1 <= it <= 3

table Value | text: Str {
  nothing   | ""
  digit     | "7"
  name      | "Ada"
  phrase    | "Mary Ann, of Ely"
  blank     | " "
  lines     | "a\nb\u{c}c"
}

type Piece =
  | word(Short)
  | letter
  | bold
  | wide
  | stop
  | hyphen
  | space
  | newline
  | page
  | cue
  | pause
  | slow
  | filled(Value)
  | bold_filled(Value)

// A cue's value is the number of letters before it, so a test can tell when it should fire.
data Story { passage: Passage<Look, Int>, letters: Text, cues: List<Int> }

fn story_of(pieces: [Piece], has_choices: Bool = false) -> Story {
  var parts = List<Part<Look, Int>>(), letters = "", cues = List<Int>()
  for piece in pieces {
    part: Part<Look, Int> = match piece {
      :word(size) => :text("{"abcdefg"[..size]} ")
      :letter => :text("x")
      :bold => :styled(:bold, "B")
      :wide => :text("雨")
      :stop => :text(".")
      :hyphen => :text("-")
      :space => :text(" ")
      :newline => :text("\n")
      :page => :page_break
      :cue => :cue(letters.char_count())
      :pause => :pause(100ms)
      :slow => :speed(40)
      :filled(value) => :filled(value.text)
      :bold_filled(value) => :styled_filled(:bold, value.text)
    }

    if part is :text(text) | :styled(_, text) { letters += text.trim() }
    if part is :filled(text) | :styled_filled(_, text) { letters += text.words().list().join("") }
    if part is :cue(cue) { cues.push(cue) }
    parts.push(part)
  }

  choices: List<Text> = if has_choices { ["Yes", "No"] } else { [] }
  Story { passage: Passage { id: "story", parts, choices }, letters, cues }
}

fn letters_of(glyphs: [Glyph<Look>]) -> Text { glyphs.map(glyph => glyph.text.trim()).join("") }

fn letters_so_far(reader: Reader<Look, Int>) -> Text {
  letters_of(reader.backlog.flat_map(page => page.glyphs) + reader.visible)
}

// Returns a new game that has fast-forwarded as far as it can, given all that a reader has shown.
fn skimmed(passage: Passage<Look, Int>, earlier: Reader<Look, Int>) -> Reader<Look, Int> {
  var again = reloaded(earlier)
  again.start(in_box(passage, 7, 2))
  fast_forward(edit again)
  again
}

test "pages have every letter in order, side by side, and none is empty" (
  pieces: List<Piece>,
  width: Width,
  lines: Lines,
) {
  story = story_of(pieces)
  pages = in_box(story.passage, width, lines).pages()
  expect pages.map(page => letters_of(page)).join("") == story.letters
  for page in pages {
    expect story.letters.is_empty() or not letters_of(page).is_empty()
    var x = 0, line = 0
    for glyph in page {
      expect glyph.line >= line and glyph.x == if glyph.line == line { x } else { 0 }
      (x, line) = (glyph.x + glyph.width, glyph.line)
      expect x <= width and line < lines
    }
  }
}

test "a word that fits the box is on one line" (words: List<(Short, Short)>, width: Width) {
  // Each word changes style, and has a cue, partway through.
  var parts = List<Part<Look, Int>>(), fitting = List<Text>()
  for number, (front, back) in words {
    (start, end) = ("w{number}".pad_end(front, 'a'), "z".repeat(back / 2) + ",")
    parts.append([:text(start), :cue(0), :styled(:bold, end), :text(" ")])
    if start.size + end.size <= width { fitting.push(start + end) }
  }

  pages = in_box(Passage { id: "words", parts }, width, 2).pages()
  drawn = pages.map(page => dialogue.plain_text(page)).join("\n")
  for word in fitting { expect drawn.contains(word) }
}

test "the frame rate doesn't change what's typed by when" (pieces: List<Piece>, frames: List<u8>) {
  passage = story_of(pieces).passage
  var smooth = started(passage, 12, 3), jerky = started(passage, 12, 3)
  for frame in frames {
    for _ in 0..=frame { smooth.tick(1ms) }
    jerky.tick((Int(frame) + 1) * 1ms)
    expect smooth.visible == jerky.visible and smooth.take_cues() == jerky.take_cues()
  }
}

type Action = frame | wait | press | button(Bool) | fast_forward(Bool) | auto(Bool) | instant
data Showing { width: Width, lines: Lines, actions: List<Action> }

fn act(edit reader: Reader<Look, Int>, action: Action) {
  match action {
    :frame => reader.tick(45ms)
    :wait => reader.tick(2s)
    :press => _ = reader.press(0)
    :button(is_down) => _ = reader.set_button(is_down, 1)
    :fast_forward(is_on) => reader.set_fast_forward(is_on)
    :auto(is_on) => reader.set_auto_advance(is_on)
    :instant => reader.set_pace(Pace { per_character: 0s })
  }
}

// Checks that the box has the start of a page that was planned, and that the cues are on time.
fn expect_on_track(
  reader: Reader<Look, Int>,
  story: Story,
  script: Script<Look, Int>,
  heard: [Int],
) {
  letters = letters_so_far(reader)
  expect story.letters.starts_with(letters)
  expect heard == story.cues.first_items(heard.size)
  expect heard.all(cue => cue <= letters.char_count())
  expect story.cues[heard.size..].all(cue => cue >= letters.char_count())
  if reader.phase is :idle { return }
  page = script.pages()[reader.backlog.size]
  expect reader.visible
    == if reader.phase is :typing { page.first_items(reader.visible.size) } else { page[..] }
}

test "the rules hold however a passage is played and replayed" (
  pieces: List<Piece>,
  has_choices: Bool,
  showings: List<Showing>,
) {
  story = story_of(pieces, has_choices)
  var reader = Reader<Look, Int>.new(), furthest = 0
  for showing in showings {
    script = in_box(story.passage, showing.width, showing.lines)
    reader.trim_backlog(0)
    reader.start(script)
    var heard = List<Int>()
    for action in showing.actions {
      before = copy reader
      act(edit reader, action)
      heard.append(reader.take_cues())
      expect_on_track(reader, story, script, heard)
      if reader.picked != before.picked {
        expect before.can_pick() and action is :press | :button(true)
      }

      if before.phase is :idle {
        expect letters_so_far(reader) == letters_so_far(before)
      } else if before.is_fast_forwarding and action is :frame | :wait {
        expect letters_so_far(reader).size <= furthest
      }
    }

    furthest = max(furthest, letters_so_far(reader).size)
    reader.close()
    expect heard + reader.take_cues() == story.cues

    // Fast-forward gets exactly as far as the player ever has.
    expect letters_so_far(skimmed(story.passage, reader)).size == furthest
  }
}

type Move = play(Action) | new_box(Width, Lines) | load(Width, Lines)

// A game that has acted on these cues, and turned the pages with these letters.
type Game {
  reader: Reader<Look, Int>,
  box: (Width, Lines),
  heard: List<Int> = [],
  turned: Text = "",
}

fn Game.make(edit self, move: Move, passage: Passage<Look, Int>) {
  match move {
    :play(action) => act(edit @reader, action)
    :new_box(width, lines) => change_box(edit @reader, width, lines)
    :load(width, lines) => if @reader.phase is not :idle {
      saved = saved_place(@reader)
      @reader = Reader<Look, Int>.new(@reader.pace, @reader.seen())
      _ = resume(edit @reader, saved, passage, width, lines)
    }
  }

  if move is :new_box(width, lines) | :load(width, lines) { @box = (width, lines) }
  @heard.append(@reader.take_cues())
  @turned += letters_of(@reader.backlog.flat_map(page => page.glyphs))
  @reader.trim_backlog(0)
}

fn Game.play_to_end(edit self, passage: Passage<Look, Int>) {
  _ = @reader.set_button(false)  // Choices don't open while it's held.
  read_to_end(edit @reader)
  @make(:play(:frame), passage)
}

fn playing(passage: Passage<Look, Int>, width: Width, lines: Lines) -> Game {
  Game { reader: started(passage, width, lines), box: (width, lines) }
}

test "however often the game is loaded or the box changed, each letter and cue comes once" (
  pieces: List<Piece>,
  has_choices: Bool,
  moves: List<Move>,
) {
  story = story_of(pieces, has_choices)
  var game = playing(story.passage, 9, 2), furthest = 0
  for move in moves {
    turned = copy game.turned
    is_same_box = move == :new_box(game.box.0, game.box.1)
    game.make(move, story.passage)
    letters = game.turned + letters_of(game.reader.visible)
    expect story.letters.starts_with(letters)
    furthest = max(furthest, letters.char_count())
    expect game.heard.all(cue => cue <= furthest)
    expect story.cues[game.heard.size..].all(cue => cue >= furthest)
    if not is_same_box and move is :new_box(width, lines) | :load(width, lines) {
      expect game.turned == turned
      expect game.reader.visible.all(glyph => glyph.x + glyph.width <= width and glyph.line < lines)
      expect game.reader.phase is :page_finished or letters.char_count() == furthest
    }

    // Fast-forward would get exactly as far as the player has.
    expect letters_so_far(skimmed(story.passage, game.reader)).char_count() == furthest
  }

  game.play_to_end(story.passage)
  expect game.turned == story.letters and game.heard == story.cues
}

test "each cue comes once even if every load is of a patched passage" (
  pieces: List<Piece>,
  moves: List<Move>,
) {
  story = story_of(pieces)
  var game = playing(story.passage, 9, 2)
  for number, move in moves {
    game.make(move, Passage { ..story.passage, speaker: "Voice {number / 3}" })
  }

  game.play_to_end(story.passage)
  expect game.heard == story.cues
}

test "the same box gives the same pages, and leaves a finished one finished" (
  pieces: List<Piece>,
  width: Width,
  lines: Lines,
  actions: List<(Action, Bool)>,
) {
  passage = story_of(pieces, has_choices: true).passage
  pages = in_box(passage, width, lines).pages()
  var game = playing(passage, width, lines), turns = 0
  for (action, is_load) in actions {
    was_finished = game.reader.phase is :page_finished
    game.make(:play(action), passage)
    if game.reader.phase is :idle { break }
    if was_finished and game.reader.phase is :typing { turns += 1 }
    before = copy game.reader
    if not is_load {
      // A detour through the same box at twice the scale has the passage wrapped afresh.
      doubled = dialogue.TextBox { width: 2 * width, lines }
      game.reader.set_box(doubled, (text, style) => 2 * cells(text, style))
    }

    game.make(if is_load { :load(width, lines) } else { :new_box(width, lines) }, passage)
    expect game.reader.visible.first_items(before.visible.size) == before.visible
    expect before.phase is :typing or game.reader.phase is not :typing
    var finished = copy game.reader
    if finished.phase is :typing { _ = finished.press() }
    expect finished.visible == pages[turns]
  }
}

test "the box and widths that a reader already has change nothing, whatever came before" (
  pieces: List<Piece>,
  has_choices: Bool,
  moves: List<Move>,
) {
  passage = story_of(pieces, has_choices).passage
  var game = playing(passage, 9, 2)
  for move in moves {
    game.make(move, passage)
    before = copy game.reader
    change_box(edit game.reader, game.box.0, game.box.1)
    expect game.reader == before
  }
}

test "marking text as filled in changes neither how it looks nor when it appears" (
  pieces: List<Piece>,
  has_choices: Bool,
  width: Width,
  lines: Lines,
  moves: List<Move>,
) {
  marked = story_of(pieces, has_choices).passage
  plain = Passage {
    ..marked,
    parts: marked.parts.map(part => match part {
      :filled(value) => Part<Look, Int>.text(value)
      :styled_filled(style, value) => :styled(style, value)
      else => part
    }),
  }

  expect in_box(marked, width, lines).pages() == in_box(plain, width, lines).pages()
  var game = playing(marked, width, lines), twin = playing(plain, width, lines)
  for move in moves {
    // What fast-forward may skip is the one thing that a mark does change.
    if move is :play(:fast_forward(_)) { continue }
    game.make(move, marked)
    twin.make(move, plain)
    expect game.reader.visible == twin.reader.visible and game.reader.phase == twin.reader.phase
    expect game.heard == twin.heard and game.turned == twin.turned
  }
}

// These join up in many ways: as accents, flags, emoji, Korean syllables and line ends.
table Scrap | text: Str {
  letter    | "e"
  space     | " "
  accent    | "\u{301}"
  half_flag | "\u{1f1eb}"
  woman     | "\u{1f469}"
  joiner    | "\u{200d}"
  lead      | "\u{1100}"
  vowel     | "\u{1161}"
  carriage  | "\r"
  line_feed | "\n"
  form_feed | "\u{c}"
}

// A run of words, or a piece with its value in each of two showings.
type Stretch = words(List<Scrap>) | piece(List<Scrap>, List<Scrap>) | pause

fn filled_in(stretches: [Stretch], is_first: Bool) -> Passage<Look, Int> {
  parts = stretches.map(stretch => match stretch {
    :words(scraps) => Part<Look, Int>.text(joined(scraps))
    :piece(first, second) => :filled(joined(if is_first { first } else { second }))
    :pause => :pause(100ms)
  })

  Passage { id: "scraps", parts }
}

fn joined(scraps: [Scrap]) -> Text { scraps.map(scrap => scrap.text).join("") }

// Every character is 1 wide, however many scraps have joined to make it.
fn evenly(passage: Passage<Look, Int>, width: Width, lines: Lines) -> Script<Look, Int> {
  Script.new(passage, dialogue.TextBox { width, lines }, (_, _) => 1)
}

test "once a passage has been read, it can be skipped to its end whatever is filled in" (
  stretches: List<Stretch>,
  has_choices: Bool,
  width: Width,
  lines: Lines,
) {
  choices: List<Text> = if has_choices { ["Yes"] } else { [] }
  var reader = Reader<Look, Int>.new()
  reader.start(evenly(Passage { ..filled_in(stretches, true), choices }, 7, 2))
  read_to_end(edit reader)
  var again = reloaded(reader)
  again.start(evenly(Passage { ..filled_in(stretches, false), choices }, width, lines))
  fast_forward(edit again)
  expect again.phase == if has_choices { :before_choices } else { :idle }
  expect again.seen() == reader.seen()
}

test "a passage that was read across loads and changes of box can be skipped with other values" (
  pieces: List<(Piece, Value)>,
  moves: List<Move>,
) {
  first = revalued(pieces, true)
  var game = playing(first, 9, 2)
  for move in moves { game.make(move, first) }
  game.play_to_end(first)
  expect skimmed(revalued(pieces, false), game.reader).phase is :idle
}

test "with other values, fast-forward gets through just the other words that were shown" (
  pieces: List<(Piece, Value)>,
  showing: Showing,
) {
  // Only the values are bold.
  (first, second) = (revalued(pieces, true), revalued(pieces, false))
  var reader = started(first, showing.width, showing.lines)
  for action in showing.actions { act(edit reader, action) }
  expect plain_letters(skimmed(second, reader)) == plain_letters(reader)
}

fn revalued(pieces: [(Piece, Value)], is_first: Bool) -> Passage<Look, Int> {
  story_of(pieces.map(((piece, other)) => match piece {
    :filled(value) | :bold_filled(value) => Piece.bold_filled(if is_first { value } else { other })
    :bold => :letter
    else => piece
  })).passage
}

fn plain_letters(reader: Reader<Look, Int>) -> Text {
  glyphs = reader.backlog.flat_map(page => page.glyphs) + reader.visible
  letters_of(glyphs.filter(glyph => glyph.style is none))
}

test "any text can be laid out, and only white space is left out" (
  texts: List<Text>,
  lines: Lines,
) {
  script = in_box(Passage { id: "any", parts: texts.map(text => :text(text)) }, 9, lines)
  drawn = script.pages().map(page => dialogue.plain_text(page)).join("")
  expect without_spaces(drawn) == without_spaces(texts.join(""))
}

fn without_spaces(text: Str) -> List<Char> {
  text.char_list().filter(char => not char.is_space() and char != '\u{200b}')
}
