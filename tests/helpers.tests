import dialogue { Bookmark, Part, Passage, Reader, Resumed, Script, Seen, TextBox }
import json
import unicode

pub type Look = bold

// Lays a passage out in terminal cells.
pub fn in_box(passage: Passage<Look, Int>, width: Size = 10, lines: Size = 1) -> Script<Look, Int> {
  Script.new(passage, TextBox { width, lines }, cells)
}

// Returns a reader that has just started on a passage, for a player who has seen this much.
pub fn started(
  passage: Passage<Look, Int>,
  width: Size = 10,
  lines: Size = 1,
  seen: Seen = Seen.new(),
) -> Reader<Look, Int> {
  var reader = Reader<Look, Int>.new(seen: seen)
  reader.start(in_box(passage, width, lines))
  reader
}

// Returns a reader that has just started on a passage with these parts.
pub fn reading(
  parts: List<Part<Look, Int>>,
  choices: List<Text> = [],
  width: Size = 10,
  lines: Size = 1,
) -> Reader<Look, Int> {
  started(Passage { id: "test", parts, choices }, width, lines)
}

pub fn shown(reader: Reader<Look, Int>) -> Text { dialogue.plain_text(reader.visible) }

// Presses through to the end of the passage, and picks its first choice.
pub fn read_to_end(edit reader: Reader<Look, Int>) {
  while reader.phase is not :idle {
    reader.tick(1s)
    _ = reader.press(0)
  }
}

pub fn backlog_texts(reader: Reader<Look, Int>) -> List<Text> {
  reader.backlog.map(page => dialogue.plain_text(page.glyphs))
}

pub fn cells(text: Str, _style: Look?) -> Int { unicode.display_width(text) }

pub fn change_box(edit reader: Reader<Look, Int>, width: Size, lines: Size) {
  reader.set_box(TextBox { width, lines }, cells)
}

// Waits until a finished page may be turned, and turns it.
pub fn turn(edit reader: Reader<Look, Int>) {
  reader.tick(150ms)
  if reader.press() is not :advanced { panic("the page was finished") }
}

pub const thunder = 1
pub const a_match = 2
pub const lamp = 3

pub fn door(last_word: Str = "lamp") -> Passage<Look, Int> {
  Passage {
    id: "door",
    parts: [
      :text("Nobody comes here in a storm."),
      :cue(thunder),
      :text(" Take this"),
      :cue(a_match),
      :text(" and light the {last_word}."),
      :cue(lamp),
    ],
    choices: ["Yes", "No"],
  }
}

// Returns a reader that has just started on the door passage, in a box with two lines.
pub fn at_door(width: Size) -> Reader<Look, Int> { started(door(), width, 2) }

// Returns a reader that has typed "this" on the second page, and whose cues have been taken.
pub fn at_this() -> Reader<Look, Int> {
  var reader = at_door(18)
  _ = reader.press()
  turn(edit reader)
  reader.tick(120ms)
  _ = reader.take_cues()
  reader
}

pub const bell = 1

pub fn shop(name: Str = "Ada", coins: Str = "12") -> Passage<Look, Int> {
  Passage {
    id: "shop",
    parts: [
      :text("Welcome back, "),
      :filled(name),
      :text(". You have "),
      :filled(coins),
      :text(" coins."),
      :cue(bell),
    ],
  }
}

pub fn resume(
  edit reader: Reader<Look, Int>,
  saved: Bookmark,
  passage: Passage<Look, Int>,
  width: Size,
  lines: Size = 2,
) -> Resumed {
  reader.resume(saved, passage, TextBox { width, lines }, cells)
}

// Returns a reader's bookmark, as it's read back from a saved game.
pub fn saved_place(reader: Reader<Look, Int>) -> Bookmark {
  json.decode<Bookmark>(json.encode(reader.bookmark()))
}

// Returns an idle reader in a new game, whose player has seen what this one's has.
pub fn reloaded(reader: Reader<Look, Int>) -> Reader<Look, Int> {
  Reader<Look, Int>.new(seen: json.decode<Seen>(json.encode(reader.seen())))
}

pub fn having_read(passage: Passage<Look, Int>) -> Reader<Look, Int> {
  var reader = started(passage)
  read_to_end(edit reader)
  reloaded(reader)
}

pub fn fast_forward(edit reader: Reader<Look, Int>) {
  reader.set_fast_forward(true)
  while reader.is_fast_forwarding and reader.phase is not :idle { reader.tick(1h) }
}
