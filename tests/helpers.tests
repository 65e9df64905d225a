import dialogue { Part, Passage, Reader, Script, TextBox }
import unicode

pub type Look = bold

// Lays a passage out in terminal cells.
pub fn in_box(passage: Passage<Look, Int>, width: Size = 10, lines: Size = 1) -> Script<Look, Int> {
  Script.new(passage, TextBox { width, lines }, (text, _) => unicode.display_width(text))
}

// Returns a reader that has just started on these parts, with 10 characters to a page.
pub fn reading(parts: List<Part<Look, Int>>, choices: List<Text> = []) -> Reader<Look, Int> {
  var reader = Reader<Look, Int>.new()
  reader.start(in_box(Passage { id: "test", parts, choices }))
  reader
}

pub fn shown(reader: Reader<Look, Int>) -> Text { dialogue.plain_text(reader.visible) }

// Presses through to the end of the passage, and picks its first choice.
pub fn read_to_end(edit reader: Reader<Look, Int>) {
  while reader.phase is not :idle {
    reader.tick(1s)
    _ = reader.press(0)
  }
}

pub fn backlog_texts(reader: Reader<Look, Int>) -> List<Text> {
  reader.backlog.map(page => dialogue.plain_text(page.glyphs))
}
