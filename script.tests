import unicode

type Look = bold

fn laid_out(parts: List<Part<Look, Int>>, width: Size, lines: Size) -> Script<Look, Int> {
  Script.new(Passage { id: "test", parts }, TextBox { width, lines }, (text, style) => {
    unicode.display_width(text) * if style is :bold { 2 } else { 1 }
  })
}

fn page_texts(script: Script<Look, Int>) -> List<Text> {
  script.pages().map(page => plain_text(page))
}

// Shows a cue as its number, the end of a page as #, and a character that isn't drawn as _.
fn outline(script: Script<Look, Int>) -> Text {
  script.steps
    .map(step => match step {
      :character(typed) => "{typed.glyph?.text else "_"}"
      :pause(wait) => "({wait})"
      :cue(number) => "{number}"
      :page_end => "#"
    })
    .join("")
}

test "a glyph has its style, and the width of that style" {
  expect laid_out([:text("a"), :styled(:bold, "b"), :text("c")], 9, 1).pages() == [
    [
      Glyph { text: "a", style: none, x: 0, line: 0, width: 1 },
      Glyph { text: "b", style: :bold, x: 1, line: 0, width: 2 },
      Glyph { text: "c", style: none, x: 3, line: 0, width: 1 },
    ],
  ]
}

test "a style, a pause or a cue inside a word doesn't split it" {
  script = laid_out([:text("so un"), :pause(1s), :styled(:bold, "re"), :cue(1), :text("al")], 9, 2)
  expect page_texts(script) == ["so\nunreal"]
}

test "a filled-in value has the steps that the same text would have without its mark" (
  texts: List<(Text, Bool)>,
) {
  var marked = List<Part<Look, Int>>(), plain = List<Part<Look, Int>>()
  for (text, is_bold) in texts {
    marked.append([if is_bold { :styled_filled(:bold, text) } else { :filled(text) }, :text(". e")])
    plain.append([if is_bold { :styled(:bold, text) } else { :text(text) }, :text(". e")])
  }

  expect laid_out(marked, 9, 2).steps == laid_out(plain, 9, 2).steps
}

test "an accent stays with its letter, whatever is between them" {
  expect outline(laid_out([:text("e"), :cue(1), :text("\u{301}s")], 9, 1)) == "e\u{301}1s"
}

test "a cue between two pages goes with the word that it touches" {
  script = laid_out([:text("ab"), :cue(1), :text(" "), :cue(2), :text("cd")], 3, 1)
  expect outline(script) == "ab1_#2cd"
}

test "a page break with no text on one side makes no page, and its cues are kept" {
  script = laid_out(
    [
      :cue(1),
      :page_break,
      :text("a"),
      :page_break,
      :cue(2),
      :page_break,
      :text("b"),
      :page_break,
      :cue(3),
    ],
    9,
    2,
  )
  expect outline(script) == "1_a_#2_b_3"
}

test "a passage with no text has one empty page" { expect page_texts(laid_out([], 9, 2)) == [""] }

test "a character may have no width, or all of the box's" {
  expect page_texts(laid_out([:text("雨\u{2060}")], 2, 1)) == ["雨\u{2060}"]
}

test "a character that no line could hold is refused" {
  expect laid_out([:text("a雨")], 1, 1) fails BadWidth { character: "雨", width: 2, box_width: 1 }
  passage = Passage<Look, Int> { id: "test", parts: [:text("a")] }
  expect Script.new(passage, TextBox { width: 9, lines: 1 }, (_, _) => -1) fails BadWidth {
    width: -1,
    ..,
  }
}

test "the rest of a passage is wrapped from the top left, without the cues that are left out" {
  passage = Passage<Look, Int> {
    id: "test",
    parts: [:cue(1), :text("ab "), :cue(2), :text("cd ef"), :cue(3), :text(" gh")],
  }

  box = TextBox { width: 5, lines: 1 }
  expect outline(Script.rest_of(passage, 3, 0, box, (_, _) => 1)) == "1___2cd ef3_#gh"
  expect outline(Script.rest_of(passage, 3, 2, box, (_, _) => 1)) == "___cd ef3_#gh"
}
