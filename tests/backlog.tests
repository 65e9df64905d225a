import dialogue { Passage }
import ./helpers { backlog_texts, in_box, read_to_end, reading }

test "the backlog has the pages that have left the box, and none that's still to come" {
  var reader = reading([:text("first page second third")])
  _ = reader.press()
  expect backlog_texts(reader) == []
  reader.tick(1s)
  _ = reader.press()
  reader.tick(60ms)
  expect backlog_texts(reader) == ["first page"]
}

test "the backlog keeps speakers, styles and choices" {
  var reader = reading([:text("Hello")])
  read_to_end(edit reader)
  reader.start(in_box(Passage {
    id: "tea",
    speaker: "Ida",
    parts: [:styled(:bold, "Come in. Tea?")],
    choices: ["Yes"],
  }))

  read_to_end(edit reader)
  expect backlog_texts(reader) == ["Hello", "Come in.", "Tea?"]
  expect reader.backlog.map(page => "{page.id} {page.speaker} {page.choice else "-"}")
    == ["test  -", "tea Ida -", "tea Ida Yes"]
  expect reader.backlog[2].glyphs.all(glyph => glyph.style is :bold)
}

test "the backlog keeps the choice that was picked" {
  var reader = reading([:text("Which way?")], ["North", "East", "West"])
  (position, choice) = each((0, "North"), (1, "East"), (2, "West"))
  for _ in 0..2 { reader.tick(1s) }
  expect reader.press(position) == :picked(position)
  expect reader.backlog.map(page => page.choice else "-") == [choice]
}

test "a page with no text is kept only for its choice" {
  var reader = reading([:cue(1)])
  read_to_end(edit reader)
  expect reader.backlog.is_empty()
  reader.start(in_box(Passage { id: "menu", parts: [], choices: ["North"] }))
  read_to_end(edit reader)
  expect reader.backlog.map(page => page.choice) == [some("North")]
}

test "trimming keeps the newest pages" {
  var reader = reading([:text("a\nb\nc")])
  read_to_end(edit reader)
  reader.trim_backlog(9)
  expect backlog_texts(reader) == ["a", "b", "c"]
  reader.trim_backlog(2)
  expect backlog_texts(reader) == ["b", "c"]
}

test "closing after a choice adds nothing" {
  var reader = reading([:text("Tea?")], ["Yes"])
  read_to_end(edit reader)
  reader.close()
  expect reader.backlog.size == 1 and reader.picked == 0
}
