import dialogue { BadWidth, Pace, Part, Reader, TextBox }
import ./helpers {
  Look, a_match, at_door, at_this, backlog_texts, change_box, door, in_box, lamp, reading, shown,
  thunder, turn,
}

test "what no longer fits comes back on the next pages, and isn't skippable" {
  var reader = at_door(18)
  _ = reader.press()
  expect shown(reader) == "Nobody comes here\nin a storm. Take" and reader.take_cues() == [thunder]
  change_box(edit reader, 10, 2)
  expect shown(reader) == "Nobody\ncomes here" and reader.phase is :page_finished
  expect reader.backlog.is_empty() and not reader.can_fast_forward()
  turn(edit reader)
  expect shown(reader) == "" and not reader.can_fast_forward()
  reader.tick(0s)
  expect shown(reader) == "in a\nstorm." and reader.phase is :page_finished
  expect reader.take_cues() == [] and not reader.can_fast_forward()
  turn(edit reader)
  reader.tick(0s)
  expect shown(reader) == "Take " and reader.phase is :typing and not reader.can_fast_forward()
  _ = reader.press()
  expect shown(reader) == "Take this\nand light" and reader.take_cues() == [a_match]
  expect not reader.can_fast_forward()
}

test "a word that had begun to appear comes back whole" {
  var reader = at_door(10)
  reader.tick(300ms)
  expect shown(reader) == "Nobody\ncome"
  change_box(edit reader, 30, 2)
  expect shown(reader) == "Nobody comes" and reader.phase is :typing
  reader.tick(60ms)
  expect shown(reader) == "Nobody comes h"
}

test "a page that has been turned doesn't come back" {
  var reader = at_this()
  change_box(edit reader, 30, 2)
  expect shown(reader) == "this" and reader.visible[0].x == 0
  _ = reader.press()
  expect shown(reader) == "this and light the lamp." and reader.take_cues() == [lamp]
  reader.tick(400ms)
  expect reader.press(0) == :picked(0)
  expect backlog_texts(reader)
    == ["Nobody comes here\nin a storm. Take", "this and light the lamp."]
}

test "a page that has been turned doesn't come back, even if none of the next has appeared" {
  var reader = at_door(18)
  _ = reader.press()
  turn(edit reader)
  change_box(edit reader, 60, 2)
  expect shown(reader) == "" and reader.phase is :typing
  reader.tick(30ms)
  expect shown(reader) == "t"
}

test "a box that's too narrow is refused, and a cue that's waiting outlasts a change" {
  var reader = at_door(18)
  _ = reader.press()
  before = copy reader
  expect change_box(edit reader, 0, 2) fails BadWidth { character: "N", width: 1, box_width: 0 }
  expect reader == before
  change_box(edit reader, 30, 2)
  expect shown(reader) == "Nobody comes here in a storm.\nTake " and reader.phase is :typing
  expect reader.take_cues() == [thunder]
}

test "a change of box between passages does nothing" {
  var reader = at_door(18)
  reader.close()
  before = copy reader
  change_box(edit reader, each(0, 30), 2)
  expect reader == before
}

fn at_hello() -> Reader<Look, Int> { reading([:text("Hello there")], ["Yes", "No"], 30, 2) }

test "a game may give the same box on every frame" {
  var reader = at_hello()
  for frame in 1..=46 {
    change_box(edit reader, 30, 2)
    reader.tick(16ms)
    if frame == 4 { expect shown(reader) == "He" }
    if frame == 10 { expect shown(reader) == "Hello" }
    expect (reader.phase is :typing) == (frame < 21)
    expect reader.can_pick() == (frame == 46)
  }

  change_box(edit reader, 30, 2)
  expect reader.press(0) == :picked(0)
}

test "typing stands still while the box keeps changing" {
  var reader = reading([:text("Hello there")], width: 30, lines: 2)
  for frame in 0..100 {
    change_box(edit reader, if frame % 2 == 0 { 31 } else { 30 }, 2)
    reader.tick(16ms)
    expect shown(reader) == ""
  }

  reader.tick(13ms)
  expect shown(reader) == ""
  reader.tick(1ms)
  expect shown(reader) == "H"
}

test "any other box or widths are a change, even if the lines stay the same" {
  (width, lines, each_width) = each((31, 2, 1), (30, 3, 1), (30, 2, 2))
  var reader = at_hello()
  reader.tick(70ms)
  expect shown(reader) == "He"
  reader.set_box(TextBox { width, lines }, (_, _) => each_width)
  expect shown(reader) == "Hello"
  reader.tick(29ms)
  expect shown(reader) == "Hello"
  reader.tick(1ms)
  expect shown(reader) == "Hello "
}

test "a new width for just one character is a change, even on a page that has been turned" {
  wider = each("N", " ", "p")
  var reader = at_this()
  reader.tick(29ms)
  reader.set_box(TextBox { width: 18, lines: 2 }, (text, _) => if text == wider { 2 } else { 1 })
  reader.tick(29ms)
  expect shown(reader) == "this"
}

test "a new width for just the last character is a change" {
  var reader = reading([:text("Hello there!")], width: 30, lines: 2)
  reader.tick(70ms)
  expect shown(reader) == "He"
  reader.set_box(TextBox { width: 30, lines: 2 }, (text, _) => if text == "!" { 2 } else { 1 })
  expect shown(reader) == "Hello"
}

test "the new widths are used, with each character's style" {
  var reader = reading([:text("a"), :styled(:bold, "b"), :text("c")])
  _ = reader.press()
  reader.set_box(TextBox { width: 40, lines: 1 }, (_, style) => if style is none { 7 } else { 9 })
  expect reader.visible.map(glyph => (glyph.x, glyph.width)) == [(0, 7), (7, 9), (16, 7)]
}

test "cues inside the rest of a word fall due, and its pauses are skipped" {
  var reader = reading([
    :text("a"),
    :pause(1s),
    :cue(1),
    :text("b"),
    :cue(2),
    :text("c"),
    :cue(3),
    :text(" d"),
  ])
  reader.tick(30ms)
  change_box(edit reader, 20, 1)
  expect shown(reader) == "abc" and reader.take_cues() == [1, 2]
  reader.tick(0s)
  expect reader.take_cues() == [3]
}

test "a word ends where a line may break" {
  (text, typed, expected) = each(
    ("well-known x", 1, "well-known"),
    ("so—no", 1, "so—"),
    ("雨雨。雨", 1, "雨"),
    ("雨雨。雨", 2, "雨雨。"),
    ("« oui » x", 2, "« oui »"),
    ("ab cd", 3, "ab "),
    ("  ab", 1, " "),
    ("ab\ncd", 1, "ab"),
    ("ab\ncd", 2, "ab"),
  )
  var reader = reading([:text(text)], width: 12, lines: 2)
  reader.tick(30ms * typed)
  change_box(edit reader, 20, 2)
  expect shown(reader) == expected
}

test "the rest of a word that's wider than the box comes back with its own page and cues" {
  var reader = reading([:text("abcdef"), :cue(1), :text("g hi")])
  reader.tick(30ms)
  change_box(edit reader, 5, 1)
  expect shown(reader) == "abcde" and reader.take_cues() == []
  turn(edit reader)
  reader.tick(0s)
  expect shown(reader) == "fg" and reader.take_cues() == [1]
}

test "typing goes on at the speed that an earlier page set" {
  var reader = reading([:speed(50), :text("first page second")])
  _ = reader.press()
  turn(edit reader)
  change_box(edit reader, 20, 1)
  reader.tick(119ms)
  expect shown(reader) == "s"
}

test "a pause that had run out isn't repeated, and one that hadn't starts afresh" {
  var reader = reading([:text("a "), :pause(1s), :pause(2s), :text("b")])
  reader.tick(60ms + 1s + 1999ms)
  change_box(edit reader, 20, 1)
  reader.tick(2029ms)
  expect shown(reader) == "a "
  reader.tick(1ms)
  expect shown(reader) == "a b"
}

test "a pause just after a word that came back whole is waited for in full" {
  parts: List<Part<Look, Int>> = [
    :text("No"),
    :pause(100ms),
    :text("body"),
    :pause(700ms),
    :text(" came"),
  ]
  var reader = reading(parts, width: 18, lines: 2)
  reader.tick(170ms)
  expect shown(reader) == "No"
  change_box(edit reader, 30, 2)
  expect shown(reader) == "Nobody"
  reader.tick(729ms)
  expect shown(reader) == "Nobody"
  reader.tick(1ms)
  expect shown(reader) == "Nobody "
}

test "the remainder skips its pauses, and takes none of its tick's time" {
  var reader = reading([:text("aaaaa b"), :pause(9s), :text(" "), :pause(9s), :text("cd")])
  reader.tick(240ms + 18s)
  change_box(edit reader, 5, 1)
  turn(edit reader)
  reader.tick(30ms)
  expect shown(reader) == "b c"
}

test "a second change of box remembers the first one's remainder, on either side of the turn" {
  var reader = at_door(18)
  _ = reader.press()
  change_box(edit reader, 10, 2)
  is_turned = each(false, true)
  if is_turned { turn(edit reader) }
  change_box(edit reader, 60, 1)
  expect shown(reader) == (if is_turned { "" } else { "Nobody comes here " }) + "in a storm. Take "
}

test "a finished page stays finished, even if a pause has moved on to it" {
  var reader = reading([:text("ab\n"), :pause(9s), :text("  cd")])
  _ = reader.press()
  change_box(edit reader, 3, 1)
  expect shown(reader) == "ab" and reader.phase is :page_finished
}

test "a page that's only finished for lack of room goes back to its pause when there's more" {
  var reader = reading([:text("aaa bbb"), :pause(9s), :cue(1)])
  reader.tick(1s)
  change_box(edit reader, 3, 1)
  change_box(edit reader, 10, 1)
  expect shown(reader) == "aaa bbb" and reader.phase is :typing and reader.take_cues() == []
}

test "a page that has just been filled is finished" {
  var reader = at_door(18)
  reader.tick(30ms * 15)
  change_box(edit reader, 10, 2)
  expect shown(reader) == "Nobody\ncomes here" and reader.phase is :page_finished
}

test "a passage with no text keeps its phase" {
  var reader = reading([])
  if each(false, true) { _ = reader.press() }
  phase = reader.phase
  change_box(edit reader, 20, 1)
  expect reader.phase == phase
}

test "a change of box starts the waits for a press and for automatic advance afresh" {
  var reader = reading([:text("Hello")])
  reader.set_pace(Pace { auto_per_glyph: 0s })
  reader.set_auto_advance(true)
  _ = reader.press()
  reader.tick(999ms)
  change_box(edit reader, 20, 1)
  expect reader.press() is :ignored
  reader.tick(999ms)
  expect reader.phase is :page_finished
  reader.tick(1ms)
  expect reader.phase is :idle
}

test "a change of box closes open choices, which then wait for a held button to come up" {
  var reader = reading([:text("Tea?")], ["Yes"])
  _ = reader.press()
  reader.tick(400ms)
  _ = reader.set_button(true)
  change_box(edit reader, 20, 1)
  reader.tick(1s)
  expect reader.phase is :before_choices
  _ = reader.set_button(false)
  reader.tick(400ms)
  expect reader.can_pick()
}

test "a smaller box doesn't shrink what has been seen" {
  var reader = at_door(18)
  _ = reader.press()
  seen = reader.seen()
  change_box(edit reader, 10, 2)
  change_box(edit reader, 6, 1)
  expect reader.seen() == seen
  reader.close()
  expect reader.seen() == seen and backlog_texts(reader) == ["Nobody"]
}

test "fast-forward goes on through a change, and stops in a remainder that's new" {
  var reader = at_door(18)
  reader.tick(30ms * 19)
  reader.close()
  reader.start(in_box(door(), 18, 2))
  reader.set_fast_forward(true)
  change_box(edit reader, 19, 2)
  expect reader.is_fast_forwarding
  _ = reader.press()
  change_box(edit reader, 10, 2)
  reader.set_fast_forward(true)
  reader.tick(50ms)
  expect shown(reader) == "" and reader.is_fast_forwarding
  reader.tick(0s)
  expect shown(reader) == "in a\nstorm." and not reader.is_fast_forwarding
  reader.tick(1h)
  expect reader.phase is :page_finished
}
