import dialogue { Busy, Pace, Passage }
import ./helpers { backlog_texts, in_box, reading, shown }

test "characters appear one at a time, and time that's left over isn't lost" {
  var reader = reading([:text("Hello")])
  reader.tick(29ms)
  expect shown(reader) == ""
  reader.tick(1ms)
  expect shown(reader) == "H"
  reader.tick(75ms)
  reader.tick(15ms)
  expect shown(reader) == "Hell" and reader.phase is :typing
  reader.tick(30ms)
  expect shown(reader) == "Hello" and reader.phase is :page_finished
}

test "a speed is a share of the player's own" {
  var reader = reading([:speed(50), :text("a"), :speed(200), :text("bcd")])
  reader.set_pace(Pace { per_character: 100ms })
  reader.tick(199ms)
  expect shown(reader) == ""
  reader.tick(101ms)
  expect shown(reader) == "abc"
}

test "a cue between two pauses waits for the first" {
  var reader = reading([:cue(1), :text("a"), :pause(1s), :cue(2), :pause(1s), :text("b")])
  reader.tick(1029ms)
  expect reader.take_cues() == [1]
  reader.tick(1ms)
  expect reader.take_cues() == [2] and reader.take_cues() == []
  reader.tick(1029ms)
  expect shown(reader) == "a"
}

test "a page is finished as soon as its last letter appears" {
  var reader = reading([:text("eight ten   more")])
  reader.tick(270ms)
  expect shown(reader) == "eight ten" and reader.phase is :page_finished
}

test "a press finishes the page, and fires that page's cues only" {
  var reader = reading([:text("a"), :cue(1), :pause(9s), :cue(2), :page_break, :cue(3), :text("b")])
  expect reader.press() is :finished_page
  expect shown(reader) == "a" and reader.take_cues() == [1, 2]
}

test "presses finish and turn each page, and then end the passage" {
  var reader = reading([:text("first page second")])
  for page in ["first page", "second"] {
    expect reader.press() is :finished_page and shown(reader) == page
    reader.tick(150ms)
    expect reader.press() is :advanced and shown(reader) == ""
  }

  expect reader.phase is :idle and reader.press() is :ignored
}

test "a press that comes just as the page finishes doesn't turn it, even after a long frame" {
  var reader = reading([:text("Hello")])
  reader.tick(each(150ms, 24h))
  expect reader.press() is :ignored
  reader.tick(149ms)
  expect reader.press() is :ignored
  reader.tick(1ms)
  expect reader.press() is :advanced
}

test "a button that's held from the last passage does nothing to the next" {
  var reader = reading([:text("Hello")])
  for _ in 0..2 { reader.tick(1s) }
  expect reader.set_button(true) is :advanced
  reader.start(in_box(Passage { id: "next", parts: [:text("Again")] }))
  expect reader.set_button(true) is :ignored and shown(reader) == ""
  expect reader.set_button(false) is :ignored and reader.set_button(true) is :finished_page
}

test "a passage can't be started over another, and cues that weren't taken wait their turn" {
  var reader = reading([:text("a"), :cue(1)])
  next = in_box(Passage { id: "next", speaker: "Ida", parts: [:cue(2)] })
  expect reader.start(next) fails Busy {}
  _ = reader.press()
  reader.tick(1s)
  _ = reader.press()
  reader.start(next)
  reader.tick(0s)
  expect reader.speaker() == "Ida" and reader.take_cues() == [1, 2]
}

test "typing lingers after punctuation, though not before a cue that's on it" {
  var reader = reading([:text("A."), :cue(1), :text(" B, C.")])
  reader.tick(60ms)
  expect shown(reader) == "A." and reader.take_cues() == [1]
  reader.tick(329ms)
  expect shown(reader) == "A."
  reader.tick(1ms + 60ms + 149ms)
  expect shown(reader) == "A. B,"
  reader.tick(1ms + 60ms)
  expect reader.phase is :page_finished
}

test "lingering follows the pace and the speed" {
  var reader = reading([:speed(50), :text("A. B"), :speed(200), :text(", C")])
  reader.set_pace(Pace { per_character: 100ms, sentence_linger: 7, clause_linger: 2 })
  reader.tick(400ms)
  for (wait, before, after) in [
    (1600ms, "A.", "A. "),
    (200ms, "A. ", "A. B"),
    (50ms, "A. B", "A. B,"),
    (150ms, "A. B,", "A. B, "),
  ] {
    reader.tick(wait - 1ms)
    expect shown(reader) == before
    reader.tick(1ms)
    expect shown(reader) == after
  }
}

test "a pause follows neither the pace nor the speed" {
  var reader = reading([:speed(each(25, 400)), :pause(1s), :cue(1)])
  reader.set_pace(Pace { per_character: 0s })
  reader.tick(999ms)
  expect reader.take_cues() == []
  reader.tick(1ms)
  expect reader.take_cues() == [1]
}

test "with no time for a character, a page appears at once" {
  var reader = reading([:text("Oh, no. Go")])
  reader.set_pace(Pace { per_character: 0s })
  reader.tick(0s)
  expect shown(reader) == "Oh, no. Go"
}

test "closing a passage fires the rest of its cues once, and shows no more of it" {
  var reader =
    reading([:cue(1), :text("Hello"), :cue(2), :page_break, :text("there"), :cue(3)], ["Hi"])
  reader.tick(60ms)
  expect reader.take_cues() == [1]
  reader.close()
  reader.close()
  expect reader.take_cues() == [2, 3] and reader.phase is :idle and reader.picked is none
  expect shown(reader) == "" and backlog_texts(reader) == ["He"]
}

test "the longest times and the most extreme speeds don't overflow" {
  forever_and_a_day = Duration.from_ms(Int.max_value())
  var reader =
    reading([:speed(each(1, Int.max_value())), :text("A. B"), :pause(forever_and_a_day), :cue(1)])
  reader.set_pace(Pace {
    per_character: forever_and_a_day,
    sentence_linger: 1 << 48,
    auto_per_glyph: forever_and_a_day,
  })

  reader.set_auto_advance(true)
  for _ in 0..9 { reader.tick(forever_and_a_day) }
  expect backlog_texts(reader) == ["A. B"] and reader.take_cues() == [1]
}
