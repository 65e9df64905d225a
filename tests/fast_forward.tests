import dialogue { Pace, Part, Passage, Reader }
import ./helpers {
  Look, backlog_texts, fast_forward, having_read, in_box, reloaded, shown, started,
}

fn story() -> Passage<Look, Int> {
  Passage {
    id: "story",
    parts: [:cue(1), :text("first page "), :pause(9s), :cue(2), :text("second one third"), :cue(3)],
  }
}

test "seen text goes by a page at a time, with all of its cues" {
  var reader = having_read(story())
  reader.start(in_box(story()))
  reader.set_fast_forward(true)
  for page in ["first page", "second one", "third"] {
    reader.tick(1ms)
    reader.tick(49ms)
    expect shown(reader) == page
    reader.tick(1ms)
  }

  expect reader.phase is :idle and reader.take_cues() == [1, 2, 3]
  expect backlog_texts(reader) == ["first page", "second one", "third"]
}

test "the pace says how long fast-forward shows each page" {
  var reader = having_read(story())
  stay = each(5ms, 700ms)
  reader.set_pace(Pace { fast_forward_per_page: stay })
  reader.start(in_box(story()))
  reader.set_fast_forward(true)
  reader.tick(0s)
  reader.tick(stay - 1ms)
  expect shown(reader) == "first page"
  reader.tick(1ms)
  expect shown(reader) == ""
}

test "a press that finishes or turns a seen page leaves fast-forward on" {
  var reader = having_read(story())
  reader.set_pace(Pace { press_guard: 0s })
  reader.start(in_box(story()))
  reader.set_fast_forward(true)
  while reader.phase is not :idle {
    expect reader.press() is :finished_page and reader.is_fast_forwarding
    expect reader.press() is :advanced and reader.is_fast_forwarding
  }
}

test "a press that shows unseen text stops fast-forward, so that the page waits to be read" {
  var reader = started(story())
  reader.tick(120ms)
  reader.close()
  reader.start(in_box(story()))
  reader.set_fast_forward(true)
  expect reader.is_fast_forwarding and reader.press() is :finished_page
  reader.tick(1h)
  expect shown(reader) == "first page" and not reader.is_fast_forwarding
}

test "fast-forward goes on into a seen passage, and stops at any that's different" {
  var reader = having_read(story())
  reader.set_fast_forward(true)
  reader.start(in_box(story()))
  expect reader.is_fast_forwarding
  reader.close()
  reader.start(in_box(match each(0..3) {
    0 => Passage { ..story(), id: "other" }
    1 => Passage { ..story(), speaker: "Ida" }
    else => Passage { ..story(), parts: [:text("first page second two third")] }
  }))

  expect not reader.is_fast_forwarding and not reader.can_fast_forward()
}

test "a new style, cue or speed doesn't make the words unseen" {
  var reader = having_read(story())
  reader.start(in_box(Passage {
    ..story(),
    parts: [:speed(50), :styled(:bold, "first page second one third")],
  }))

  fast_forward(edit reader)
  expect reader.phase is :idle
}

test "new choices don't make the words unseen" {
  var reader = having_read(Passage { ..story(), choices: ["Yes", "No"] })
  choices: List<Text> = each([], ["No", "Yes"], ["Yes", "No", "Perhaps"])
  reader.start(in_box(Passage { ..story(), choices }))
  fast_forward(edit reader)
  expect reader.phase == if choices.is_empty() { :idle } else { :before_choices }
}

test "a word that changes in any kind of part makes the passage unseen" {
  var reader = having_read(Passage { id: "story", parts: [:text("Pay "), :styled(:bold, "10")] })
  parts: List<Part<Look, Int>> = each(
    [:text("Owe "), :styled(:bold, "10")],
    [:text("Pay "), :styled(:bold, "90")],
    [:text("pay "), :styled(:bold, "10")],
    [:text("Pay "), :styled(:bold, "10"), :text("0")],
    [:text("Pay "), :page_break, :styled(:bold, "10")],
  )
  reader.start(in_box(Passage { id: "story", parts }))
  expect not reader.can_fast_forward()
}

test "fast-forward stops at the first unseen character, even in a box of another size" {
  var reader = started(story())
  reader.tick(120ms)
  reader = reloaded(reader)
  reader.start(in_box(story(), 40))
  fast_forward(edit reader)
  expect shown(reader) == "firs" and reader.phase is :typing
  reader.tick(30ms)
  expect shown(reader) == "first"
}

test "fast-forward leaves the pause and the cue that lead in to an unseen page" {
  var reader = started(story())
  _ = reader.press()
  reader = reloaded(reader)
  reader.start(in_box(story()))
  fast_forward(edit reader)
  reader.tick(8s)
  expect backlog_texts(reader) == ["first page"]
    and shown(reader) == ""
    and reader.take_cues() == [1]
}

test "holding fast-forward over new text neither hurries that nor turns the page" {
  var reader = started(story())
  for frame in 1..=100 {
    reader.set_fast_forward(true)
    reader.tick(30ms)
    expect shown(reader) == "first page".first_bytes(frame)
  }
}

test "the text of a closed passage is still unseen" {
  var reader = started(story())
  reader.close()
  reader.start(in_box(story()))
  expect not reader.can_fast_forward()
}

test "fast-forward stops at choices, even ones that have been seen" {
  asking = Passage { ..story(), choices: ["Yes"] }
  var reader = having_read(asking)
  reader.start(in_box(asking))
  fast_forward(edit reader)
  expect shown(reader) == "third" and reader.phase is :before_choices
}

test "fast-forward runs through a passage with no text, even one that has never been played" {
  var reader = Reader<Look, Int>.new()
  reader.set_fast_forward(true)
  reader.start(in_box(Passage { id: "scene", parts: [:cue(1), :pause(5s), :cue(2)] }, 30, 2))
  reader.tick(0ms)
  expect reader.take_cues() == [1, 2] and reader.phase is :page_finished and shown(reader) == ""
  reader.tick(50ms)
  expect reader.phase is :idle and reader.is_fast_forwarding
}
