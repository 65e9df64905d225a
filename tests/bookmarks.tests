import dialogue { BadBookmark, BadWidth, Bookmark, Busy, NoBookmark, Pace, Passage, Reader }
import json
import ./helpers {
  Look, a_match, at_door, at_this, backlog_texts, change_box, door, in_box, lamp, read_to_end,
  reading, resume, saved_place, shown, started, thunder, turn,
}

fn resumed(saved: Bookmark, passage: Passage<Look, Int>, width: Size) -> Reader<Look, Int> {
  var reader = Reader<Look, Int>.new()
  if resume(edit reader, saved, passage, width) is :from_top { panic("the words are the same") }
  reader
}

test "a new reader carries on from a bookmark, without the cues that were taken" {
  expect shown(at_this()) == "this"
  var reader = resumed(saved_place(at_this()), door(), 18)
  expect shown(reader) == "this" and reader.take_cues() == []
  read_to_end(edit reader)
  expect reader.take_cues() == [lamp] and backlog_texts(reader) == ["this and light the\nlamp."]
}

fn at_open_choices() -> Bookmark {
  var reader = at_door(30)
  _ = reader.press()
  reader.tick(400ms)
  if not reader.can_pick() { panic("the choices are open") }
  _ = reader.take_cues()
  saved_place(reader)
}

test "choices that were open come back, and have to open again" {
  var reader = resumed(at_open_choices(), door(), 30)
  expect shown(reader) == "Nobody comes here in a storm.\nTake this and light the lamp."
  expect reader.choices() == ["Yes", "No"] and reader.press(0) is :ignored
  reader.tick(400ms)
  expect reader.press(0) == :picked(0) and reader.take_cues() == []
}

test "choices that were open wait for the last page, if the game is loaded in a smaller box" {
  var reader = resumed(at_open_choices(), door(), 18)
  expect shown(reader) == "Nobody comes here\nin a storm. Take" and reader.phase is :page_finished
  expect reader.choices().is_empty()
  turn(edit reader)
  reader.tick(0s)
  expect reader.choices() == ["Yes", "No"] and reader.take_cues() == []
}

test "other words or another speaker start from the top, without the cues that were taken" {
  var reader = Reader<Look, Int>.new()
  patched = each(door("lantern"), Passage { ..door(), speaker: "Ida" })
  expect resume(edit reader, saved_place(at_this()), patched, 18) is :from_top
  expect shown(reader) == "" and reader.phase is :typing
  read_to_end(edit reader)
  expect reader.take_cues() == [lamp] and backlog_texts(reader)[0].starts_with("Nobody")
}

test "taken cues stay out of a passage that began again, even after another save or box" {
  var reader = Reader<Look, Int>.new()
  _ = resume(edit reader, saved_place(at_this()), door("lantern"), 18)
  change_box(edit reader, 10, 2)
  reader = resumed(saved_place(reader), door("lantern"), 30)
  reader.close()
  expect reader.take_cues() == [lamp]
}

test "cues are told apart by their order, wherever a patch has moved them" {
  words = "Nobody comes here in a storm. Take this and light the lamp."
  early = Passage { ..door(), parts: [:cue(7), :cue(8), :cue(9), :text(words)] }
  var reader = resumed(saved_place(at_this()), early, 18)
  expect shown(reader) == "this" and reader.take_cues() == [9]
  late = Passage { ..door(), parts: [:text(words), :cue(7), :cue(8), :cue(9)] }
  reader = resumed(saved_place(at_this()), late, 18)
  expect reader.take_cues() == []
  read_to_end(edit reader)
  expect reader.take_cues() == [9]
}

test "after a patch that adds a cue, only the old passage leaves out the cue that was taken" {
  passage = Passage<Look, Int> {
    id: "test",
    parts: [:text("Take this"), :cue(1), :text(" and go on.")],
  }

  var reader = started(passage, 30, 2)
  reader.tick(300ms)
  expect reader.take_cues() == [1]
  saved = saved_place(reader)

  patched = Passage { ..passage, parts: passage.parts + [:cue(2)] }
  reader = Reader<Look, Int>.new()
  expect resume(edit reader, saved, patched, 30) fails BadBookmark.different_cue_count
  reader.start(in_box(patched, 30, 2))
  expect reader.press() is :finished_page and reader.take_cues() == [1, 2]

  reader = Reader<Look, Int>.new()
  expect resume(edit reader, saved, passage, 30) is :at_bookmark
  expect reader.press() is :finished_page and reader.take_cues() == []
}

test "a finished page stays finished if a patch has added a pause to it" {
  var reader = reading([:text("Hello")])
  _ = reader.press()
  patched = Passage<Look, Int> { id: "test", parts: [:text("Hello"), :pause(9s)] }
  expect resumed(saved_place(reader), patched, 10).phase is :page_finished
}

test "each refusal to resume says why, and leaves the reader as it was" {
  saved = saved_place(at_this())
  var reader = at_door(30)
  read_to_end(edit reader)
  before = copy reader
  more_cues = Passage { ..door(), parts: door(each("lamp", "lantern")).parts + [:cue(4)] }
  expect resume(edit reader, saved, more_cues, 18) fails BadBookmark.different_cue_count
  expect resume(
    edit reader,
    saved,
    Passage { ..door(), id: "gate" },
    18,
  ) fails BadBookmark.different_id
  expect resume(edit reader, saved, door(), 0) fails BadWidth { box_width: 0, .. }
  expect reader == before and reader.phase is :idle

  var busy = at_door(18)
  expect resume(edit busy, saved, door(), 18) fails Busy {}
  expect busy == at_door(18)
}

test "a place that can't be in the passage is refused" {
  (field, damaged) = each(
    (`"cues":2`, `"cues":4`),
    (`"characters":39`, `"characters":60`),
    (`"page_start":35`, `"page_start":40`),
    (`"page_start":35`, `"page_start":35,"finished_at":34`),
    (`"page_start":35`, `"page_start":35,"finished_at":40`),
    (`"page_start":35,"characters":39`, `"page_start":59,"characters":59`),
  )
  saved = json.decode<Bookmark>(json.encode(at_this().bookmark()).replace(field, damaged))
  var reader = Reader<Look, Int>.new()
  expect resume(edit reader, saved, door(), 18) fails BadBookmark.impossible_place
  expect reader == Reader<Look, Int>.new()
}

test "a page can't start where only spaces are left" {
  passage = Passage<Look, Int> { id: "test", parts: [:text("Hi there   ")] }
  var reader = started(passage, 30, 2)
  place = each(7, 8, 9)
  saved = json.decode<Bookmark>(
    json.encode(reader.bookmark())
      .replace(`"page_start":0,"characters":0`, "\"page_start\":{place},\"characters\":{place}")
  )
  reader = Reader<Look, Int>.new()
  if place == 7 {
    expect resume(edit reader, saved, passage, 30) is :at_bookmark
    expect reader.press() is :finished_page and shown(reader) == "e"
  } else {
    expect resume(edit reader, saved, passage, 30) fails BadBookmark.impossible_place
  }
}

test "there's no bookmark between passages, or until a cue that's due has been taken" {
  expect Reader<Look, Int>.new().bookmark() fails NoBookmark.between_passages
  var reader = at_door(18)
  _ = reader.press()
  expect reader.bookmark() fails NoBookmark.cue_not_taken
  change_box(edit reader, 30, 2)
  expect reader.bookmark() fails NoBookmark.cue_not_taken
  expect reader.take_cues() == [thunder] and reader.bookmark().id == "door"
}

test "a bookmark remembers the remainder, on either side of the turn" {
  var reader = at_door(18)
  _ = reader.press()
  _ = reader.take_cues()
  change_box(edit reader, 10, 2)
  is_turned = each(false, true)
  if is_turned { turn(edit reader) }
  expect shown(resumed(saved_place(reader), door(), 60))
    == (if is_turned { "" } else { "Nobody comes here " }) + "in a storm. Take "
}

test "resuming keeps the settings, a held button, the backlog and cues that are waiting" {
  var reader = at_door(30)
  read_to_end(edit reader)
  reader.set_pace(Pace { per_character: 5ms })
  reader.set_auto_advance(true)
  _ = reader.set_button(true)
  _ = resume(edit reader, saved_place(at_this()), door(), 18)
  expect reader.pace.per_character == 5ms and reader.auto_advance and reader.picked is none
  expect reader.set_button(true) is :ignored and reader.backlog.size == 1
  expect reader.take_cues() == [thunder, a_match, lamp]
}

test "a new reader that's told of a held button before it resumes doesn't take it for a press" {
  passage = Passage<Look, Int> { id: "test", parts: [:text("Hello there")] }
  var reader = started(passage, 30, 2)
  reader.tick(60ms)
  saved = saved_place(reader)
  reader = Reader<Look, Int>.new()
  _ = reader.set_button(true)
  expect resume(edit reader, saved, passage, 30) is :at_bookmark and shown(reader) == "Hello"
  expect reader.set_button(true) is :ignored
  _ = reader.set_button(false)
  expect reader.set_button(true) is :finished_page
}

test "a bookmark makes nothing skippable, not even the pages before it" {
  var reader = Reader<Look, Int>.new()
  reader.set_fast_forward(true)
  _ = resume(edit reader, saved_place(at_this()), door(), 18)
  expect not reader.is_fast_forwarding and not reader.can_fast_forward()
  change_box(edit reader, 30, 2)
  read_to_end(edit reader)
  reader.start(in_box(door(), 18, 2))
  expect not reader.can_fast_forward()
}

test "a bookmark doesn't make a remainder seen that this player hasn't been shown" {
  var reader = resumed(at_open_choices(), door(), 18), honest = at_door(18)
  _ = honest.press()
  expect reader.seen() == honest.seen()
}

test "what's read after a bookmark is seen as usual, if the record was saved beside it" {
  var reader = Reader<Look, Int>.new(seen: at_this().seen())
  _ = resume(edit reader, saved_place(at_this()), door(), 18)
  expect not reader.can_fast_forward()
  read_to_end(edit reader)
  var unbroken = at_door(18)
  read_to_end(edit unbroken)
  expect reader.seen() == unbroken.seen()
}
