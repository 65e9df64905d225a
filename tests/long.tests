// Generated passages are short, so these are the only tests that would meet a hidden limit, or work
// that grows faster than the text.

import dialogue { Part, Passage, Reader }
import ./helpers {
  Look, backlog_texts, change_box, fast_forward, having_read, in_box, read_to_end, resume,
  saved_place,
}

test "a long run of marks or spaces is laid out in one pass" {
  set_time_limit(120s)
  text = " ".repeat(50_000)
    + each("", "雨")
    + each("—\"", "« ", "a« ", " »", "\"", "—“", "😀“", "🇩🇪« ", "雨——”", ",“", "\u{a0}", "\u{a0} ")
      .repeat(50_000)
  pages = in_box(Passage { id: "marks", parts: [:text(text)] }, 40).pages()
  drawn = pages.map(page => dialogue.plain_text(page)).join("")
  expect drawn.replace(" ", "") == text.replace(" ", "")
}

test "a very long passage keeps all of its letters and cues, and can then be skipped" {
  set_time_limit(120s)
  count = 70_000
  text = each("to, ", "a", "a-", "雨")
  parts = List<Part<Look, Int>>.filled_by(2 * count, at => if at % 2 == 0 {
    :text(text)
  } else {
    :cue(at / 2)
  })

  script = in_box(Passage { id: "long", parts }, 40)
  var reader = Reader<Look, Int>.new()
  for is_replay in [false, true] {
    reader.trim_backlog(0)
    reader.start(script)
    reader.set_fast_forward(true)
    expect reader.is_fast_forwarding == is_replay
    if is_replay {
      while reader.is_fast_forwarding and reader.phase is not :idle { reader.tick(1s) }
    } else {
      read_to_end(edit reader)
    }

    expect backlog_texts(reader).join("").replace(" ", "") == text.trim().repeat(count)
    expect reader.take_cues() == List.filled_by(count, at => at)
  }
}

test "a very long page comes back over many pages, after a change and a load" {
  set_time_limit(120s)
  count = 70_000
  text = each("to, ", "a")
  parts = List<Part<Look, Int>>.filled_by(2 * count, at => if at % 2 == 0 {
    :text(text)
  } else {
    :cue(at / 2)
  })

  passage = Passage<Look, Int> { id: "long", parts }
  var reader = Reader<Look, Int>.new()
  reader.start(in_box(passage, 40, count))
  _ = reader.press()
  change_box(edit reader, 30, 1)
  expect reader.take_cues().size == count
  saved = saved_place(reader)
  reader = Reader<Look, Int>.new()
  _ = resume(edit reader, saved, passage, 20, 1)
  read_to_end(edit reader)
  expect backlog_texts(reader).join("").replace(" ", "") == text.trim().repeat(count)
  expect reader.take_cues() == []
}

test "very many pieces, or one very long value, can be skipped with other values" {
  set_time_limit(120s)
  (count, value) = each((70_000, "Ada"), (1, "Ada".repeat(70_000)))
  var reader = having_read(roll_call(count, each("", "Bo")))
  reader.start(in_box(roll_call(count, value), 40))
  fast_forward(edit reader)
  expect reader.phase is :idle
  expect backlog_texts(reader).join("").replace(" ", "") == "{value},".repeat(count)
}

fn roll_call(count: Size, name: Str) -> Passage<Look, Int> {
  parts = List<Part<Look, Int>>.filled_by(2 * count, at => if at % 2 == 0 {
    :filled(name)
  } else {
    :text(", ")
  })

  Passage { id: "long", parts }
}
