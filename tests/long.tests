// Generated passages are short, so these are the only tests that would meet a hidden limit, or work
// that grows faster than the text.

import dialogue { Part, Passage, Reader }
import ./helpers {
  Look, backlog_texts, change_box, fast_forward, having_read, in_box, read_to_end, resume,
  saved_place, started,
}

// Returns a passage that has that many pairs of parts.
fn alternating(
  count: Size,
  first: Part<Look, Int>,
  second: fn(Int) -> Part<Look, Int>,
) -> Passage<Look, Int> {
  var parts = List<Part<Look, Int>>()
  for number in 0..count { parts.append([first, second(number)]) }
  Passage { id: "long", parts }
}

fn with_cues(count: Size, text: Str) -> Passage<Look, Int> {
  alternating(count, :text(text), number => :cue(number))
}

fn roll_call(count: Size, name: Str) -> Passage<Look, Int> {
  alternating(count, :filled(name), _ => :text(", "))
}

test "a long run of marks or spaces is laid out in one pass" {
  set_time_limit(120s)
  text = " ".repeat(50_000)
    + each("", "雨")
    + each("—\"", "« ", "a« ", " »", "\"", "—“", "😀“", "🇩🇪« ", "雨——”", ",“", "\u{a0}", "\u{a0} ")
      .repeat(50_000)
  pages = in_box(Passage { id: "marks", parts: [:text(text)] }, 40).pages()
  drawn = pages.map(page => dialogue.plain_text(page)).join("")
  expect drawn.replace(" ", "") == text.replace(" ", "")
}

test "a very long passage keeps all of its letters and cues, and can then be skipped" {
  set_time_limit(120s)
  count = 70_000
  text = each("to, ", "a", "a-", "雨")
  script = in_box(with_cues(count, text), 40)
  var reader = Reader<Look, Int>.new()
  for is_replay in [false, true] {
    reader.trim_backlog(0)
    reader.start(script)
    reader.set_fast_forward(true)
    expect reader.is_fast_forwarding == is_replay
    if is_replay { fast_forward(edit reader) } else { read_to_end(edit reader) }
    expect backlog_texts(reader).join("").replace(" ", "") == text.trim().repeat(count)
    expect reader.take_cues() == List.filled_by(count, at => at)
  }
}

test "a very long page comes back over many pages, after a change and a load" {
  set_time_limit(120s)
  count = 70_000
  text = each("to, ", "a")
  passage = with_cues(count, text)
  var reader = started(passage, 40, count)
  _ = reader.press()
  change_box(edit reader, 30, 1)
  expect reader.take_cues().size == count
  saved = saved_place(reader)
  reader = Reader<Look, Int>.new()
  _ = resume(edit reader, saved, passage, 20, 1)
  read_to_end(edit reader)
  expect backlog_texts(reader).join("").replace(" ", "") == text.trim().repeat(count)
  expect reader.take_cues() == []
}

test "very many pieces, or one very long value, can be skipped with other values" {
  set_time_limit(120s)
  (count, value) = each((70_000, "Ada"), (1, "Ada".repeat(70_000)))
  var reader = having_read(roll_call(count, each("", "Bo")))
  reader.start(in_box(roll_call(count, value), 40))
  fast_forward(edit reader)
  expect reader.phase is :idle
  expect backlog_texts(reader).join("").replace(" ", "") == "{value},".repeat(count)
}
