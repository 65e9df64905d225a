import dialogue { Bookmark, Passage, Reader, Seen }
import json
import ./helpers { Look, backlog_texts, in_box, read_to_end, resume, saved_place, shown, turn }

const bell = 1

fn shop(name: Str = "Ada", coins: Str = "12") -> Passage<Look, Int> {
  Passage {
    id: "shop",
    parts: [
      :text("Welcome back, "),
      :filled(name),
      :text(". You have "),
      :filled(coins),
      :text(" coins."),
      :cue(bell),
    ],
  }
}

test "a value is typed, wrapped and kept in the backlog like any other text" {
  var reader = Reader<Look, Int>.new()
  reader.start(in_box(shop(), 18, 2))
  reader.tick(570ms)
  expect shown(reader) == "Welcome back, A" and not reader.can_fast_forward()
  expect reader.press() is :finished_page and reader.take_cues() == [bell]
  expect shown(reader) == "Welcome back, Ada.\nYou have 12 coins." and not reader.can_fast_forward()
  turn(edit reader)
  expect reader.phase is :idle
  expect backlog_texts(reader) == ["Welcome back, Ada.\nYou have 12 coins."]
}

test "a word runs across a value, and only the value has its style" {
  passage = Passage<Look, Int> {
    id: "lamp",
    parts: [:text("It is "), :styled_filled(:bold, "Ada"), :text("'s lamp.")],
  }

  [page] = in_box(passage, 9, 3).pages() else panic("it has one page")
  expect dialogue.plain_text(page) == "It is\nAda's\nlamp."
  expect page.filter(glyph => glyph.style is :bold).map(glyph => glyph.text).join("") == "Ada"
}

test "a record and a bookmark that were saved before text could be filled in mean what they did" {
  door = Passage<Look, Int> { id: "door", parts: [:text("Who are you?")] }
  record = json.decode<Seen>(`{"characters":{"6b0be6762f51494a4480aef9081a160d":12}}`)
  var reader = Reader<Look, Int>.new(seen: record)
  reader.start(in_box(door, 18, 2))
  reader.set_fast_forward(true)
  reader.tick(0ms)
  expect shown(reader) == "Who are you?" and reader.phase is :page_finished

  // The bookmark holds even if a patch has since marked some of the words.
  saved = json.decode<Bookmark>(
    `{"id":"door","key":"6b0be6762f51494a4480aef9081a160d","cue_count":0,`
      + `"progress":{"cues":0,"page_start":0,"characters":3,"pauses":0}}`
  )
  marked = Passage { ..door, parts: [:text("Who are "), :filled("you"), :text("?")] }
  reader = Reader<Look, Int>.new()
  expect resume(edit reader, saved, each(door, marked), 18) is :at_bookmark
  expect shown(reader) == "Who"
}

test "a bookmark keeps its place with the same values, and starts from the top with others" {
  var reader = Reader<Look, Int>.new()
  reader.start(in_box(shop(), 18, 1))
  _ = reader.press()
  turn(edit reader)
  reader.tick(300ms)
  saved = saved_place(reader)

  reader = Reader<Look, Int>.new()
  expect resume(edit reader, saved, shop(), 18, 1) is :at_bookmark
  expect shown(reader) == "You have 12"

  reader = Reader<Look, Int>.new()
  expect resume(edit reader, saved, shop(each("Bob", "")), 18, 1) is :from_top
  read_to_end(edit reader)
  expect backlog_texts(reader)[0].starts_with("Welcome") and reader.take_cues() == [bell]
}
