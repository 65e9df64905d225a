// Players' saves hold these keys, counts and formats, so none of them may ever change.

import bytes
import codec
import dialogue { Bookmark, Passage, Reader, Seen }
import json
import ./helpers {
  Look, at_this, backlog_texts, fast_forward, having_read, read_to_end, resume, shop, shown,
  started,
}

test "a passage is recorded under the key of its id, speaker and words" {
  passage = Passage<Look, Int> {
    id: "gate",
    speaker: "Ida",
    parts: [:speed(50), :text("He"), :cue(1), :pause(1s), :styled(:bold, "llo")],
    choices: ["Hi"],
  }

  var reader = started(passage, 9)
  _ = reader.press()
  seen = reader.seen()
  expect json.encode(seen) == `{"characters":{"61006e0a3459a614b75bab35e230c0ba":5}}`
  expect codec.hex(bytes.encode(seen))
    == "818c10625820363130303665306133343539613631346237356261623335653233306330626105"
  expect json.decode<Seen>(json.encode(seen)) == seen
  expect bytes.try_decode<Seen>(bytes.encode(seen)) == seen
}

test "a passage with filled-in pieces has one entry in the record, the same for any values" {
  reader = having_read(shop(each("Ada", "", "Mary Ann"), each("12", "1500")))
  expect json.encode(reader.seen())
    == `{"characters":{"076dec0f386247054ef44be6db4e79e5":200000032}}`
}

test "a saved bookmark has none of the story's text" {
  saved = at_this().bookmark()
  expect json.encode(saved)
    == `{"id":"door","key":"ec2ffd8cdbc28433bc136cf9bf24d31e","cue_count":3,`
      + `"progress":{"cues":2,"page_start":35,"characters":39,"pauses":0}}`
  expect codec.hex(bytes.encode(saved))
    == "844a53d85d4e8579a00344646f6f72858c10bc95c3a718e089e71827182300e002"
      + "58206563326666643863646263323834333362633133366366396266323464333165"
  expect bytes.try_decode<Bookmark>(bytes.encode(saved)) == saved
}

test "a record and a bookmark that were saved before text could be filled in mean what they did" {
  door = Passage<Look, Int> { id: "door", parts: [:text("Who are you?")] }
  record = json.decode<Seen>(`{"characters":{"6b0be6762f51494a4480aef9081a160d":12}}`)
  var reader = started(door, 18, 2, seen: record)
  reader.set_fast_forward(true)
  reader.tick(0ms)
  expect shown(reader) == "Who are you?" and reader.phase is :page_finished

  // The bookmark holds even if a patch has since marked some of the words.
  saved = json.decode<Bookmark>(
    `{"id":"door","key":"6b0be6762f51494a4480aef9081a160d","cue_count":0,`
      + `"progress":{"cues":0,"page_start":0,"characters":3,"pauses":0}}`
  )
  marked = Passage { ..door, parts: [:text("Who are "), :filled("you"), :text("?")] }
  reader = Reader<Look, Int>.new()
  expect resume(edit reader, saved, each(door, marked), 18) is :at_bookmark
  expect shown(reader) == "Who"
}

// These were saved when a page could end between a quote and its word.
test "a save from where a page no longer ends still loads, and loses no text" {
  (german, german_key) = ("„Aber ich wollte—“", "c6773f1f0c0927f96695eaede6c7b098")
  (chinese, chinese_key) = ("“你好。”“再见。”", "f3e8e876309f9a39c102595a4692a264")
  (text, key, width, place, count, pages) = each(
    (german, german_key, 17, `"page_start":0,"finished_at":17`, 17, "„Aber ich/wollte—“"),
    (german, german_key, 17, `"page_start":17`, 17, "“"),
    (chinese, chinese_key, 6, `"page_start":2,"finished_at":6`, 6, "好。”/“再/见。”"),
    (chinese, chinese_key, 6, `"page_start":6`, 6, "再/见。”"),
  )
  saved = json.decode<Bookmark>(
    `{"id":"quotes","key":"`
      + key
      + `","cue_count":0,"progress":{"cues":0,`
      + place
      + `,"characters":`
      + "{count}"
      + `,"pauses":0}}`
  )
  seen = json.decode<Seen>(`{"characters":{"` + key + `":` + "{count}" + `}}`)
  passage = Passage<Look, Int> { id: "quotes", parts: [:text(text)] }
  var reader = Reader<Look, Int>.new(seen: seen)
  expect resume(edit reader, saved, passage, width, 1) is :at_bookmark
  read_to_end(edit reader)
  expect backlog_texts(reader).join("/") == pages

  var again = started(passage, 30, seen: seen)
  fast_forward(edit again)
  expect shown(again).char_count() == count and text.starts_with(shown(again))
}
