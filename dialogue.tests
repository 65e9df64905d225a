import json

test "only the characters that were shown count as seen" {
  passage = Passage<Int, Int> { id: "gate", parts: [:text("Hello there")] }
  laid_out = Script.new(passage, TextBox { width: 5, lines: 1 }, (_, _) => 1)
  var reader = Reader<Int, Int>.new()
  reader.start(laid_out)
  expect reader.seen() == Seen.new()
  reader.tick(90ms)
  expect reader.seen().count(laid_out.seen_key) == 3
  reader.close()
  expect reader.seen().count(laid_out.seen_key) == 3
}

// Players' saves hold this key, so a change to what goes into it would make everything unseen.
test "a passage is saved under the key of its id, speaker and words" {
  passage = Passage<Int, Int> {
    id: "gate",
    speaker: "Ida",
    parts: [:speed(50), :text("He"), :cue(1), :pause(1s), :styled(7, "llo")],
    choices: ["Hi"],
  }

  var reader = Reader<Int, Int>.new()
  reader.start(Script.new(passage, TextBox { width: 9, lines: 1 }, (_, _) => 1))
  _ = reader.press()
  expect json.encode(reader.seen()) == `{"characters":{"61006e0a3459a614b75bab35e230c0ba":5}}`
}
