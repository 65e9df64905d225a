test "only the characters that were shown count as seen" {
  passage = Passage<Int, Int> { id: "gate", parts: [:text("Hello there")] }
  laid_out = Script.new(passage, TextBox { width: 5, lines: 1 }, (_, _) => 1)
  var reader = Reader<Int, Int>.new()
  reader.start(laid_out)
  expect reader.seen() == Seen.new()
  reader.tick(90ms)
  expect reader.seen().count(laid_out.seen_key) == 3
  reader.close()
  expect reader.seen().count(laid_out.seen_key) == 3
}
