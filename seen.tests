test "reading less of a passage doesn't forget the rest" {
  var seen = Seen.new()
  seen.record("a", 9)
  seen.record("a", 2)
  expect seen.count("a") == 9 and seen.count("b") == 0
}
