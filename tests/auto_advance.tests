import dialogue { Pace, Passage }
import ./helpers { in_box, reading, shown }

test "a page turns by itself, and a longer one stays longer" {
  var reader = reading([:text("first page end")])
  reader.set_auto_advance(true)
  for (page, stay) in [("first page", 1300ms), ("end", 1090ms)] {
    reader.tick(1s)
    reader.tick(stay - 1ms)
    expect shown(reader) == page
    reader.tick(1ms)
    expect shown(reader) == ""
  }

  expect reader.phase is :idle
}

test "the pace says how long a page stays" {
  var reader = reading([:text("Hello")])
  reader.set_pace(Pace { auto_per_page: 4s, auto_per_glyph: 7ms })
  reader.set_auto_advance(true)
  _ = reader.press()
  reader.tick(4034ms)
  expect shown(reader) == "Hello"
  reader.tick(1ms)
  expect reader.phase is :idle
}

test "a game that was suspended doesn't miss a page" {
  var reader = reading([:text("first page end")])
  reader.set_auto_advance(true)
  for page in ["first page", "", "end"] {
    reader.tick(24h)
    expect shown(reader) == page
  }
}

test "a page waits while automatic advance is off" {
  var reader = reading([:text("Hello")])
  for _ in 0..3 { reader.tick(1h) }
  expect shown(reader) == "Hello"
  reader.set_auto_advance(true)
  reader.tick(16ms)
  expect reader.phase is :idle
}

test "automatic advance waits at choices" {
  var reader = reading([:text("Tea?")], ["Yes"])
  reader.set_auto_advance(true)
  for _ in 0..9 { reader.tick(1h) }
  expect reader.can_pick() and reader.picked is none
}

test "automatic advance stays on when a passage is closed" {
  var reader = reading([:text("Hello")])
  reader.set_auto_advance(true)
  reader.close()
  reader.start(in_box(Passage { id: "next", parts: [:text("Again")] }))
  for _ in 0..2 { reader.tick(1h) }
  expect reader.auto_advance and reader.phase is :idle
}
