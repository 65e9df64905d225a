import dialogue { Part, Passage, Reader }
import ./helpers {
  Look, backlog_texts, bell, change_box, fast_forward, having_read, in_box, read_to_end, reading,
  reloaded, resume, saved_place, shop, shown, started, turn,
}

test "a value is typed, wrapped and kept in the backlog like any other text" {
  var reader = started(shop(), 18, 2)
  reader.tick(570ms)
  expect shown(reader) == "Welcome back, A" and not reader.can_fast_forward()
  expect reader.press() is :finished_page and reader.take_cues() == [bell]
  expect shown(reader) == "Welcome back, Ada.\nYou have 12 coins." and not reader.can_fast_forward()
  turn(edit reader)
  expect reader.phase is :idle
  expect backlog_texts(reader) == ["Welcome back, Ada.\nYou have 12 coins."]
}

test "a word runs across a value, and only the value has its style" {
  passage = Passage<Look, Int> {
    id: "lamp",
    parts: [:text("It is "), :styled_filled(:bold, "Ada"), :text("'s lamp.")],
  }

  [page] = in_box(passage, 9, 3).pages() else panic("it has one page")
  expect dialogue.plain_text(page) == "It is\nAda's\nlamp."
  expect page.filter(glyph => glyph.style is :bold).map(glyph => glyph.text).join("") == "Ada"
}

test "a bookmark keeps its place with the same values, and starts from the top with others" {
  var reader = started(shop(), 18, 1)
  _ = reader.press()
  turn(edit reader)
  reader.tick(300ms)
  saved = saved_place(reader)

  reader = Reader<Look, Int>.new()
  expect resume(edit reader, saved, shop(), 18, 1) is :at_bookmark
  expect shown(reader) == "You have 12"

  reader = Reader<Look, Int>.new()
  expect resume(edit reader, saved, shop(each("Bob", "")), 18, 1) is :from_top
  read_to_end(edit reader)
  expect backlog_texts(reader)[0].starts_with("Welcome") and reader.take_cues() == [bell]
}

fn after_shop() -> Reader<Look, Int> {
  var reader = started(shop(), 18, 2)
  read_to_end(edit reader)
  _ = reader.take_cues()
  reader
}

test "fast-forward runs through new values, and the record stays as it was" {
  var reader = after_shop()
  reader.start(in_box(shop("Bartholomew", "1500"), 18, 2))
  reader.set_fast_forward(true)
  reader.tick(0ms)
  expect shown(reader) == "Welcome back,\nBartholomew. You" and reader.take_cues() == []
  reader.tick(50ms)
  reader.tick(0ms)
  expect shown(reader) == "have 1500 coins." and reader.take_cues() == [bell]
  reader.tick(50ms)
  expect reader.phase is :idle and reader.is_fast_forwarding
  expect reader.seen() == after_shop().seen()
}

test "fast-forward runs through an empty value, with a record that has been saved" {
  var reader = reloaded(after_shop())
  reader.start(in_box(shop("", "0"), 18, 2))
  reader.set_fast_forward(true)
  reader.tick(0ms)
  expect shown(reader) == "Welcome back, .\nYou have 0 coins." and reader.take_cues() == [bell]
}

test "other words, another id or speaker, or other pieces are unseen" {
  (hello, have, coins) = (shop().parts[0], shop().parts[2], shop().parts[4])
  parts: List<Part<Look, Int>> = each(
    [hello, :filled("Ada"), have, :filled("12"), :text(" gems.")],
    [hello, :filled("Ada"), have, :text("12"), coins],
    [hello, :text("Ada"), have, :text("12"), coins],
    [hello, have, coins],
    [:filled("Ada"), hello, have, :filled("12"), coins],
    [hello, :filled("Ada"), have, :filled("1"), :filled("2"), coins],
    [hello, :filled("Ada"), have, :filled("12"), coins, :filled("")],
  )
  for other in [
    Passage { ..shop(), parts: parts + [:cue(bell)] },
    Passage { ..shop(), id: "inn" },
    Passage { ..shop(), speaker: "Keeper" },
  ] {
    var reader = after_shop()
    reader.start(in_box(other, 18, 2))
    reader.set_fast_forward(true)
    expect not reader.is_fast_forwarding
  }
}

test "marking a piece makes a passage unseen, but styling one doesn't" {
  var reader = having_read(Passage { id: "hi", parts: [:text("Hi Ada")] })
  reader.start(in_box(Passage { id: "hi", parts: [:text("Hi "), :filled("Ada")] }))
  expect not reader.can_fast_forward()
  read_to_end(edit reader)
  parts: List<Part<Look, Int>> = [:text("H"), :cue(1), :text("i "), :styled_filled(:bold, "Bo")]
  reader.start(in_box(Passage { id: "hi", parts }))
  fast_forward(edit reader)
  expect reader.phase is :idle
}

// Returns what fast-forward gets through of these parts, given all that this reader has shown.
fn skippable(reader: Reader<Look, Int>, parts: List<Part<Look, Int>>) -> Text {
  var again = reloaded(reader)
  again.start(in_box(Passage { id: "test", parts }, 80))
  fast_forward(edit again)
  backlog_texts(again).join("") + shown(again)
}

fn greeting(name: Str) -> List<Part<Look, Int>> { [:text("Hi "), :filled(name), :text(", go")] }

test "fast-forward stops at the same place among the other words, whatever is filled in" {
  (typed, expected) = each((0, ""), (3, "Hi "), (6, "Hi NAME"), (7, "Hi NAME,"))
  var reader = reading(greeting("Ada"))
  reader.tick(30ms * typed)
  name = each("Ada", "B", "Bartholomew", "")
  expect skippable(reader, greeting(name)) == expected.replace("NAME", name)
}

test "if a value was cut short, fast-forward goes as far into another, but never to its end" {
  var reader = reading(greeting("Barty"))
  reader.tick(210ms)
  expect shown(reader) == "Hi Bart"
  (name, expected) = each(("Barty", "Bart"), ("Alexandra", "Alex"), ("Ada", "Ad"), ("", ""))
  expect skippable(reader, greeting(name)) == "Hi " + expected
}

test "an empty piece is seen once the character after it is" {
  var reader = reading(greeting(""))
  reader.tick(90ms)
  expect skippable(reader, greeting("Ada")) == "Hi "
  reader.tick(30ms)
  expect skippable(reader, greeting("Ada")) == "Hi Ada,"
}

test "an empty piece at the very end is seen once the last page is finished, even an empty page" {
  front = each("", "Hi")
  var reader = reading([:text(front), :pause(1s), :filled("")])
  reader.tick(60ms)
  expect skippable(reader, [:text(front), :filled("Ada")]) == front
  reader.tick(1s)
  expect skippable(reader, [:text(front), :filled("Ada")]) == front + "Ada"
}

test "a value that joins the character beside it doesn't move the place" {
  var reader = reading([:text("e"), :filled(""), :text("\u{301}xy")])
  reader.tick(60ms)
  expect shown(reader) == "e\u{301}x"
  expect skippable(reader, [:text("e"), :filled("-"), :text("\u{301}xy")]) == "e-\u{301}x"
  expect skippable(reader, [:text("e"), :filled("\n"), :text("\u{301}xy")]) == "e\u{301}x"
}

test "a load or a change of box in the middle of a value loses nothing of what's seen" {
  parts: List<Part<Look, Int>> = [:filled("Mary Ann of Ely"), :text(" came")]
  var reader = reading(parts)
  _ = reader.press()
  turn(edit reader)
  saved = saved_place(reader)
  change_box(edit reader, 4, 1)
  keeps_record = each(true, false)
  reader = if keeps_record { reloaded(reader) } else { Reader<Look, Int>.new() }
  expect resume(edit reader, saved, Passage { id: "test", parts }, 10) is :at_bookmark
  read_to_end(edit reader)
  expect backlog_texts(reader) == ["of Ely\ncame"]

  // Without the record, the bookmark doesn't vouch for the page before it.
  expect skippable(reader, [:filled("Bo"), :text(" came")])
    == if keeps_record { "Bo came" } else { "" }
}

test "a bookmark doesn't vouch for a page in the middle of a value" {
  parts: List<Part<Look, Int>> = [:filled("Mary Ann Elizabeth Josephine"), :text(" came")]
  var reader = reading(parts)
  _ = reader.press()
  var behind = reloaded(reader)
  turn(edit reader)
  _ = reader.press()
  turn(edit reader)
  _ = resume(edit behind, saved_place(reader), Passage { id: "test", parts }, 10)
  read_to_end(edit behind)
  expect skippable(behind, parts) == "Mary Ann "
}
