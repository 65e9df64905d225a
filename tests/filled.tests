import dialogue { Passage, Reader }
import ./helpers { Look, backlog_texts, in_box, shown, turn }

const bell = 1

fn shop(name: Str = "Ada", coins: Str = "12") -> Passage<Look, Int> {
  Passage {
    id: "shop",
    parts: [
      :text("Welcome back, "),
      :filled(name),
      :text(". You have "),
      :filled(coins),
      :text(" coins."),
      :cue(bell),
    ],
  }
}

test "a value is typed, wrapped and kept in the backlog like any other text" {
  var reader = Reader<Look, Int>.new()
  reader.start(in_box(shop(), 18, 2))
  reader.tick(570ms)
  expect shown(reader) == "Welcome back, A" and not reader.can_fast_forward()
  expect reader.press() is :finished_page and reader.take_cues() == [bell]
  expect shown(reader) == "Welcome back, Ada.\nYou have 12 coins." and not reader.can_fast_forward()
  turn(edit reader)
  expect reader.phase is :idle
  expect backlog_texts(reader) == ["Welcome back, Ada.\nYou have 12 coins."]
}

test "a word runs across a value, and only the value has its style" {
  passage = Passage<Look, Int> {
    id: "lamp",
    parts: [:text("It is "), :styled_filled(:bold, "Ada"), :text("'s lamp.")],
  }

  [page] = in_box(passage, 9, 3).pages() else panic("it has one page")
  expect dialogue.plain_text(page) == "It is\nAda's\nlamp."
  expect page.filter(glyph => glyph.style is :bold).map(glyph => glyph.text).join("") == "Ada"
}
