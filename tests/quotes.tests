// Checks where a quote goes and where typing lingers, from the player's side.

import dialogue { Passage, Reader }
import ./helpers { Look, in_box }

fn saying(text: Str) -> Passage<Look, Int> { Passage { id: "quotes", parts: [:text(text)] } }

// Returns the pages, with a slash for each new line.
fn pages(text: Str, width: Size, lines: Size = 1) -> List<Text> {
  in_box(saying(text), width, lines)
    .pages()
    .map(page => dialogue.plain_text(page).replace("\n", "/"))
}

// Types the text on one line, and returns it with the milliseconds of each linger, as in <300>.
fn typed(text: Str) -> Text {
  var reader = Reader<Look, Int>.new(), result = ""
  reader.start(in_box(saying(text), max(80, 2 * text.size), 3))
  while reader.phase is :typing {
    count = reader.visible.size
    var ticks = 0
    while reader.visible.size == count {
      reader.tick(30ms)
      ticks += 1
    }

    if ticks > 1 { result += "<{30 * (ticks - 1)}>" }
    result += reader.visible[count].text
  }

  result
}

test "a quote straight after a long dash or an emoji closes that word" {
  expect pages("„Aber ich wollte—“", 17) == ["„Aber ich", "wollte—“"]
  expect pages("‚Aber ich wollte—‘", 17) == ["‚Aber ich", "wollte—‘"]
  expect pages("„Ich mag dich 😀“", 16) == ["„Ich mag dich", "😀“"]
  expect pages("»Aber ich wollte—« sagte er.", 9, 3) == ["»Aber ich/wollte—«/sagte er."]
  expect typed("„Ich wollte—“ sagte er") == "„Ich wollte—“<120> sagte er"
}

test "it doesn't if a word touches its other side" {
  expect pages("so—“no”", 5, 2) == ["so—/“no”"]
  expect pages("so—’tis", 5, 2) == ["so—/’tis"]
}

test "so French needs a no-break space after a quote that opens there" {
  expect pages("dit—«\u{a0}Oui\u{a0}»", 8) == ["dit—", "«\u{a0}Oui\u{a0}»"]
  expect pages("dit—« Oui »", 8) == ["dit—«", "Oui »"]
}
