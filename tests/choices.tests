import dialogue { Pace, Passage, Reader }
import ./helpers { Look, in_box, reading, shown }

fn asking() -> Reader<Look, Int> { reading([:text("Tea?")], ["Yes", "No"]) }

test "choices come with the last page, and open a moment later" {
  var reader = reading([:text("Come in. Some tea?")], ["Yes", "No"])
  _ = reader.press(0)
  expect reader.choices().is_empty()
  reader.tick(1s)
  expect reader.press(0) is :advanced and reader.press(0) is :finished_page
  reader.tick(399ms)
  expect reader.choices() == ["Yes", "No"] and not reader.can_pick()
  reader.tick(1ms)
  expect reader.can_pick() and shown(reader) == "Some tea?"
  expect reader.press(1) == :picked(1)
  expect reader.phase is :idle and reader.picked == 1 and reader.choices().is_empty()
  reader.start(in_box(Passage { id: "next", parts: [] }))
  expect reader.picked is none
}

test "a press on no choice is ignored" {
  var reader = asking()
  _ = reader.press()
  reader.tick(1s)
  expect reader.press(each(none, some(-1), some(2))) is :ignored and reader.can_pick()
}

test "hammering the button never picks a choice" {
  var reader = asking()
  for _ in 0..100 {
    reader.tick(200ms)
    expect reader.press(0) is not :picked(_)
  }

  reader.tick(400ms)
  expect reader.press(0) == :picked(0)
}

test "a long frame can't both finish the page and open the choices" {
  var reader = asking()
  reader.tick(24h)
  expect reader.press(0) is :ignored
}

test "with a choice guard of 0, the choices wait for another frame" {
  var reader = asking()
  reader.set_pace(Pace { choice_guard: 0s })
  expect reader.press(0) is :finished_page and reader.press(0) is :ignored
  reader.tick(16ms)
  expect reader.press(0) == :picked(0)
}

test "a button that's held is one press, and letting it go on a choice doesn't pick that" {
  var reader = asking()
  expect reader.set_button(true, 0) is :finished_page
  for _ in 0..10 {
    reader.tick(1s)
    expect reader.set_button(true, 0) is :ignored
  }

  // A game's own menu may report a click when the button comes up.
  expect reader.set_button(false, 0) is :ignored and reader.press(0) is :ignored
  reader.tick(400ms)
  expect reader.set_button(true, 0) == :picked(0)
}
