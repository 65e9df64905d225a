// Decides, before any of it is shown, on which page and line each character goes.

import ./measured { Measured }

// The width is in whatever unit the characters are measured in, such as pixels or terminal cells.
pub data TextBox { width: Size, lines: Size } where lines >= 1

// Where a character's left edge is on its page. Both count from 0.
pub data Place { x: Size, line: Size }

// A character that isn't drawn has no place. Those are the breaks, and the spaces at a line's end.
pub data Slot { place: Place? = none, ends_page: Bool = false }

// Returns a slot for each character. Every page has a letter, unless the text has none at all.
// The first page begins at `first`, and the characters before that get no place.
pub fn wrap(text: [Measured], box: TextBox, first: Size = 0) -> List<Slot> {
  require first <= text.size
  require every each in text { each.width <= box.width }

  claim never panics
  claim result.size == text.size
  claim every i in 0..text.size { is_inside(result[i].place, text[i].width, box) }
  claim every i in 0..first { result[i].place is none and not result[i].ends_page }
  claim every i in first..text.size {
    if text[i].character.kind is :letter { result[i].place is not none }
  }

  claim is_in_reading_order(text, result)

  // A word that fits the box is never split.
  claim every start in first..text.size {
    every end in start + 1..=text.size {
      if is_word(text, start, end) and total_width(text[start..end]) <= box.width {
        is_on_one_line(result, start, end)
      }
    }
  }

  var slots = List.filled(text.size, Slot {}), x = 0, line = 0
  var has_drawn = false, page_break: Size? = none

  // The spaces from here on wait to see whether a word follows them on their line.
  var done = first
  var at = first
  spec var page_start = 0
  while at < text.size {
    decreases text.size - at
    invariant slots.size == text.size and first <= done <= at <= text.size and 0 <= x <= box.width
    invariant every i in 0..first { slots[i].place is none and not slots[i].ends_page }
    invariant if has_drawn { first < done }
    invariant every i in 0..text.size { is_inside(slots[i].place, text[i].width, box) }
    invariant every i in first..at {
      if text[i].character.kind is :letter { slots[i].place is not none }
    }

    invariant 0 <= page_start <= done and is_in_reading_order(text, slots)
    invariant page_start == 0 or slots[page_start - 1].ends_page
    invariant every i in 0..text.size {
      if slots[i].place is some(place) {
        has_drawn
          and i < (page_break else done)
          and (i < page_start or page_break is not none or is_before(place, text[i].width, x, line))
      }
    }

    invariant if page_break is some(last) { max(first, page_start) <= last < done }

    invariant every start in first..at {
      every end in start + 1..=text.size {
        if is_word(text, start, end) and total_width(text[start..end]) <= box.width {
          end <= done and is_on_one_line(slots, start, end)
        }
      }
    }

    invariant every i in done..text.size { not slots[i].ends_page }
    invariant if page_break is some(last) { text[last].character.kind is :page_break }

    match text[at].character.kind {
      :space => {
        at += 1
        continue
      }
      :line_break => {
        (x, line) = (0, line + 1)
        at += 1
      }
      :page_break => {
        (x, line) = (0, 0)
        if has_drawn and page_break is none { page_break = at }
        at += 1
      }
      :letter => {
        (end, is_split) = word_end(text, at, box.width)
        if (is_split and x > 0) or not fits(text[done..end], box.width - x) {
          if x > 0 { (x, line) = (0, line + 1) }
          done = at
        }

        if page_break.take() is some(last) {
          slots[last].ends_page = true
          spec page_start = last + 1
        } else if line >= box.lines and has_drawn {
          slots[done - 1].ends_page = true
          spec page_start = done
        }

        if line >= box.lines { line = 0 }
        spec planned = slots
        for index in done..end {
          invariant slots.size == text.size
          invariant every i in 0..text.size {
            slots[i].ends_page == planned[i].ends_page
              and (if done <= i < index {
                slots[i].place is some(place) and place.line == line
              } else {
                slots[i].place == planned[i].place
              })
          }

          invariant 0 <= x and x + total_width(text[index..end]) <= box.width
          invariant every i in 0..text.size { is_inside(slots[i].place, text[i].width, box) }
          invariant every i in first..index {
            if text[i].character.kind is :letter { slots[i].place is not none }
          }

          invariant is_in_reading_order(text, slots)
          invariant page_start == 0 or slots[page_start - 1].ends_page
          invariant every i in 0..text.size {
            if slots[i].place is some(place) {
              i < index and (i < page_start or is_before(place, text[i].width, x, line))
            }
          }

          slots[index].place = Place { x, line }
          x += text[index].width
        }

        has_drawn = true
        at = end
      }
    }

    done = at
  }

  slots
}

// Returns where the word that begins at start ends, without the spaces after it. Of a word that's
// wider than the box, this takes as much as fits on one line, and says that it was split.
fn word_end(text: [Measured], start: Size, box_width: Size) -> (Size, Bool) {
  require start < text.size and text[start].width <= box_width

  claim start < result.0 <= text.size and total_width(text[start..result.0]) <= box_width

  claim every i in start + 1..result.0 { not parts_words(text, i) }
  claim every end in start + 1..=text.size {
    if is_word(text, start, end) and total_width(text[start..end]) <= box_width { result.0 == end }
  }

  var used: i128 = text[start].width, end = start + 1, last_resort: Size? = none
  for at in start + 1..text.size {
    invariant used == total_width(text[start..at])

    character = text[at].character
    if character.kind is :line_break | :page_break or character.break_before is :allowed { break }
    if character.break_before is :last_resort { last_resort = end }
    used += text[at].width
    if character.kind is :letter {
      if used > box_width { return (last_resort else end, true) }
      end = at + 1
    }
  }

  (end, false)
}

fn fits(text: [Measured], room: Size) -> Bool {
  claim result == (total_width(text) <= room)

  var left = room
  for each in text {
    if each.width > left { return false }
    left -= each.width
  }

  true
}

spec fn total_width(text: [Measured]) -> Int { text.sum(each => each.width) }

pub spec fn is_inside(place: Place?, width: Size, box: TextBox) -> Bool {
  if place is some(at) { at.x + width <= box.width and at.line < box.lines } else { true }
}

// Whether each character that's drawn comes after those before it on its page, and is clear of
// them.
spec fn is_in_reading_order(text: [Measured], slots: [Slot]) -> Bool {
  slots.size == text.size and every later in 0..text.size {
    every earlier in 0..later {
      if slots[earlier].place is some(first) and slots[later].place is some(second) {
        is_before(first, text[earlier].width, second.x, second.line)
          or any between in earlier..later { slots[between].ends_page }
      }
    }
  }
}

spec fn is_before(place: Place, width: Size, x: Int, line: Int) -> Bool {
  place.line < line or (place.line == line and place.x + width <= x)
}

// Whether these are all of one word, without the spaces around it.
spec fn is_word(text: [Measured], start: Int, end: Int) -> Bool {
  0 <= start < end <= text.size
    and text[start].character.kind is :letter
    and text[end - 1].character.kind is :letter
    and (every i in start + 1..end { not parts_words(text, i) })
    and (every before in 0..start {
      if text[before].character.kind is :letter {
        any i in before + 1..=start { parts_words(text, i) }
      }
    })
    and every after in end..text.size {
      if text[after].character.kind is :letter {
        any i in end..=after { parts_words(text, i) }
      }
    }
}

// Whether no word can run on into this character.
spec fn parts_words(text: [Measured], at: Int) -> Bool {
  0 <= at < text.size
    and (text[at].character.kind is :line_break | :page_break
      or text[at].character.break_before is :allowed)
}

spec fn is_on_one_line(slots: [Slot], start: Int, end: Int) -> Bool {
  0 <= start and end <= slots.size and every i in start + 1..end {
    slots[i - 1].place is some(left)
      and slots[i].place is some(right)
      and left.line == right.line
      and not slots[i - 1].ends_page
  }
}
