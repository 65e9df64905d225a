// Plays long games on a Reader and on a plain model of README.md and NOTES.md, and compares all
// that a game can see after each call. The model shares no code with the package. It only wraps at
// single spaces, in a box with one line, since wrap.tests covers the rest.

import dialogue { Busy, NoBookmark, Pace, Part, Passage, Phase, Press, Reader, Seen }
import json
import random { Rng }
import ./helpers { Look, change_box, in_box, resume, saved_place, shown, started }

type Linger = no | clause | sentence

// The break at a page's end is a character with no text. A space where the text runs on to
// the next page is wrapped, and takes no time.
type Event = character(Text, Int, Linger) | wrapped(Int, Linger) | pause(Duration) | cue(Int)

// Where a character is, whatever is filled in: the index of its part, and its number in that.
type Spot = (Int, Int)

// Every value's last character has this number, which is more than any value's length.
const end_of_value = 99

// This comes after every part, even an empty one at the very end.
const end_of_passage: Spot = (Int.max_value(), 0)

const values: List<Text> = ["", "v", "v w", "v v w"]

data Story { passage: Passage<Look, Int>, pages: List<List<Event>> }

// Stories with the same seed differ only in their values, which come from the other generator.
fn random_story(id: Text, seed: u64, edit filler: Rng) -> Story {
  var rng = random.new(seed)
  var parts = List<Part<Look, Int>>(), pages = List<List<Event>>(), speed = 100
  page_count = 1 + rng.below(3)
  for number in 1..=page_count {
    var page = List<Event>(), has_words = false
    for _ in 0..rng.below(6) {
      kind = rng.below(7)
      has_words = has_words or kind is 3 | 5 | 6
      match kind {
        0 => {
          parts.push(:cue(parts.size))
          page.push(:cue(parts.size - 1))
        }
        1 => {
          parts.push(:pause(70ms))
          page.push(:pause(70ms))
        }
        2 => {
          speed = [50, 100, 250][rng.below(3)]
          parts.push(:speed(speed))
        }
        3 => {
          (mark, linger) = [(".", Linger.sentence), (",", Linger.clause)][rng.below(2)]
          parts.push(:styled(:bold, "a{mark} b"))
          for text in ["a", mark, " ", "b"] {
            page.push(:character(text, speed, if text == " " { linger } else { :no }))
          }
        }
        4 => {
          value = values[filler.below(values.size)]
          parts.push(
            if filler.below(2) == 0 { :filled(value) } else { :styled_filled(:bold, value) }
          )
          for char in value.chars { page.push(:character("{char}", speed, :no)) }
        }
        else => {
          parts.push(:text("x"))
          page.push(:character("x", speed, :no))
        }
      }
    }

    // Only a passage's one page may have no text.
    if page_count > 1 and not has_words {
      parts.push(:text("y"))
      page.push(:character("y", speed, :no))
    }

    if number < page_count {
      parts.push(:page_break)
      page.push(:character("", speed, :no))
    }

    pages.push(page)
  }

  Story { passage: Passage { id, speaker: "Voice of {id}", parts }, pages }
}

fn spots_of(passage: Passage<Look, Int>) -> List<Spot> {
  var spots = List<Spot>()
  for index, part in passage.parts {
    match part {
      :text(text) | :styled(_, text) => for number in 1..=text.size { spots.push((index, number)) }
      :filled(value) | :styled_filled(_, value) => for number in 1..=value.size {
        spots.push((index, if number == value.size { end_of_value } else { number }))
      }
      :page_break => spots.push((index, 1))
      else => {}
    }
  }

  spots
}

fn text_of(events: [Event]) -> Text {
  events.map(event => if event is :character(text, _, _) { copy text } else { "" }).join("")
}

fn characters_in(events: [Event]) -> Int {
  events.count(event => event is :character(_, _, _) | :wrapped(_, _))
}

fn is_letter(event: Event) -> Bool { not text_of([event]).is_blank() }

// Returns where the letters that come next end.
fn end_of_word(events: [Event], start: Int) -> Int {
  var end = start
  for at in start..events.size {
    if is_letter(events[at]) { end = at + 1 } else if characters_in([events[at]]) == 1 { break }
  }

  end
}

fn paginate(events: [Event], width: Int) -> List<List<Event>> {
  var pages = List<List<Event>>(), page = List<Event>()
  for at, event in events {
    page.push(event)
    if event is :character(" ", speed, linger) | :wrapped(speed, linger) {
      _ = page.pop()
      word = text_of(events[at + 1..end_of_word(events, at + 1)])
      fits = text_of(page).size + 1 + word.size <= width
      page.push(if fits { :character(" ", speed, linger) } else { :wrapped(speed, linger) })
    }

    if page.last() is some(:character("", _, _) | :wrapped(_, _)) {
      pages.push(replace(edit page, []))
    }
  }

  pages + [page]
}

type Model {
  pace: Pace,
  is_auto: Bool = false,
  is_skipping: Bool = false,
  is_down: Bool = false,
  phase: Phase = :idle,
  passage: Passage<Look, Int>? = none,
  page: List<Event> = [],    // What's left of it.
  played: List<Event> = [],  // The rest of it, without its cues.
  later_pages: List<List<Event>> = [],
  coming_back: Int = 0,  // How many of the next events had appeared in another box.
  most_shown: Int = 0,
  has_reached_end: Bool = false,
  is_recorded: Bool = true,
  box: Text = "",
  box_size: (Int, Int) = (0, 0),  // Its width and lines.
  clock: Duration = 0s,
  shown: Int = 0,
  seen: Map<Text, Spot> = Map(),
  cues: List<Int> = [],
  backlog: List<Text> = [],
  picked: Int? = none,
}

fn Model.id(self) -> Text { @passage.map(passage => copy passage.id) else "" }
fn Model.speaker(self) -> Text { @passage.map(passage => copy passage.speaker) else "" }
fn Model.choices(self) -> List<Text> { @passage.map(passage => copy passage.choices) else [] }

fn Model.spots(self) -> List<Spot> { @passage.map(passage => spots_of(passage)) else [] }
fn Model.last_seen(self) -> Spot { @seen.get(@id()) else (0, 0) }
fn Model.characters_seen(self) -> Int { @spots().count(spot => spot <= @last_seen()) }

// How many more characters have been seen before. It's negative once new ones have been shown.
fn Model.seen_ahead(self) -> Int { @characters_seen() - @shown }

fn Model.can_skip(self) -> Bool {
  left = characters_in(@page) + @later_pages.sum(page => characters_in(page))
  match @phase {
    :idle => true
    :typing => @seen_ahead() > 0 or @seen_ahead() >= left
    :page_finished => @seen_ahead() >= 0
    :before_choices | :choosing => false
  }
}

fn Model.go(edit self, phase: Phase) { (@phase, @clock) = (phase, 0s) }

fn Model.start(edit self, story: Story, size: (Int, Int)) {
  (@passage, @picked) = (story.passage, none)
  @lay_out(story.pages.flat_map(page => page), size)
  @go(:typing)
}

fn Model.lay_out(edit self, events: [Event], size: (Int, Int)) {
  (@later_pages, @box_size) = (paginate(events, size.0), size)
  @page = @later_pages.remove(0)
}

fn Model.carry_on(edit self, size: (Int, Int)) {
  if @phase is :idle { return }
  events = @played + @page + @later_pages.flat_map(page => page)
  @coming_back += @played.size
  last = events[..@coming_back].last_where(event => characters_in([event]) == 1)
  if last is some(event) and is_letter(event) { @coming_back = end_of_word(events, @coming_back) }

  @shown -= characters_in(replace(edit @played, []))
  old_box = replace(edit @box, "")
  @lay_out(events, size)
  while @coming_back > 0 and not @page.is_empty() { @play_next() }
  is_full = not @box.is_empty() and characters_in(@page) == @page.size and text_of(@page) == ""
  has_more_text = (@box + text_of(@page)).size > old_box.size
  if is_full or (@phase is not :typing and not has_more_text) { @finish() } else { @go(:typing) }
}

// Saves the game and loads it in a new reader, with or without the record of what's been seen.
fn Model.reload(edit self, keeps_record: Bool, size: (Int, Int)) {
  @record()
  if not keeps_record { @seen = Map() }
  (@is_auto, @is_skipping, @is_down, @backlog, @most_shown) = (false, false, false, [], 0)
  @has_reached_end = false
  @is_recorded = @shown - characters_in(@played) <= @characters_seen()
  @carry_on(size)
}

fn Model.record(edit self) {
  reached: Spot = if @has_reached_end {
    end_of_passage
  } else {
    @spots().get(@most_shown - 1) else (0, 0)
  }

  if @is_recorded and reached > @last_seen() { @seen[@id()] = reached }
}

fn Model.wait_for(self, event: Event) -> Duration {
  if @coming_back > 0 { return 0s }
  match event {
    :character(text, speed, linger) => {
      extra = [0, @pace.clause_linger, @pace.sentence_linger][Int(linger)]
      @pace.per_character * (text.size + extra) * 100 / speed
    }
    :pause(wait) => wait
    :cue(_) | :wrapped(_, _) => 0s
  }
}

fn Model.play_next(edit self) {
  event = @page.remove(0)
  @box += text_of([event])
  @shown += characters_in([event])
  @most_shown = max(@most_shown, @shown)
  @coming_back = max(@coming_back - 1, 0)
  if event is :cue(cue) { @cues.push(cue) } else { @played.push(event) }
}

fn Model.finish(edit self) {
  while not @page.is_empty() { @play_next() }
  if @later_pages.is_empty() { @has_reached_end = true }
  is_asking = @later_pages.is_empty() and not @choices().is_empty()
  @go(if is_asking { :before_choices } else { :page_finished })
}

fn Model.turn(edit self, choice: Str = "-") {
  if not @box.is_empty() or choice != "-" { @backlog.push("{@id()}/{@speaker()}/{@box}/{choice}") }
  (@box, @played) = ("", [])
  if @later_pages.is_empty() {
    @record()
    (@passage, @shown, @most_shown, @coming_back, @is_recorded) = (none, 0, 0, 0, true)
    @has_reached_end = false
    @go(:idle)
  } else {
    @page = @later_pages.remove(0)
    @go(:typing)
  }
}

fn Model.close(edit self) {
  if @phase is :idle { return }
  for event in @page + @later_pages.flat_map(page => page) {
    if event is :cue(cue) { @cues.push(cue) }
  }

  (@page, @later_pages) = ([], [])
  @turn()
}

fn Model.tick(edit self, elapsed: Duration) {
  @clock += elapsed
  if @phase is :typing {
    if @is_skipping {
      while not @page.is_empty() and (@can_skip() or @coming_back > 0) { @play_next() }
      @clock = 0s
    } else {
      while not @page.is_empty() and @clock >= @wait_for(@page[0]) {
        @clock -= @wait_for(@page[0])
        @play_next()
      }
    }

    if @page.is_empty() { @finish() }
  } else if @phase is :page_finished {
    is_read = @is_auto and @clock >= @pace.auto_per_page + @pace.auto_per_glyph * @box.size
    if is_read or (@is_skipping and @clock >= @pace.fast_forward_per_page) { @turn() }
  } else if @phase is :before_choices {
    if @is_down { @clock = 0s } else if @clock >= @pace.choice_guard { @go(:choosing) }
  }
}

fn Model.press(edit self, highlighted: Int?) -> Press {
  if @phase is :typing {
    @finish()
    return :finished_page
  }

  if @phase is :page_finished and @clock >= @pace.press_guard {
    @turn()
    return :advanced
  }

  choices = @choices()
  if @phase is :choosing and highlighted is some(at) and choices.get(at) is some(choice) {
    @picked = at
    @turn(choice)
    return :picked(at)
  }

  if @phase is :before_choices { @clock = 0s }
  :ignored
}

// Times are round numbers, so that a wait often ends exactly on a tick.
fn random_time(edit rng: Rng) -> Duration { 10ms * [0, 1, 2, 3, 5, 10, 40][rng.below(7)] }

fn random_pace(edit rng: Rng) -> Pace {
  Pace {
    per_character: 10ms * rng.below(4),
    clause_linger: rng.below(4),
    sentence_linger: rng.below(8),
    press_guard: random_time(edit rng),
    choice_guard: random_time(edit rng),
    auto_per_page: random_time(edit rng),
    auto_per_glyph: 10ms * rng.below(3),
    fast_forward_per_page: random_time(edit rng),
  }
}

const answers: List<Text> = ["Yes", "No", "Why?"]

// What a game may do next, and how often it does that.
table Call         | weight: Size {
  start            | 6
  press            | 4
  set_button       | 4
  set_fast_forward | 2
  set_auto_advance | 1
  set_pace         | 1
  trim_backlog     | 1
  close            | 1
  load_record      | 1
  take_cues        | 4
  set_box          | 4
  load_bookmark    | 2
  tick             | 15
}

const calls: List<Call> = Call.all.flat_map(call => List.filled(call.weight, call))

fn call_both(edit reader: Reader<Look, Int>, edit model: Model, edit rng: Rng, seeds: [u64]) {
  highlighted = [none, some(-1), some(0), some(1), some(2)][rng.below(5)]
  is_on = rng.below(2) == 0

  // No word is wider than 6, and no page that the story asks for is wider than 30.
  (width, lines) = if rng.below(2) == 0 {
    (6 + rng.below(4), 1)
  } else {
    (30 + rng.below(9), 1 + rng.below(2))
  }

  match calls[rng.below(calls.size)] {
    :start => {
      number = rng.below(seeds.size)
      var story = random_story("scene {number}", seeds[number], edit rng)
      if is_on { story.passage.choices = copy answers[rng.below(3)..] }
      script = in_box(story.passage, width, lines)
      if model.phase is :idle {
        reader.start(script)
        model.start(story, (width, lines))
      } else {
        expect reader.start(script) fails Busy {}
      }
    }
    :press => expect reader.press(highlighted) == model.press(highlighted)
    :set_button => {
      expected: Press = if is_on and not model.is_down {
        model.press(highlighted)
      } else {
        :ignored
      }

      model.is_down = is_on
      expect reader.set_button(is_on, highlighted) == expected
    }
    :set_fast_forward => {
      reader.set_fast_forward(is_on)
      model.is_skipping = is_on
    }
    :set_auto_advance => {
      reader.set_auto_advance(is_on)
      model.is_auto = is_on
    }
    :set_pace => {
      model.pace = random_pace(edit rng)
      reader.set_pace(model.pace)
    }
    :trim_backlog => {
      keep = rng.below(4)
      reader.trim_backlog(keep)
      model.backlog = copy model.backlog.last_items(keep)
    }
    :close => {
      reader.close()
      model.close()
    }
    :load_record if is_on => {
      // The game is saved, perhaps partway through a passage, and loaded again.
      reader = Reader<Look, Int>.new(model.pace, json.decode<Seen>(json.encode(reader.seen())))
      model.close()
      model = Model { pace: model.pace, seen: model.seen }
    }
    :take_cues => expect reader.take_cues() == replace(edit model.cues, [])
    :set_box => {
      change_box(edit reader, width, lines)
      if (width, lines) != model.box_size { model.carry_on((width, lines)) }
    }
    :load_bookmark => if model.passage is none {
      expect reader.bookmark() fails NoBookmark.between_passages
    } else if not model.cues.is_empty() {
      expect reader.bookmark() fails NoBookmark.cue_not_taken
    } else {
      keeps_record = rng.below(8) > 0
      saved = saved_place(reader)
      reader =
        Reader<Look, Int>.new(model.pace, if keeps_record { reader.seen() } else { Seen.new() })
      passage = model.passage else panic("that was checked")
      expect resume(edit reader, saved, passage, width, lines) is :at_bookmark
      model.reload(keeps_record, (width, lines))
    }
    // Half of the draws of :load_record only let time pass.
    :tick | :load_record => {
      elapsed = random_time(edit rng)
      reader.tick(elapsed)
      model.tick(elapsed)
    }
  }

  model.is_skipping = model.is_skipping and model.can_skip()
}

fn expect_same(reader: Reader<Look, Int>, model: Model) {
  expect reader.phase == model.phase and shown(reader) == model.box
  expect reader.speaker() == model.speaker() and reader.picked == model.picked
  expect reader.pace == model.pace and reader.auto_advance == model.is_auto
  expect reader.is_fast_forwarding == model.is_skipping
  expect reader.can_fast_forward() == model.can_skip()
  expect reader.can_pick() == (model.phase is :choosing)
  has_choices = model.phase is :before_choices | :choosing
  expect reader.choices() == model.choices().filter(_ => has_choices)
  expect model.backlog == reader.backlog.map(
    page => "{page.id}/{page.speaker}/{dialogue.plain_text(page.glyphs)}/{page.choice else "-"}"
  )
}

test "a long game goes as the model says" (seed: u64) {
  var rng = random.new(seed)
  var model = Model { pace: random_pace(edit rng) }
  var reader = Reader<Look, Int>.new(model.pace)
  seeds = List.filled_by(3, _ => u64(rng.below(1_000_000_000)))
  for _ in 0..300 {
    call_both(edit reader, edit model, edit rng, seeds)
    expect_same(reader, model)
  }
}

// A long game seldom stops between two pauses in one word, so this stops at every moment in turn.
test "pauses are waited for as the model says, whenever the game is loaded or the box changed" {
  var parts = List<Part<Look, Int>>(), page = List<Event>()
  for char in "abc de".chars {
    parts.append([:text("{char}"), :pause(20ms), :pause(40ms)])
    page.append([:character("{char}", 100, :no), :pause(20ms), :pause(40ms)])
  }

  passage = Passage<Look, Int> { id: "pauses", parts }
  var reader = started(passage, 10), model = Model { pace: Pace {} }
  model.start(Story { passage, pages: [page] }, (10, 1))
  (moment, is_load) = (each(0..=54), each(false, true))
  for frame in 0..=60 {
    if frame == moment and is_load {
      saved = saved_place(reader)
      reader = Reader<Look, Int>.new(seen: reader.seen())
      _ = resume(edit reader, saved, passage, 20, 1)
      model.reload(true, (20, 1))
    } else if frame == moment {
      change_box(edit reader, 20, 1)
      model.carry_on((20, 1))
    }

    reader.tick(10ms)
    model.tick(10ms)
    expect_same(reader, model)
  }
}
