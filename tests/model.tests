// Plays long games on a Reader and on a plain model of README.md and NOTES.md, and compares all
// that a game can see after each call. The model shares no code with the package. Its passages say
// where their pages end, since wrap.tests covers wrapping.

import dialogue { Busy, Pace, Part, Passage, Phase, Press, Reader, Seen }
import json
import random { Rng }
import ./helpers { Look, in_box, shown }

type Linger = no | clause | sentence

// The break at a page's end is a character with no text.
type Event = character(Text, Int, Linger) | pause(Duration) | cue(Int)

data Story { passage: Passage<Look, Int>, pages: List<List<Event>> }

fn random_story(edit rng: Rng, id: Text) -> Story {
  var parts = List<Part<Look, Int>>(), pages = List<List<Event>>(), speed = 100
  page_count = 1 + rng.below(3)
  for number in 1..=page_count {
    var page = List<Event>()
    for _ in 0..rng.below(6) {
      match rng.below(6) {
        0 => {
          parts.push(:cue(parts.size))
          page.push(:cue(parts.size - 1))
        }
        1 => {
          parts.push(:pause(70ms))
          page.push(:pause(70ms))
        }
        2 => {
          speed = [50, 100, 250][rng.below(3)]
          parts.push(:speed(speed))
        }
        3 => {
          (mark, linger) = [(".", Linger.sentence), (",", Linger.clause)][rng.below(2)]
          parts.push(:styled(:bold, "a{mark} b"))
          for text in ["a", mark, " ", "b"] {
            page.push(:character(text, speed, if text == " " { linger } else { :no }))
          }
        }
        else => {
          parts.push(:text("x"))
          page.push(:character("x", speed, :no))
        }
      }
    }

    // Only a passage's one page may have no text.
    if page_count > 1 and text_of(page).is_empty() {
      parts.push(:text("y"))
      page.push(:character("y", speed, :no))
    }

    if number < page_count {
      parts.push(:page_break)
      page.push(:character("", speed, :no))
    }

    pages.push(page)
  }

  Story { passage: Passage { id, speaker: "Voice of {id}", parts }, pages }
}

fn text_of(events: [Event]) -> Text {
  events.map(event => if event is :character(text, _, _) { copy text } else { "" }).join("")
}

fn characters_in(events: [Event]) -> Int { events.count(event => event is :character(_, _, _)) }

type Model {
  pace: Pace,
  is_auto: Bool = false,
  is_skipping: Bool = false,
  is_down: Bool = false,
  phase: Phase = :idle,
  passage: Passage<Look, Int>? = none,
  page: List<Event> = [],  // What's left of it.
  later_pages: List<List<Event>> = [],
  box: Text = "",
  clock: Duration = 0s,
  shown: Int = 0,
  seen: Map<Text, Int> = Map(),
  cues: List<Int> = [],
  backlog: List<Text> = [],
  picked: Int? = none,
}

fn Model.id(self) -> Text { @passage.map(passage => copy passage.id) else "" }
fn Model.speaker(self) -> Text { @passage.map(passage => copy passage.speaker) else "" }
fn Model.choices(self) -> List<Text> { @passage.map(passage => copy passage.choices) else [] }

// How many more characters have been seen before. It's negative once new ones have been shown.
fn Model.seen_ahead(self) -> Int { (@seen.get(@id()) else 0) - @shown }

fn Model.can_skip(self) -> Bool {
  left = characters_in(@page) + @later_pages.sum(page => characters_in(page))
  match @phase {
    :idle => true
    :typing => @seen_ahead() > 0 or @seen_ahead() >= left
    :page_finished => @seen_ahead() >= 0
    :before_choices | :choosing => false
  }
}

fn Model.go(edit self, phase: Phase) { (@phase, @clock) = (phase, 0s) }

fn Model.start(edit self, story: Story) {
  (@passage, @picked) = (story.passage, none)
  (@page, @later_pages) = (story.pages[0], copy story.pages[1..])
  @go(:typing)
}

fn Model.wait_for(self, event: Event) -> Duration {
  match event {
    :character(text, speed, linger) => {
      extra = [0, @pace.clause_linger, @pace.sentence_linger][Int(linger)]
      @pace.per_character * (text.size + extra) * 100 / speed
    }
    :pause(wait) => wait
    :cue(_) => 0s
  }
}

fn Model.play_next(edit self) {
  event = @page.remove(0)
  @box += text_of([event])
  @shown += characters_in([event])
  if event is :cue(cue) { @cues.push(cue) }
}

fn Model.finish(edit self) {
  while not @page.is_empty() { @play_next() }
  is_asking = @later_pages.is_empty() and not @choices().is_empty()
  @go(if is_asking { :before_choices } else { :page_finished })
}

fn Model.turn(edit self, choice: Str = "-") {
  if not @box.is_empty() or choice != "-" { @backlog.push("{@id()}/{@speaker()}/{@box}/{choice}") }
  @box = ""
  if @later_pages.is_empty() {
    @seen[@id()] = max(@shown, @seen.get(@id()) else 0)
    (@passage, @shown) = (none, 0)
    @go(:idle)
  } else {
    @page = @later_pages.remove(0)
    @go(:typing)
  }
}

fn Model.close(edit self) {
  if @phase is :idle { return }
  for event in @page + @later_pages.flat_map(page => page) {
    if event is :cue(cue) { @cues.push(cue) }
  }

  (@page, @later_pages) = ([], [])
  @turn()
}

fn Model.tick(edit self, elapsed: Duration) {
  @clock += elapsed
  if @phase is :typing {
    if @is_skipping {
      while not @page.is_empty() and @can_skip() { @play_next() }
      @clock = 0s
    } else {
      while not @page.is_empty() and @clock >= @wait_for(@page[0]) {
        @clock -= @wait_for(@page[0])
        @play_next()
      }
    }

    if @page.is_empty() { @finish() }
  } else if @phase is :page_finished {
    is_read = @is_auto and @clock >= @pace.auto_per_page + @pace.auto_per_glyph * @box.size
    if is_read or (@is_skipping and @clock >= @pace.fast_forward_per_page) { @turn() }
  } else if @phase is :before_choices {
    if @is_down { @clock = 0s } else if @clock >= @pace.choice_guard { @go(:choosing) }
  }
}

fn Model.press(edit self, highlighted: Int?) -> Press {
  if @phase is :typing {
    @finish()
    return :finished_page
  }

  if @phase is :page_finished and @clock >= @pace.press_guard {
    @turn()
    return :advanced
  }

  choices = @choices()
  if @phase is :choosing and highlighted is some(at) and choices.get(at) is some(choice) {
    @picked = at
    @turn(choice)
    return :picked(at)
  }

  if @phase is :before_choices { @clock = 0s }
  :ignored
}

// Times are round numbers, so that a wait often ends exactly on a tick.
fn random_time(edit rng: Rng) -> Duration { 10ms * [0, 1, 2, 3, 5, 10, 40][rng.below(7)] }

fn random_pace(edit rng: Rng) -> Pace {
  Pace {
    per_character: 10ms * rng.below(4),
    clause_linger: rng.below(4),
    sentence_linger: rng.below(8),
    press_guard: random_time(edit rng),
    choice_guard: random_time(edit rng),
    auto_per_page: random_time(edit rng),
    auto_per_glyph: 10ms * rng.below(3),
    fast_forward_per_page: random_time(edit rng),
  }
}

const answers: List<Text> = ["Yes", "No", "Why?"]

fn call_both(edit reader: Reader<Look, Int>, edit model: Model, edit rng: Rng, stories: [Story]) {
  highlighted = [none, some(-1), some(0), some(1), some(2)][rng.below(5)]
  is_on = rng.below(2) == 0
  match rng.below(40) {
    0..=5 => {
      var story = stories[rng.below(stories.size)]
      if is_on { story.passage.choices = copy answers[rng.below(3)..] }
      script = in_box(story.passage, 30 + rng.below(9), 1 + rng.below(2))
      if model.phase is :idle {
        reader.start(script)
        model.start(story)
      } else {
        expect reader.start(script) fails Busy {}
      }
    }
    6..=9 => expect reader.press(highlighted) == model.press(highlighted)
    10..=13 => {
      expected: Press = if is_on and not model.is_down {
        model.press(highlighted)
      } else {
        :ignored
      }

      model.is_down = is_on
      expect reader.set_button(is_on, highlighted) == expected
    }
    14..=15 => {
      reader.set_fast_forward(is_on)
      model.is_skipping = is_on
    }
    16 => {
      reader.set_auto_advance(is_on)
      model.is_auto = is_on
    }
    17 => {
      model.pace = random_pace(edit rng)
      reader.set_pace(model.pace)
    }
    18 => {
      keep = rng.below(4)
      reader.trim_backlog(keep)
      model.backlog = copy model.backlog.last_items(keep)
    }
    19 => {
      reader.close()
      model.close()
    }
    20 if is_on => {
      // The game is saved, perhaps partway through a passage, and loaded again.
      reader = Reader<Look, Int>.new(model.pace, json.decode<Seen>(json.encode(reader.seen())))
      model.close()
      model = Model { pace: model.pace, seen: model.seen }
    }
    21..=24 => expect reader.take_cues() == replace(edit model.cues, [])
    else => {
      elapsed = random_time(edit rng)
      reader.tick(elapsed)
      model.tick(elapsed)
    }
  }

  model.is_skipping = model.is_skipping and model.can_skip()
}

fn expect_same(reader: Reader<Look, Int>, model: Model) {
  expect reader.phase == model.phase and shown(reader) == model.box
  expect reader.speaker() == model.speaker() and reader.picked == model.picked
  expect reader.pace == model.pace and reader.auto_advance == model.is_auto
  expect reader.is_fast_forwarding == model.is_skipping
  expect reader.can_fast_forward() == model.can_skip()
  expect reader.can_pick() == (model.phase is :choosing)
  has_choices = model.phase is :before_choices | :choosing
  expect reader.choices() == model.choices().filter(_ => has_choices)
  expect model.backlog == reader.backlog.map(
    page => "{page.id}/{page.speaker}/{dialogue.plain_text(page.glyphs)}/{page.choice else "-"}"
  )
}

test "a long game goes as the model says" (seed: u64) {
  var rng = random.new(seed)
  var model = Model { pace: random_pace(edit rng) }
  var reader = Reader<Look, Int>.new(model.pace)
  stories = ["gate", "hall", "roof"].map(id => random_story(edit rng, id))
  for _ in 0..300 {
    call_both(edit reader, edit model, edit rng, stories)
    expect_same(reader, model)
  }
}
