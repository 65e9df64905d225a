// Reveals styled text a character at a time, with pauses, cues and page breaks.
//
// Lay a Passage out as a Script, and give that to a Reader. On each frame, pass in the time and
// then any press, act on `take_cues()`, and draw `visible`.

pub module

import ./pace
import ./passage
import ./script
import ./wrap

pub type Wait = passage.Wait
pub type Percent = passage.Percent
pub type Part<Style: Owned + Copy, Cue: Owned + Copy> = passage.Part<Style, Cue>
pub type Passage<Style: Owned + Copy, Cue: Owned + Copy> = passage.Passage<Style, Cue>
pub type Script<Style: Owned + Copy, Cue: Owned + Copy> = script.Script<Style, Cue>
pub type Glyph<Style: Owned + Copy> = script.Glyph<Style>
pub type BadWidth = script.BadWidth
pub type TextBox = wrap.TextBox
pub type Pace = pace.Pace

pub type Phase =
  | idle  // The box is empty, and ready for a passage.
  | typing
  | page_finished

// What a press did.
pub type Press = finished_page | advanced | ignored

// The reader was still showing a passage, whose cues would have been lost.
pub data Busy {}

Busy is Shown {
  fn text(self) -> Text { "the last passage hasn't ended" }
}

// One text box. Keep it for the whole game, and give it one passage after another.
pub type Reader<Style: Owned + Copy, Cue: Owned + Copy> {
  pub pace: Pace,
  pub readonly phase: Phase = :idle,
  // What to draw. It only grows, until the page is turned.
  pub readonly visible: List<Glyph<Style>> = [],
  script: Script<Style, Cue>,
  next_step: Size = 0,
  // The time since the last step, or since the page was finished.
  waited: Duration = 0s,
  due: List<Cue> = [],
}

pub fn Reader.new(pace: Pace = Pace {}) -> Reader<Style, Cue> {
  Reader { pace, script: Script.empty() }
}

// Begins a passage. Nothing appears until the next tick or press.
pub fn Reader.start(edit self, take script: Script<Style, Cue>) fails Busy {
  if @phase is not :idle { fail Busy {} }
  @script = script
  @next_step = 0
  @enter(:typing)
}

// Lets time pass. However long that is, it stops counting at the end of a page, so that the player
// sees the page before anything else can happen to it.
pub fn Reader.tick(edit self, elapsed: Duration) {
  require elapsed >= 0s

  @waited += elapsed
  if @phase is :typing { @type_what_is_due() }
}

// Call this once for each press of the button.
pub fn Reader.press(edit self) -> Press {
  match @phase {
    :typing => {
      @finish_page()
      :finished_page
    }
    :page_finished if @waited >= @pace.press_guard => {
      @turn_page()
      :advanced
    }
    :page_finished | :idle => :ignored
  }
}

// Returns the cues that have fallen due since the last call, in order.
pub fn Reader.take_cues(edit self) -> List<Cue> { replace(edit @due, []) }

// Who is speaking, or "" between passages.
pub fn Reader.speaker(self) -> Str { @script.speaker }

// Returns the glyphs of one page as plain text, with a line break between their lines.
pub fn plain_text<Style: Owned + Copy>(glyphs: [Glyph<Style>]) -> Text { script.plain_text(glyphs) }

fn Reader.enter(edit self, phase: Phase) {
  @phase = phase
  @waited = 0s
}

fn Reader.is_at_page_end(self) -> Bool {
  @next_step == @script.steps.size or @script.steps[@next_step] is :page_end
}

fn Reader.type_what_is_due(edit self) {
  while not @is_at_page_end() {
    delay = @pace.delay(@script.steps[@next_step])
    if @waited < delay { return }
    @waited -= delay
    @take_step()
  }

  @enter(:page_finished)
}

fn Reader.finish_page(edit self) {
  while not @is_at_page_end() { @take_step() }
  @enter(:page_finished)
}

// Text that's read and text that's skipped both come through here, so they fire the same cues.
fn Reader.take_step(edit self) {
  match @script.steps[@next_step] {
    :character(typed) => if typed.glyph is some(glyph) { @visible.push(glyph) }
    :cue(cue) => @due.push(cue)
    :pause(_) | :page_end => {}
  }

  @next_step += 1
}

fn Reader.turn_page(edit self) {
  @visible.clear()
  if @next_step < @script.steps.size {
    @next_step += 1
    @enter(:typing)
  } else {
    @script = Script.empty()
    @next_step = 0
    @enter(:idle)
  }
}
