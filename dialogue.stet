// Reveals styled text a character at a time, with pauses, cues and page breaks.
//
// Lay a Passage out as a Script, and give that to a Reader. On each frame, pass in the time and
// then any press, act on `take_cues()`, and draw `visible`.

pub module

import ./bookmark
import ./characters { Character }
import ./keys
import ./measured
import ./pace
import ./passage { count_cues, cues_from }
import ./progress { Progress }
import ./ruler { Ruler }
import ./script {
  Typed, characters_in, cues_in, glyphs_in, draws_the_rest, last_page_in, letters_drawn, letters_in,
  stays_inside, pages_end_after_characters, turns_in,
}
import ./seen
import ./wrap

pub type Wait = passage.Wait
pub type Percent = passage.Percent
pub type Part<Style: Owned + Copy, Cue: Owned + Copy> = passage.Part<Style, Cue>
pub type Passage<Style: Owned + Copy, Cue: Owned + Copy> = passage.Passage<Style, Cue>
pub type Script<Style: Owned + Copy, Cue: Owned + Copy> = script.Script<Style, Cue>
pub type Glyph<Style: Owned + Copy> = script.Glyph<Style>
pub type BadWidth = measured.BadWidth
pub type TextBox = wrap.TextBox
pub type Pace = pace.Pace
pub type Seen = seen.Seen
pub type Bookmark = bookmark.Bookmark
pub type NoBookmark = bookmark.NoBookmark
pub type BadBookmark = bookmark.BadBookmark
pub type Resumed = bookmark.Resumed

pub type Phase =
  | idle  // The box is empty, and ready for a passage.
  | typing
  | page_finished
  | before_choices  // The last page is finished, but its choices may not be picked yet.
  | choosing

// What a press did.
pub type Press = finished_page | advanced | picked(Size) | ignored

// A page that has left the box, with the choice that was picked on it, if one was.
pub data PastPage<Style: Owned + Copy> {
  id: Text,
  speaker: Text,
  glyphs: List<Glyph<Style>>,
  choice: Text?,
}

// The reader was still showing a passage, whose cues would have been lost. Call `close` first.
pub data Busy {}

Busy is Shown {
  fn text(self) -> Text { "the last passage hasn't ended" }
}

// One text box. Keep it for the whole game, and give it one passage after another.
pub type Reader<Style: Owned + Copy, Cue: Owned + Copy> {
  pub readonly pace: Pace,
  pub readonly auto_advance: Bool = false,
  pub readonly is_fast_forwarding: Bool = false,
  pub readonly phase: Phase = :idle,
  // What to draw. It only grows, until the page is turned or the box is changed.
  pub readonly visible: List<Glyph<Style>> = [],
  // The pages that have left the box, oldest first.
  pub readonly backlog: List<PastPage<Style>> = [],
  // The position of the choice that ended the last passage. Starting another clears it.
  pub readonly picked: Size? = none,
  script: Script<Style, Cue>,
  next_step: Size = 0,
  characters_shown: Size = 0,
  // How many of the script's steps had appeared before a load or a change of box. They take no
  // time.
  restored_steps: Size = 0,
  // The most that any earlier box had shown of this passage, as the record counts it.
  shown_earlier: Size = 0,
  // What had been seen before this passage began. The passage is only added when it ends.
  seen_before: Seen,
  // How many of the script's steps fast-forward may take.
  seen_steps: Size = 0,
  // The time since the last step, or since the page was finished.
  waited: Duration = 0s,
  due: List<Cue> = [],
  is_button_down: Bool = false,
} where characters_shown <= next_step <= script.steps.size
  claim every pub method {
    if (old self).is_valid() { @is_valid() }
  }

  // A passage stays as it was given until it ends, or is wrapped for another box. Where `resume`
  // and `set_box` are left out of these claims, they have claims of their own.
  claim every pub method except [start, resume, set_box] {
    @phase is :idle or (identical(@script, old @script) and @restored_steps == old @restored_steps)
  }

  // No cue is lost, repeated or moved. Only `start` and `resume` add any, and only `take_cues`
  // removes any.
  claim every pub method except [start, resume, set_box, take_cues] {
    if (old self).is_valid() { identical(@cues_to_come(), (old self).cues_to_come()) }
  }

  // Each glyph goes from the script to the box to the backlog, with the line and the x that it was
  // given in advance.
  claim every pub method except [start, resume, set_box, close, trim_backlog] {
    if (old self).is_valid() { identical(@all_glyphs(), (old self).all_glyphs()) }
  }

  // The passage moves on by one page when a finished page is turned, and at no other time.
  claim every pub method except [start, resume, set_box] {
    if (old self).is_valid() and @phase is not :idle {
      @pages_turned()
        == (old self).pages_turned()
          + if old @phase is :page_finished and @phase is :typing { 1 } else { 0 }
    }
  }

  // What's in the box stays as it is, unless the page was already finished and has now been turned.
  claim every pub method except [set_box, close] {
    if (old self).is_valid() {
      identical(@visible.first_items(old @visible.size), old @visible)
        or (@visible.is_empty() and old @phase is :page_finished | :choosing)
    }
  }

  // The backlog only grows by the page that has left the box, with its speaker and its choice.
  claim every pub method except [set_box, trim_backlog] {
    if (old self).is_valid() {
      if @visible.is_empty()
          and (old @visible.size > 0 or (@picked is not none and old @picked is none)) {
        @backlog.size == old @backlog.size + 1
          and identical(@backlog[..old @backlog.size], old @backlog)
          and (old self).is_recorded_by(@backlog[old @backlog.size], @picked)
      } else {
        identical(@backlog, old @backlog)
      }
    }
  }

  // Only a press picks a choice, and only time opens them.
  claim every pub method except [press, set_button, start, resume, set_box] {
    @picked == old @picked
  }
  claim every pub method except [tick] {
    if @can_pick() { (old self).can_pick() }
  }

  // The other calls neither move the passage on, nor shorten or lengthen a wait.
  claim every pub method except [tick, press, set_button, start, resume, set_box, close] {
    @phase == old @phase and @waited == old @waited
  }

  // A passage with choices waits at them, so nothing but a pick or `close` ends it.
  claim every pub method except [close] {
    if (old self).is_valid() and old @phase is not :idle and @phase is :idle {
      (@picked is none) == old @script.choices.is_empty()
    }
  }

  // Only `close` ends a passage before its last page is finished.
  claim every pub method except [close] {
    if (old self).is_valid() and old @phase is not :idle and @phase is :idle {
      old @phase is not :typing and old @next_step == old @script.steps.size
    }
  }

  // The player's settings, and a button that's held, last from one passage to the next.
  claim every pub method except [set_pace] { @pace == old @pace }
  claim every pub method except [set_auto_advance] { @auto_advance == old @auto_advance }
  claim every pub method except [set_button] { @is_button_down == old @is_button_down }

  // Fast-forward stays on for as long as it could be turned on, whatever else the player does.
  claim every pub method except [set_fast_forward] {
    if (old self).is_valid() {
      @is_fast_forwarding == (old @is_fast_forwarding and @can_fast_forward())
    }
  }

  // The record never shrinks, and grows only to the characters that have now been shown.
  claim every pub method except [set_box] {
    if (old self).is_valid() { @has_recorded_since(old self) }
  }

  // What fast-forward goes by takes in that record when the passage ends, and at no other time.
  claim every pub method {
    every key: Text {
      @seen_before.count(key) == (old @seen_before).count(key)
        or (key == old @script.seen_key
          and @phase is :idle
          and @seen_before.count(key) == (old self).recorded(key) > (old @seen_before).count(key))
    }
  }

  // And when a passage ends, all that was shown of it does.
  claim every pub method {
    if old @phase is not :idle and @phase is :idle {
      @seen_before.count(old @script.seen_key) >= (old self).recorded(old @script.seen_key)
    }
  }

// To carry on from a saved game, pass what `seen` returned.
pub fn Reader.new(pace: Pace = Pace {}, take seen: Seen = Seen.new()) -> Reader<Style, Cue> {
  claim result.is_valid() and result.phase is :idle and result.cues_to_come().size == 0
  claim identical(result.seen_before, old seen)
  claim result.pace == pace and not (result.auto_advance or result.is_fast_forwarding)
  claim not result.is_button_down

  Reader { pace, script: Script.empty(), seen_before: seen }
}

// Begins a passage. Nothing appears until the next tick or press.
pub fn Reader.start(edit self, take script: Script<Style, Cue>) fails Busy {
  claim never panics
  claim fails == (old @phase is not :idle)
  claim if fails { identical(self, old self) }
  claim if succeeds {
    identical(@script, old script) and @phase is :typing and @picked is none and @waited == 0s
  }

  claim if succeeds {
    @next_step == 0 and @restored_steps == 0 and @shown_earlier == 0
  }

  claim if succeeds and (old self).is_valid() {
    identical(@cues_to_come(), (old self).cues_to_come() + cues_in((old script).steps))
      and identical(@all_glyphs(), (old self).all_glyphs() + glyphs_in((old script).steps))
  }

  if @phase is not :idle { fail Busy {} }
  @set_script(script)
  @shown_earlier = 0
  @enter(:typing)
}

// Returns the player's place, for saving. Take the cues that are due and act on them first, since
// those that have been taken never fire again.
pub fn Reader.bookmark(self) -> Bookmark fails NoBookmark {
  spec text = characters.split(@script.passage().words())

  claim fails == (@phase is :idle or not @due.is_empty())
  claim if succeeds { result.id == @script.id and result.key == @script.words_key }

  // It leaves just the cues that haven't been taken, and the letters that haven't left the box.
  claim if succeeds and @is_valid() and @script.is_laid_out(text) {
    identical(cues_from(@script.parts, result.progress.cues), @cues_to_come())
      and result.progress.page_start <= text.size
      and letters_in(text[result.progress.page_start..]) == @letters_to_come()
  }

  if @phase is :idle { fail :between_passages }
  if not @due.is_empty() { fail :cue_not_taken }
  Bookmark.new(@script.id, @script.words_key, count_cues(@script.parts), @progress())
}

// Begins a passage at a bookmark, in any box, without the cues that had been taken.
pub fn Reader.resume(
  edit self,
  saved: Bookmark,
  passage: Passage<Style, Cue>,
  box: TextBox,
  width_of: fn(Str, Style?) -> Int,
) -> Resumed fails Busy | BadBookmark | BadWidth {
  spec text = characters.split(passage.words())
  spec is_same = saved.key == keys.words_key(passage.id, passage.speaker, passage.words())

  claim if fails { identical(self, old self) }
  claim if succeeds {
    old @phase is :idle and saved.id == passage.id and saved.cue_count == count_cues(passage.parts)
  }

  claim if succeeds { (result is :at_bookmark) == is_same and @picked is none }
  claim if succeeds { @is_showing(passage, text) and @script.has_keys_of(passage) }
  claim if succeeds { @has_begun_afresh(box) and @has_box(box, width_of) }
  claim if succeeds {
    identical(@cues_to_come(), old @due + cues_from(passage.parts, saved.progress.cues))
  }

  claim if succeeds {
    @letters_to_come() == letters_in(text[(if is_same { saved.progress.page_start } else { 0 })..])
  }

  if @phase is not :idle { fail Busy {} }
  (reached, resumed) = saved.find_in(passage)
  @rewrap_from(passage, reached, box, width_of)
  proof draws_the_rest(@script.steps, text, reached.page_start, 0)
  @shown_earlier = 0
  resumed
}

// Wraps the rest of the passage for another box, from the start of the page that's in this one.
// What had appeared of that page comes back at once. This does nothing between passages, or if the
// passage already has this box and these widths.
pub fn Reader.set_box(edit self, box: TextBox, width_of: fn(Str, Style?) -> Int) fails BadWidth {
  spec passage = (old @script).passage()
  spec text = characters.split(passage.words())
  spec is_change = old @phase is not :idle and not (old self).has_box(box, width_of)

  claim if fails or not is_change { identical(self, old self) }
  claim if not is_change { succeeds }
  claim identical(@backlog, old @backlog) and (if (old self).is_valid() { @picked == old @picked })
  claim if succeeds and is_change { @is_showing(passage, text) and @script.has_keys_of(passage) }
  claim if succeeds and is_change { @has_begun_afresh(box) and @has_box(box, width_of) }

  // No cue or letter is lost or repeated, and nothing that has been seen is forgotten.
  claim if (old self).is_valid() and (old @script).is_laid_out(text) {
    identical(@cues_to_come(), (old self).cues_to_come())
      and @letters_to_come() == (old self).letters_to_come()
  }

  claim if (old self).is_valid()
      and old @script.seen_key == @script.seen_key
      and identical(old @script.ruler, @script.ruler) {
    @has_recorded_since(old self)
  }

  if @phase is :idle or @script.is_wrapped_for(box, width_of) { return }
  shown = @most_shown()
  @rewrap_from(@script.passage(), @progress(), box, width_of)
  proof draws_the_rest(@script.steps, text, @script.first_character, 0)
  @shown_earlier = shown
}

// Lets time pass. However long that is, it stops counting at the end of a page, so that the player
// sees the page before anything else can happen to it.
//
// A page that was already finished counts all of it as time spent reading, with no press. So limit
// a frame that stalled to about 100 ms, or a press that was made during it may pick a choice.
pub fn Reader.tick(edit self, elapsed: Duration) {
  require elapsed >= 0s

  claim terminates

  claim never panics

  // Choices open once the page has been finished, and the button left alone, for long enough.
  claim @can_pick()
    == ((old self).can_pick()
      or (old @phase is :before_choices
        and not @is_button_down
        and old @waited + elapsed >= @pace.choice_guard))

  // Time turns a finished page just when the player has asked for that, and at the player's pace.
  claim if old @phase is :page_finished {
    (@phase is :typing | :idle)
      == ((old @is_fast_forwarding and old @waited + elapsed >= @pace.fast_forward_per_page)
        or (@auto_advance
          and old @waited + elapsed
            >= @pace.auto_per_page + @pace.auto_per_glyph * old @visible.size))
  }

  // The wait starts afresh with each phase, so no one frame both finishes a page and turns it.
  claim if @phase != old @phase { @waited == 0s }
  claim if @phase == old @phase and @phase is :page_finished | :before_choices {
    @waited
      == if @phase is :before_choices and @is_button_down { 0s } else { old @waited + elapsed }
  }

  // Fast-forward neither shows a character that's unseen, nor turns a page that has one. What comes
  // back after a load or a change of box doesn't wait for it, but stops it if any is unseen.
  claim if (old self).is_valid() and old @is_fast_forwarding {
    max(old @characters_shown, @characters_shown) <= (old self).characters_seen()
      or (old @phase is :typing and @next_step <= @restored_steps and not @is_fast_forwarding)
  }

  // It comes back on the page's first tick, however short that is.
  claim if (old self).is_valid() and old @phase is :typing and @phase is :typing {
    @next_step >= @restored_steps
  }

  // It types all that it may of a page in one tick.
  claim if (old self).is_valid() and old @is_fast_forwarding and old @phase is :typing {
    @phase is :page_finished | :before_choices or @characters_shown >= @characters_seen()
  }

  @waited += elapsed
  match @phase {
    :typing => if @is_fast_forwarding { @skip_what_is_seen() } else { @type_what_is_due() }
    :before_choices if @is_button_down => @waited = 0s
    :before_choices => if @waited >= @pace.choice_guard { @enter(:choosing) }
    :page_finished => if @is_time_to_turn() { @turn_page() }
    :idle | :choosing => {}
  }
}

// Call this once for each press of the button, with the position of the choice that's highlighted
// or under the pointer, if any is. There's no other way to pick one, so a press can't be used
// twice.
pub fn Reader.press(edit self, highlighted: Int? = none) -> Press {
  claim terminates
  claim never panics
  claim (result is :finished_page) == (old @phase is :typing)
  claim if result is :finished_page { @phase is :page_finished | :before_choices and @waited == 0s }
  claim (result is :advanced) == (old @phase is :page_finished and old @waited >= @pace.press_guard)
  claim (result is :picked(_))
    == ((old self).can_pick()
      and highlighted is some(choice)
      and 0 <= choice < (old self).choices().size)
  claim if result is :picked(choice) {
    highlighted == choice and @picked == choice
  } else {
    @picked == old @picked
  }

  claim if result is :advanced {
    @phase is :typing | :idle and @visible.is_empty() and @waited == 0s
  }

  // One that's ignored changes nothing, except that the choices have to wait again.
  claim if result is :ignored {
    identical(self, Reader {
      ..old self,
      waited: if @phase is :before_choices { 0s } else { old @waited },
    })
  }

  match @phase {
    :typing => {
      @finish_page()
      :finished_page
    }
    :page_finished if @waited >= @pace.press_guard => {
      @turn_page()
      :advanced
    }
    :before_choices => {
      // Someone who's hammering the button hasn't read the choices, so the wait begins again.
      @waited = 0s
      :ignored
    }
    :choosing if highlighted is some(choice) and 0 <= choice < @script.choices.size => {
      @picked = choice
      @turn_page(copy @script.choices[choice])
      :picked(choice)
    }
    :idle | :page_finished | :choosing => :ignored
  }
}

// Use this in place of `press` for a button that you poll, or that repeats while it's held. It only
// counts as a press when it goes down, and choices don't open until it has been let go.
pub fn Reader.set_button(edit self, is_down: Bool, highlighted: Int? = none) -> Press {
  claim if old @is_button_down or not is_down { result is :ignored }
  claim if result is :picked(_) { (old self).can_pick() } else { @picked == old @picked }
  claim if old @is_button_down or not is_down {
    identical(self, Reader { ..old self, is_button_down: is_down })
  }

  claim @is_button_down == is_down

  // When it goes down, it's one press, on the same choice and with the same answer.
  claim if is_down and not old @is_button_down {
    Reader.press.calls.size == 1 and Reader.press(_, highlighted) returned result
  }

  was_down = replace(edit @is_button_down, is_down)
  if is_down and not was_down { @press(highlighted) } else { :ignored }
}

// The choices to draw. There are none until the last page is finished.
pub fn Reader.choices(self) -> [Text] {
  spec is_last_page_finished = @phase is not (:idle | :typing) and @next_step == @script.steps.size

  claim if @is_valid() {
    result == if is_last_page_finished { @script.choices } else { [] }
  }

  if @phase is :before_choices | :choosing { @script.choices } else { [] }
}

pub fn Reader.can_pick(self) -> Bool { @phase is :choosing }

pub fn Reader.set_pace(edit self, pace: Pace) {
  claim identical(self, Reader { ..old self, pace })

  @pace = pace
}

// Whether finished pages turn by themselves. To wait for a voice, turn it off until that ends.
pub fn Reader.set_auto_advance(edit self, is_on: Bool) {
  claim identical(self, Reader { ..old self, auto_advance: is_on })

  @auto_advance = is_on
}

// Fast-forward turns itself off at unseen text and at choices, and can't be turned on there. So you
// can call this once, for a switch, or on every frame, for a button that's held.
pub fn Reader.set_fast_forward(edit self, is_on: Bool) {
  claim identical(self, Reader { ..old self, is_fast_forwarding: is_on and @can_fast_forward() })

  @is_fast_forwarding = is_on and @can_fast_forward()
}

// Whether fast-forward could be turned on now. Between passages it can, and waits for the next.
pub fn Reader.can_fast_forward(self) -> Bool {
  spec seen_characters = @characters_seen()

  // Only unseen text and choices stop it. Script.new claims the second condition.
  claim if @is_valid() and pages_end_after_characters(@script.steps) {
    result == match @phase {
      :idle => true
      :typing =>
        @characters_shown < seen_characters or characters_in(@script.steps) <= seen_characters
      :page_finished => @characters_shown <= seen_characters
      :before_choices | :choosing => false
    }
  }

  match @phase {
    :idle => true
    :typing => @next_step < @seen_steps or @seen_steps == @script.steps.size
    :page_finished => @next_step <= @seen_steps
    :before_choices | :choosing => false
  }
}

// Ends the passage now, as when a scene is skipped or the time to choose runs out. Its other cues
// all fall due. The rest of its text isn't shown, and no choice is picked.
pub fn Reader.close(edit self) {
  claim never panics
  claim @phase is :idle
  claim if (old self).is_valid() { @visible.is_empty() }

  if @phase is :idle { return }
  for at in @next_step..@script.steps.size {
    invariant if (old self).is_valid() {
      identical(@due, old @due + cues_in(@script.steps[@next_step..at]))
    }

    if @script.steps[at] is :cue(cue) { @due.push(cue) }
  }

  @move_page_to_backlog()
  @end_passage()
}

// Returns the cues that have fallen due since the last call, in order.
pub fn Reader.take_cues(edit self) -> List<Cue> {
  claim if (old self).is_valid() {
    identical(result + @cues_to_come(), (old self).cues_to_come())
  }

  // It gives all the cues that the typing has passed, and none that's further on.
  claim identical(@cues_to_come(), cues_in(@script.steps[@next_step..]))

  // Once a passage has ended, none of its cues is held back.
  claim if (old self).is_valid() and @phase is :idle { @cues_to_come().size == 0 }

  replace(edit @due, [])
}

// Returns all that the player has been shown, up to this moment, for saving.
pub fn Reader.seen(self) -> Seen {
  claim every key: Text { result.count(key) == @recorded(key) }

  var all = copy @seen_before
  all.record(@script.seen_key, @most_shown())
  all
}

// Forgets all but the newest pages of the backlog, which otherwise keeps growing.
pub fn Reader.trim_backlog(edit self, keep: Size) {
  claim identical(@backlog, (old @backlog).last_items(keep))
  claim identical(self, Reader { ..old self, backlog: @backlog })

  if @backlog.size > keep { @backlog.remove_range(0, @backlog.size - keep) }
}

// Who is speaking, or "" between passages.
pub fn Reader.speaker(self) -> Str { @script.speaker }

// Returns the glyphs of one page as plain text, with a line break between their lines.
pub fn plain_text<Style: Owned + Copy>(glyphs: [Glyph<Style>]) -> Text { script.plain_text(glyphs) }

// Takes a script from its first step, and works out how far fast-forward may go in it.
fn Reader.set_script(edit self, take script: Script<Style, Cue>) {
  @seen_steps = script.seen_steps(script.ruler.characters_seen(@seen_before.count(script.seen_key)))
  (@characters_shown, @next_step, @restored_steps) = (0, 0, 0)
  (@script, @picked) = (script, none)
}

fn Reader.progress(self) -> Progress {
  progress.of(@script, @next_step, @restored_steps, is_finished: @phase is not :typing)
}

// What `resume` and `set_box` share. It wraps the passage from the page that had been reached, and
// then brings back what had appeared of that.
fn Reader.rewrap_from(
  edit self,
  passage: Passage<Style, Cue>,
  reached: Progress,
  box: TextBox,
  width_of: fn(Str, Style?) -> Int,
) fails BadWidth {
  spec text = characters.split(passage.words())

  claim if fails { identical(self, old self) }
  claim if succeeds { @is_showing(passage, text) and @script.has_keys_of(passage) }
  claim if succeeds { @has_begun_afresh(box) and @has_box(box, width_of) }
  claim if succeeds { @is_valid() and @picked is none }
  claim if succeeds {
    @is_fast_forwarding == (old @is_fast_forwarding and @can_fast_forward())
  }

  claim if succeeds {
    identical(@cues_to_come(), old @due + cues_from(passage.parts, reached.cues))
  }

  claim if succeeds { @script.first_character == reached.page_start }
  claim if succeeds {
    identical(@visible + glyphs_in(@script.steps[@next_step..]), glyphs_in(@script.steps))
  }

  rest = Script.rest_of(passage, reached.page_start, reached.cues, box, width_of)
  whole = reached.with_whole_word(rest.text)
  (restored_steps, stays_finished) =
    (whole.restored_steps(rest.steps), whole.stays_finished(rest.steps))
  @bring_back_page(rest, restored_steps, stays_finished)
}

// Begins a script with the steps on its first page that had already appeared.
fn Reader.bring_back_page(
  edit self,
  take script: Script<Style, Cue>,
  steps: Size,
  stays_finished: Bool,
) {
  claim identical(@script, old script) and @is_valid() and @picked is none
  claim @pages_turned() == 0 and @waited == 0s
  claim @phase is :typing | :page_finished | :before_choices
  claim @is_fast_forwarding == (old @is_fast_forwarding and @can_fast_forward())
  claim identical(@cues_to_come(), old @due + cues_in(@script.steps))
  claim identical(@visible + glyphs_in(@script.steps[@next_step..]), glyphs_in(@script.steps))

  @set_script(script)
  @restored_steps = steps
  @visible.clear()
  spec empty = self
  while @next_step < @restored_steps and not @is_at_page_end() {
    invariant @has_typed_since(empty)

    @take_step()
  }

  if stays_finished or @looks_finished() { @finish_page() } else { @enter(:typing) }
}

// Whether only blank space is left of the page. A press mustn't be used up on finishing that.
fn Reader.looks_finished(self) -> Bool {
  not @visible.is_empty()
    and script.rest_of_page(@script.steps, @next_step)
      .all(step => step is :character(Typed { glyph: none, .. }))
}

// How much from the passage's start has been shown since it began, in any box, as the record counts
// it.
fn Reader.most_shown(self) -> Size {
  // A bookmark may be beyond what has been seen. The record counts from the passage's start, so
  // adding what follows such a gap would make the gap skippable.
  skipped = @script.ruler.count_after(@script.first_character)
  if skipped > max(@seen_before.count(@script.seen_key), @shown_earlier) { return @shown_earlier }
  is_at_end = @phase is not :typing and @next_step == @script.steps.size
  max(@shown_earlier, @script.ruler.count_after(@characters_shown, is_at_end))
}

fn Reader.enter(edit self, phase: Phase) {
  @phase = phase
  @waited = 0s
  @set_fast_forward(@is_fast_forwarding)
}

fn Reader.is_at_page_end(self) -> Bool {
  @next_step == @script.steps.size or @script.steps[@next_step] is :page_end
}

fn Reader.type_what_is_due(edit self) {
  while not @is_at_page_end() {
    // This loop and the others like it only take steps. Saying so keeps the proofs quick.
    invariant @has_typed_since(old self)

    delay = if @next_step < @restored_steps { 0s } else { @pace.delay(@script.steps[@next_step]) }
    if @waited < delay { return }
    @waited -= delay
    @take_step()
  }

  @finish_page()
}

fn Reader.skip_what_is_seen(edit self) {
  end = max(@seen_steps, @restored_steps)
  while @next_step < end and not @is_at_page_end() {
    // It stops at the last step that was seen, or that had appeared in another box.
    invariant @has_typed_since(old self) and @next_step <= max(old @next_step, end)

    @take_step()
  }

  if @is_at_page_end() { @finish_page() } else { @enter(:typing) }
}

fn Reader.is_time_to_turn(self) -> Bool {
  (@is_fast_forwarding and @waited >= @pace.fast_forward_per_page)
    or (@auto_advance and @waited >= @pace.reading_time(@visible.size))
}

fn Reader.finish_page(edit self) {
  while not @is_at_page_end() {
    // The rest of the page is typed, and none of it is jumped over.
    invariant @has_typed_since(old self)

    @take_step()
  }

  has_choices = @next_step == @script.steps.size and not @script.choices.is_empty()
  @enter(if has_choices { :before_choices } else { :page_finished })
}

// Text that's read and text that's skipped both come through here, so they fire the same cues.
fn Reader.take_step(edit self) {
  require @next_step < @script.steps.size

  match @script.steps[@next_step] {
    :character(typed) => {
      if typed.glyph is some(glyph) { @visible.push(glyph) }
      @characters_shown += 1
    }
    :cue(cue) => @due.push(cue)
    :pause(_) | :page_end => {}
  }

  @next_step += 1
}

fn Reader.turn_page(edit self, take choice: Text? = none) {
  @move_page_to_backlog(choice)
  if @next_step < @script.steps.size {
    @next_step += 1
    @enter(:typing)
  } else {
    @end_passage()
  }
}

fn Reader.end_passage(edit self) {
  @seen_before.record(@script.seen_key, @most_shown())
  (@characters_shown, @next_step, @seen_steps) = (0, 0, 0)
  (@restored_steps, @shown_earlier) = (0, 0)
  @script = Script.empty()
  @enter(:idle)
}

fn Reader.move_page_to_backlog(edit self, take choice: Text? = none) {
  if @visible.is_empty() and choice is none { return }
  glyphs = replace(edit @visible, [])
  @backlog.push(PastPage { id: @script.id, speaker: @script.speaker, glyphs, choice })
}

// The claims above are written in terms of these definitions, which are never compiled.
//
// The package has no `must` line, `proved require` or claim on a type's every value. Each user
// would have to prove those again for their own styles and cues, which is slow, and can fail a
// release.

// This holds of a new reader, and after each call.
internal spec fn Reader.is_valid(self) -> Bool {
  (if @phase is :idle {
    @script.steps.size == 0
      and @visible.is_empty()
      and @shown_earlier == 0
      and identical(@script.ruler, Ruler.plain())
  })
    and (if @phase is not :idle { @picked is none })
    and @waited >= 0s
    and (if @phase is not :typing and @next_step < @script.steps.size {
      @script.steps[@next_step] is :page_end
    })
    and (if @phase is :page_finished | :before_choices | :choosing {
      (@phase is not :page_finished)
        == (@next_step == @script.steps.size and not @script.choices.is_empty())
    })
    and @characters_shown == characters_in(@script.steps[..@next_step])
    and identical(@visible, last_page_in(@script.steps[..@next_step]))
    and @script.is_seen_up_to(@seen_steps, @characters_seen())
    and (if @is_fast_forwarding {
      @next_step <= @seen_steps and @phase is :idle | :typing | :page_finished
    })
    and (if @is_fast_forwarding and @phase is :typing {
      @next_step < @seen_steps or @seen_steps == @script.steps.size
    })
}

// Whether the box, the cues and the count have gained just what's in the steps taken since then.
spec fn Reader.has_typed_since(self, before: Reader<Style, Cue>) -> Bool {
  if @next_step < before.next_step { return false }
  taken = @script.steps[before.next_step..@next_step]
  @characters_shown == before.characters_shown + characters_in(taken)
    and identical(@visible, before.visible + glyphs_in(taken))
    and identical(@due, before.due + cues_in(taken))
    and @pages_turned() == before.pages_turned()
    and (if identical(before.visible, last_page_in(@script.steps[..before.next_step])) {
      identical(@visible, last_page_in(@script.steps[..@next_step]))
    })
}

// Whether it's on the first page of a layout that's inside this box, and each wait has begun
// afresh.
spec fn Reader.has_begun_afresh(self, box: TextBox) -> Bool {
  @pages_turned() == 0
    and @waited == 0s
    and @phase is :typing | :page_finished | :before_choices
    and every step in @script.steps { stays_inside(step, box) }
}

// How many of the script's characters had been seen before it began.
internal spec fn Reader.characters_seen(self) -> Size {
  @script.ruler.characters_seen(@seen_before.count(@script.seen_key))
}

// What the characters that have been shown count for in the record, and those before the first
// page.
spec fn Reader.count_shown(self) -> Size {
  is_at_end = @phase is not :typing and @next_step == @script.steps.size
  @script.ruler.count_after(@characters_shown, is_at_end)
}

spec fn Reader.count_skipped(self) -> Size { @script.ruler.count_after(@script.first_character) }

// The count that `seen` would give for a passage. Characters after a gap add nothing to it.
spec fn Reader.recorded(self, key: Text) -> Int {
  if key != @script.seen_key { return @seen_before.count(key) }
  earlier = max(@seen_before.count(key), @shown_earlier)
  if @count_skipped() <= earlier { max(earlier, @count_shown()) } else { earlier }
}

spec fn Reader.has_recorded_since(self, before: Reader<Style, Cue>) -> Bool {
  every key: Text {
    @recorded(key) == before.recorded(key)
      or (key == @script.seen_key
        and @count_skipped() <= before.recorded(key) < @count_shown()
        and @recorded(key) == @count_shown())
  }
}

// The letters that are in the box, or still to be typed.
internal spec fn Reader.letters_to_come(self) -> [Text] {
  letters_drawn(@visible + glyphs_in(@script.steps[@next_step..]))
}

// Whether the reader has a layout of this passage, which has these characters.
internal spec fn Reader.is_showing(self, passage: Passage<Style, Cue>, text: [Character]) -> Bool {
  @script.is_layout_of(passage, text)
}

internal spec fn Reader.has_box(self, box: TextBox, width_of: fn(Str, Style?) -> Int) -> Bool {
  @script.is_wrapped_for(box, width_of)
}

internal spec fn Reader.count_seen(self, key: Text) -> Int { @seen_before.count(key) }

internal spec fn Reader.has_words_key(self, key: Text) -> Bool { @script.words_key == key }

internal spec fn Reader.is_playing(self, script: Script<Style, Cue>) -> Bool {
  identical(@script, script)
}

internal spec fn Reader.pages_turned(self) -> Int { turns_in(@script.steps[..@next_step]) }

// The cues that the caller hasn't been given yet, whether or not they're due.
internal spec fn Reader.cues_to_come(self) -> [Cue] { @due + cues_in(@script.steps[@next_step..]) }

internal spec fn Reader.all_glyphs(self) -> [Glyph<Style>] {
  @backlog.flat_map(page => page.glyphs) + @visible + glyphs_in(@script.steps[@next_step..])
}

// Whether a page of the backlog says what's in the box now, and that this choice was picked there.
spec fn Reader.is_recorded_by(self, page: PastPage<Style>, picked: Size?) -> Bool {
  page.id == @script.id
    and page.speaker == @script.speaker
    and identical(page.glyphs, @visible)
    and match picked {
      some(position) => position < @script.choices.size and page.choice == @script.choices[position]
      none => page.choice is none
    }
}
