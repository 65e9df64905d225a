// Plays the story in a box on the terminal.

import dialogue { Bookmark, Reader, Script, TextBox }
import unicode
import extra/term_ui as ui
import extra/tui
import ./story { Cue, Look, Scene }

const wide_box = TextBox { width: 46, lines: 3 }
const narrow_box = TextBox { width: 28, lines: 2 }

// The rest of a stall isn't counted, since the player couldn't read or be heard during it.
const longest_frame = 100ms

// The lamp is saved too, since the cues that lit it or put it out don't fire again.
type Save { scene: Scene, is_lamp_lit: Bool, bookmark: Bookmark }

pub type Game {
  reader: Reader<Look, Cue>,
  box: TextBox = wide_box,
  saved: Save? = none,  // It lasts until the demo ends.
  scene: Scene = :door,
  highlighted: Int = 0,
  is_lamp_lit: Bool = false,
  sound: Text = "",
  sound_ends: Duration = 0s,
  last_frame: Duration = 0s,
}

pub fn Game.new() -> Game {
  var game = Game { reader: Reader.new() }
  game.begin(:door)
  game
}

pub fn Game.show(edit self) {
  @handle_input()
  ui.column(width: :fixed(@box.width + 4), () => {
    @draw_scene()
    @draw_box()
    @draw_choices()
    ui.spacer()
    @draw_backlog()
  })

  ui.key_help()
}

fn Game.begin(edit self, scene: Scene) {
  (@scene, @highlighted) = (scene, 0)
  @reader.start(Script.new(story.passage(scene), @box, width_of)) catch e {
    panic("the story fits its box, and a scene begins when the last has ended: {e}")
  }
}

fn width_of(text: Str, _look: Look?) -> Int { unicode.display_width(text) }

fn Game.save(edit self) {
  bookmark = @reader.bookmark() catch e {
    panic("each call is followed by `react`, which takes the cues and begins a scene: {e}")
  }

  @saved = Save { scene: @scene, is_lamp_lit: @is_lamp_lit, bookmark }
  @play("(saved)")
}

// This takes a new reader, since closing the old one would fire the rest of its cues.
fn Game.load(edit self) {
  saved = copy @saved else return @play("(nothing saved)")
  var reader = Reader<Look, Cue>.new(seen: @reader.seen())
  reader.set_auto_advance(@reader.auto_advance)
  _ = reader.resume(saved.bookmark, story.passage(saved.scene), @box, width_of) catch e {
    panic("the story fits its box, and hasn't changed since it was saved: {e}")
  }

  (@reader, @scene, @is_lamp_lit, @highlighted) = (reader, saved.scene, saved.is_lamp_lit, 0)
  @play("(loaded)")
  @react()
}

fn Game.switch_box(edit self) {
  @box = if @box == wide_box { narrow_box } else { wide_box }
  @reader.set_box(@box, width_of) catch e { panic("the story fits both boxes: {e}") }
  @react()
}

fn Game.handle_input(edit self) {
  if ui.every("frame", 16ms) {
    now = ui.elapsed()
    @reader.tick(min(now - replace(edit @last_frame, now), longest_frame))
    @react()
  }

  // A terminal repeats a key that's held, and never says when it comes up. So a repeat can't be
  // told from a new press, and the key that finishes a page mustn't be the one that picks.
  if ui.is_pressed(:char(' '), help: "next") {
    _ = @reader.press()
    @react()
  }

  if not @reader.choices().is_empty() and ui.is_pressed(:enter, help: "pick") {
    _ = @reader.press(@highlighted)
    @react()
  }

  if ui.is_pressed(:char('s'), help: "skip") {
    @reader.close()
    @react()
  }

  if ui.is_pressed(:up) and @highlighted > 0 { @highlighted -= 1 }
  if ui.is_pressed(:down) and @highlighted + 1 < @reader.choices().size { @highlighted += 1 }
  if ui.is_pressed(:char('a'), help: "auto") { @reader.set_auto_advance(not @reader.auto_advance) }
  if ui.is_pressed(:char('f'), help: "fast") {
    @reader.set_fast_forward(not @reader.is_fast_forwarding)
  }

  if ui.is_pressed(:char('v'), help: "save") { @save() }
  if ui.is_pressed(:char('l'), help: "load") { @load() }
  if ui.is_pressed(:char('b'), help: "box") { @switch_box() }
  if ui.is_pressed(:char('q'), help: "quit") { ui.quit() }
}

fn Game.react(edit self) {
  for cue in @reader.take_cues() {
    match cue {
      :knock => @play("knock knock")
      :thunder => @play("KRAKOOM")
      :get_match => @play("(you have a match)")
      :lamp(is_lit) => @is_lamp_lit = is_lit
    }
  }

  if @reader.phase is :idle { @begin(story.next(@scene, @reader.picked)) }
}

fn Game.play(edit self, sound: Str) { (@sound, @sound_ends) = (sound, @last_frame + 800ms) }

fn Game.draw_scene(self) {
  lamp = if @is_lamp_lit { "  ≡≡≡≡ [*] ≡≡≡≡" } else { "       [ ]" }
  ui.label(lamp, style: tui.Style { color: if @is_lamp_lit { :yellow } else { :usual } })
  ui.label("       | |        {if @last_frame < @sound_ends { @sound[..] } else { "" }}")
  ui.label("~~~~~~/_n_\\" + "~".repeat(@box.width - 7), style: tui.Style { color: :blue })
}

fn Game.draw_box(self) {
  ui.panel(
    @reader.speaker(),
    padding: (1, 0),
    () => ui.canvas(height: :fixed(@box.lines), (edit frame) => {
      for glyph in @reader.visible {
        frame.put(glyph.x, glyph.line, glyph.text, style_of(glyph.style))
      }
    }),
  )

  mode = if @reader.is_fast_forwarding {
    "fast-forward"
  } else if @reader.auto_advance {
    "auto"
  } else {
    ""
  }

  ui.label("{mode} {if @reader.phase is :page_finished { "▼" } else { " " }} ", align: :right)
}

fn Game.draw_choices(self) {
  for position, choice in @reader.choices() {
    mark = if @reader.can_pick() and position == @highlighted { "▶" } else { " " }
    ui.label("  {mark} {choice}", style: tui.Style { dim: not @reader.can_pick() })
  }
}

fn Game.draw_backlog(self) {
  for page in @reader.backlog.last_items(2) {
    ui.separator()
    ui.text(dialogue.plain_text(page.glyphs), style: tui.Style { dim: true })
    if page.choice is some(choice) { ui.label("▶ {choice}", style: tui.Style { dim: true }) }
  }
}

table style_of(look: Look?) -> tui.Style {
  none           => tui.Style {}
  some(:loud)    => tui.Style { bold: true, color: :red }
  some(:whisper) => tui.Style { italic: true, dim: true }
  some(:name)    => tui.Style { color: :cyan }
}
