// A short story for the terminal, which uses the package as a game would.

import screen_io { ScreenIo }
import terminal
import extra/term_ui as ui
import ./game { Game }

fn main() {
  var state = Game.new()
  (_, received) = terminal.full_screen(2s, screen => with ScreenIo = screen.io() {
    ui.run(edit state, (edit draft, edit provider) => with ui.View = edit provider { draft.show() })
  })

  if received is some(signal) { Signals.exit_with_signal(signal) }
}
