type Player { game: Game, session: ui.Session }

// Types the keys, lets some seconds go by, and returns the screen.
fn Player.play(edit self, keys: Str, seconds: Int) -> Text {
  @session.send_keys(keys)
  var screen = ""
  for _ in 0..seconds * 10 {
    @session.advance(100ms)
    screen =
      @session.render((edit provider) => with ui.View = edit provider { @game.show() }).text()
  }

  screen
}

test "the story can be played, and then skipped as far as a branch that's new" {
  var player = Player { game: Game.new(), session: ui.Session.new((80, 24)) }
  expect player.play("a", 40).contains("▶ Run for the stairs") and not player.game.is_lamp_lit
  expect player.play(" ", 20).contains("▶ Begin again") and player.game.is_lamp_lit
  expect player.play("a f", 2).contains("▶ Run for the stairs") and not player.game.is_lamp_lit
  screen = player.play("\x1b[B f", 1)
  expect screen.contains("The lift?") and not screen.contains("bucket")
}

test "the lamp goes out even if that scene is skipped" {
  var player = Player { game: Game.new(), session: ui.Session.new((80, 24)) }
  expect player.play("s", 1).contains("Nobody comes") and player.game.is_lamp_lit
  expect player.play("s", 1).contains("The lift?") and not player.game.is_lamp_lit
}
