type Player { game: Game, session: ui.Session }

// Types the keys, lets some seconds and frames go by, and returns the screen.
fn Player.play(edit self, keys: Str, seconds: Int, frames: Int = 0) -> Text {
  @session.send_keys(keys)
  var screen = ""
  for _ in 0..seconds * 10 + frames {
    @session.advance(100ms)
    screen =
      @session.render((edit provider) => with ui.View = edit provider { @game.show() }).text()
  }

  screen
}

test "the story can be played, and then skipped as far as a branch that's new" {
  var player = Player { game: Game.new(), session: ui.Session.new((80, 24)) }
  expect player.play("a", 40).contains("▶ Run for the stairs") and not player.game.is_lamp_lit
  expect player.play("\r", 20).contains("▶ Begin again") and player.game.is_lamp_lit
  expect player.play("a\rf", 2).contains("▶ Run for the stairs") and not player.game.is_lamp_lit
  screen = player.play("\x1b[B\rf", 1)
  expect screen.contains("The lift?") and not screen.contains("bucket")
}

test "the lamp goes out even if that scene is skipped" {
  var player = Player { game: Game.new(), session: ui.Session.new((80, 24)) }
  expect player.play("s", 1).contains("Nobody comes") and player.game.is_lamp_lit
  expect player.play("s", 1).contains("The lift?") and not player.game.is_lamp_lit
}

test "a load goes back to the saved page and lamp, and doesn't repeat the thunder" {
  var player = Player { game: Game.new(), session: ui.Session.new((80, 24)) }
  expect player.play("l", 1).contains("Rain, wind")
  expect player.play("s v", 2).contains("Oh dear.") and not player.game.is_lamp_lit
  expect player.play("sss", 2).contains("The end.") and player.game.is_lamp_lit
  screen = player.play("l", 0, frames: 1)
  expect screen.contains("Oh dear.") and screen.contains("(loaded)") and not player.game.is_lamp_lit
}

test "the box can be switched back and forth in the middle of a page" {
  var player = Player { game: Game.new(), session: ui.Session.new((80, 24)) }
  expect player.play(" ", 1).contains("Rain, wind, and one lit window on the whole")
  screen = player.play("b", 1)
  expect screen.contains("window on the whole black") and not screen.contains("coast")
  expect player.play("b", 0, frames: 1).contains("You knock. Nothing.")
}

// Lets some time go by in one frame, which handles the keys.
fn Player.frame(edit self, elapsed: Duration, keys: Str = "") {
  @session.advance(elapsed)
  @session.send_keys(keys)
  _ = @session.render((edit provider) => with ui.View = edit provider { @game.show() })
}

// Returns a player at the start of the last scene, which has one page and a choice.
fn at_ending() -> Player {
  var player = Player { game: Game.new(), session: ui.Session.new((80, 24)) }
  player.game.reader.close()
  player.game.begin(:ending)
  player.frame(0s)
  player
}

// A terminal doesn't say when a key comes up. One that's held is sent again after a delay.
test "a key that's held to finish the page doesn't go on to pick a choice" {
  var player = at_ending()
  player.frame(20ms, " ")
  for _ in 0..24 { player.frame(20ms) }
  player.frame(20ms, " ")
  expect player.game.scene is :ending
}

test "no held key both finishes a page and picks a choice, however late it starts to repeat" {
  var player = at_ending()
  key = each(" ", "\r", "a", "f", "v", "l", "b", "\x1b[A", "\x1b[B")
  delay = each(200ms, 420ms, 660ms, 2s)
  player.frame(20ms, key)
  has_finished_page = player.game.reader.phase is not :typing
  for _ in 0..delay.ms() / 20 { player.frame(20ms) }
  for _ in 0..30 { player.frame(40ms, key) }
  expect not has_finished_page or player.game.scene is :ending
}

test "hammering doesn't pick a choice when a frame stalls" {
  var player = at_ending()
  player.frame(20ms, " ")
  player.frame(20ms, "\r")
  player.frame(500ms, "\r")
  expect player.game.scene is :ending
}

test "hammering never picks a choice, wherever a frame stalls and for however long" {
  var player = at_ending()
  (stalled, stall) = (each(0..12), each(300ms, 400ms, 1h))
  player.frame(20ms, " ")
  for frame in 0..24 {
    is_pressed = frame % 10 == 0 or frame == stalled
    player.frame(if frame == stalled { stall } else { 20ms }, if is_pressed { "\r" } else { "" })
    expect player.game.scene is :ending
  }
}

test "every key is listed on a terminal with 80 columns, even at the choices" {
  var player = at_ending()
  expect player.play(" ", 1).contains("pick  s skip  a auto  f fast  v save  l load  b box  q quit")
}
