import ./player { Player, browsing, escape, right }

test "a game goes from a briefing, through five rounds, to the career" {
  var player = Player.new(App.new(3))
  for number in 1..=5 {
    briefing = player.press("")
    expect briefing.contains("Round {number} of 5")
    expect briefing.contains("You write the grants for {player.app.game.charity().title}")
    expect player.press("\r").contains("1 slice tried")
    expect player.press("{right}\tn\r\r").contains("You tried 2 slices.")
    _ = player.press("\r")
  }

  screen = player.press("")
  luck_rounds = screen.count("only luck nothing works 2 100")
  expect luck_rounds + screen.count("real effect nothing works 2 0") == 5
  expect screen.contains("{100 * luck_rounds} of 500 marks, after trying 10 slices.")
  expect screen.contains("--seed 3")
}

test "? shows all of the help, and Esc goes back" {
  var player = browsing()
  screen = player.press("?")
  expect screen.contains("under 1 time in 20")
    and screen.contains("if nothing does, and otherwise 0.")
  expect player.press(escape).contains("Who counts?")
}

test "the game waits while the window is too small" {
  var player = browsing()
  player.session.resize(each((79, 24), (80, 23)))
  expect player.press("{right}n\r").starts_with("Please make this window at least 80 by 24")
  player.session.resize((80, 24))
  expect player.press("").contains("1 slice tried")
}

test "q and y quit from any screen" {
  var player = browsing()
  _ = player.press(each("", "?", "t", "n", "n\r", "n\r\r", "n\r\r\r") + "qy")
  expect player.session.has_quit()
}

test "a window of any size can be drawn" (columns: u8, rows: u8) {
  var player = browsing()
  _ = player.press("bs\r\r\r")
  player.session.resize((Int(columns), Int(rows)))
  _ = player.press("")
}

test "p starts a new game from the career screen, and Enter doesn't skip it" {
  var player = Player.new(App.new(3))
  expect player.press("\rn\r\r\r".repeat(5) + "\r\r").contains("Your career")
  Random.below.answer_next(42)
  expect player.press("p").contains("Round 1 of 5 · 0 marks so far")
  expect player.app.game.seed == 42
}
