import ./player { Player, right }

test "a game goes from a briefing, through five rounds, to the career" {
  var player = Player.new(App.new(3))
  for number in 1..=5 {
    briefing = player.press("")
    expect briefing.contains("Round {number} of 5")
    expect briefing.contains("You write the grants for {player.app.game.charity().title}")
    expect player.press("\r").contains("1 slice tried")
    expect player.press("{right}\tn\r\r").contains("You tried 2 slices.")
    _ = player.press("\r")
  }

  screen = player.press("")
  luck_rounds = screen.count("only luck nothing works 2 100")
  expect luck_rounds + screen.count("real effect nothing works 2 0") == 5
  expect screen.contains("{100 * luck_rounds} of 500 marks, after trying 10 slices.")
  expect screen.contains("--seed 3")
}
