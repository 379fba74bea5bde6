import ../test/keys { bookmark_crumley, escape, paste }
import ./app { App }
import ./player { Player, every_key, game_keys, pick_key, places, seed_5_after }

test "a slip onto q asks first, and another key goes back to the bookmark" {
  var player = seed_5_after(bookmark_crumley)
  expect player.press("").contains("4 slices tried")
  expect player.press("").contains("55% (115/210) v 36% (67/187) Happier: Crumley")
  before = player.frame_after("")
  question = player.press("q")
  expect not player.session.has_quit()
  expect question.contains("Quit this game?") and not question.contains("seed")
  expect player.frame_after(each("b", "q", escape)).runs() == before.runs()
  expect not player.session.has_quit()
}

test "the Enter that answers the question doesn't send the proposal too" {
  var player = seed_5_after(bookmark_crumley)
  expect player.press("sq\r").contains("Send the proposal?")
  expect player.app.game.round.report is none and not player.session.has_quit()
}

test "the question fills the window, and says what the keys do" {
  var player = seed_5_after(each(places))
  player.session.resize(each((80, 24), (150, 50)))
  lines = player.press("q").lines().map(line => Text(line.replace("─", "").trim()))
  expect lines.filter(line => not line.is_empty()) == [
    "Find a Flattering Number",
    "Quit this game?",
    "Nothing is saved.",
    "y quit Any other key go back",
  ]
}

test "a pasted y doesn't quit" {
  var player = seed_5_after(bookmark_crumley)
  expect player.press("q" + paste("y")).contains("Happier: Crumley")
  expect not player.session.has_quit()
}

test "the question waits while the window is too small" {
  var player = seed_5_after(bookmark_crumley)
  _ = player.press("q")
  player.session.resize((79, 24))
  expect player.press("yb").starts_with("Please make this window") and not player.session.has_quit()
  player.session.resize((80, 24))
  expect player.press("").contains("Quit this game?")
  expect player.press("b").contains("Happier: Crumley")
}

test "no one key but Ctrl-C loses a game, on any screen before the career" {
  start = seed_5_after(each(places))
  for key in every_key {
    var player = copy start
    _ = player.press(key)
    expect not player.session.has_quit() and player.app.game.seed == 5
  }
}

test "after q, any key but y goes back to the same screen, and does nothing else" {
  var player = seed_5_after(each(places))
  (app, screen) = (copy player.app, player.frame_after("").runs())
  for key in every_key.filter(key => key != "y") {
    expect player.press("q").contains("Quit this game?")
    expect player.frame_after(key).runs() == screen
    expect player.app == app and not player.session.has_quit()
  }
}

// Each is a key to play, and then one to answer the question with.
type Presses = List<(u8, u8)> where it.size <= 40

test "changing my mind about quitting makes no difference to the rest of the game" (
  seed: u8,
  presses: Presses,
) {
  var steady = Player.new(App.new(seed)), wavering = Player.new(App.new(seed))
  all_but_q = game_keys.filter(key => key != "q")
  for (press, answer) in presses {
    key = pick_key(press, all_but_q)
    slip = "q{pick_key(answer)}"
    if steady.app.game.is_over() { return }
    expect wavering.frame_after(slip + key).runs() == steady.frame_after(key).runs()
    expect wavering.app == steady.app and not wavering.session.has_quit()
  }
}
