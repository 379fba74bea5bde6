import ./app { App }
import ./player { Player, down, escape, right }

// Starts with `--seed 5`, and bookmarks "Happier: Crumley".
fn with_a_bookmark() -> Player {
  var player = Player.new(App.new(5))
  screen = player.press("\r{down}{right.repeat(3)}b")
  expect screen.contains("4 slices tried")
  expect screen.contains("55% (115/210) v 36% (67/187) Happier: Crumley")
  player
}

test "a slip onto q asks first, and another key goes back to the bookmark" {
  var player = with_a_bookmark()
  before = player.frame_after("")
  question = player.press("q")
  expect not player.session.has_quit()
  expect question.contains("Quit this game?") and not question.contains("seed")
  expect player.frame_after(each("b", "q", escape)).runs() == before.runs()
  expect not player.session.has_quit()
}

test "the Enter that answers the question doesn't send the proposal too" {
  var player = with_a_bookmark()
  expect player.press("sq\r").contains("Send the proposal?")
  expect player.app.game.round.report is none and not player.session.has_quit()
}
