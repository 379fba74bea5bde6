// Plays the largest round that there can be, by trying every slice, and then undoes every move. It
// takes about a minute. Set PROGRAM to the built program's path.
import ../test/keys { escape, say_nothing_works, to_next_slice, to_recap }
import ../test/terminal_player { Player }

fn main() {
  var player = Player.start(seed: 5)
  player.press("\r", until: "1 slice tried")
  for tried in 2..=15_625 {
    player.press(to_next_slice(tried - 1), until: " {tried.with_commas()} slices tried")
  }

  // Each move turned one trait. A look at the help shows that a run of undos has been handled.
  for _ in 0..15_624 / 24 {
    player.press("u".repeat(24) + "?", until: "Reading the results")
    player.press("?", until: "15,625 slices tried")
  }

  player.press("", until: "1,600 of 1,600 people")
  player.press("u", until: "Nothing to undo.")
  player.press("cbo\r", until: "Sister charity")
  player.press(escape, until: "15,625 slices tried")
  player.press(
    say_nothing_works + to_recap,
    until: "You tried 15,625 slices. On 3 measures each, that's 46,875 comparisons.",
  )
  player.press(escape, until: "of 100 marks")
  player.press("\r", until: "You tried 15,625 slices.")
  player.press("q", until: "Quit this game?")
  player.press("q", until: "You tried 15,625 slices.")
  _ = player.quit("qy")
}
