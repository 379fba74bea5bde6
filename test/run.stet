// Plays a whole game in the built program.
import ./terminal_player { Player }

fn main() {
  var player = Player.start()
  for round in 1..=5 {
    player.press("\r", until: "1 slice tried")
    player.press("\x1b[C\x1b[B\x1b[C", until: "3 slices tried")
    player.press("n\r", until: "of 100 marks")
    player.press("\r", until: "You tried 3 slices.")
    player.press(
      "\r",
      until: if round < 5 { "Round {round + 1} of 5" } else { "after trying 15 slices." },
    )
  }

  player.quit()
}
