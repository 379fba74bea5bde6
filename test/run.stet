// Plays a whole game in the built program, gives up another, and asks and undoes in a third.
import ./terminal_player { Player }

fn main() {
  var player = Player.start()
  for round in 1..=5 {
    player.press("\r", until: "1 slice tried")
    player.press("\x1b[C\x1b[B\x1b[C", until: "3 slices tried")
    player.press("n\r", until: "of 100 marks")
    player.press("\r".repeat(50), until: "You tried 3 slices.")
    player.press("\x1b", until: "of 100 marks")
    player.press("\r", until: "You tried 3 slices.")
    player.press(
      " ",
      until: if round < 5 { "Round {round + 1} of 5" } else { "after trying 15 slices." },
    )
  }

  if player.quit("q") != "" { panic("it printed something after the career") }

  player = Player.start()
  player.press("q", until: "Quit this game?")
  player.press("\r", until: "You write the grants")
  printed = player.quit("qy")
  if printed.strip_prefix("To play these rounds again, add --seed ")?.to_int() is none {
    panic("it left {printed} on the terminal")
  }

  player = Player.start(seed: 5)
  player.press("\r\x1b[B\x1b[C\x1b[C\x1b[Cb\x1b[D\t\tbo", until: "Get a second opinion?")
  player.press("\r", until: "✗ Not backed up")
  player.press("\x1b", until: "✓ Happier: Crumley")
  player.press("\x1bb\x1b\x1b[D?", until: "Reading the results")  // Alt-b and Alt-← do nothing.
  player.press("?", until: "✗ Up early: Brill")
  player.press("b", until: "2 (empty)")
  player.press("u", until: "✗ Up early: Brill")
  player.press("s\r\r\r", until: "55 of 100 marks")
  _ = player.quit("qy")
}
