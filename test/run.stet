// Plays a whole game in the built program, gives up another, and asks and undoes in a third.
import ./keys {
  alt, bookmark_crumley, down, escape, left, right, say_nothing_works, send_and_open, then_brill,
}
import ./terminal_player { Player }

fn main() {
  var player = Player.start()
  for round in 1..=5 {
    player.press("\r", until: "1 slice tried")
    player.press("{right}{down}{right}", until: "3 slices tried")
    player.press(say_nothing_works, until: "of 100 marks")
    player.press("\r".repeat(50), until: "You tried 3 slices.")
    player.press(escape, until: "of 100 marks")
    player.press("\r", until: "You tried 3 slices.")
    player.press(
      " ",
      until: if round < 5 { "Round {round + 1} of 5" } else { "after trying 15 slices." },
    )
  }

  if player.quit("q") != "" { panic("it printed something after the career") }

  player = Player.start()
  player.press("q", until: "Quit this game?")
  player.press("\r", until: "You write the grants")
  printed = player.quit("qy")
  if printed.strip_prefix("To play these rounds again, add --seed ")?.to_int() is none {
    panic("it left {printed} on the terminal")
  }

  player = Player.start(seed: 5)
  player.press("{bookmark_crumley}{then_brill}o", until: "Get a second opinion?")
  player.press("\r", until: "✗ Not backed up")
  player.press(escape, until: "✓ Happier: Crumley")
  player.press("{alt("b")}{alt(left)}?", until: "Reading the results")  // Alt does nothing.
  player.press("?", until: "✗ Up early: Brill")
  player.press("b", until: "2 (empty)")
  player.press("u", until: "✗ Up early: Brill")
  player.press(send_and_open(2), until: "55 of 100 marks")
  _ = player.quit("qy")
}
