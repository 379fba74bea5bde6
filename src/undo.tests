// Taking back moves with u, in the first round of `--seed 5`.
import ../test/keys {
  bookmark_crumley, down, escape, past_recap, right, say_nothing_works, send, send_and_open,
  then_brill, to_recap,
}
import ./player { seed_5_after }

const crumley = "+19 ★★★ 55% (115/210) v 36% (67/187) Happier: Crumley"
const brill = "+11 ★ 45% (89/197) v 34% (62/183) Up early: Brill"

// This leaves the player on Brill and Up early.
const two_claims = bookmark_crumley + then_brill

fn is_on(screen: Str, town: Str, measure: Str) -> Bool {
  screen.lines()[3].contains("[{town}]") and screen.contains("▸ {measure} helped")
}

test "u brings back the slice that c cleared, and the trait that was selected" {
  var player = seed_5_after(two_claims)
  expect player.press("").contains("1 {crumley}\n▸ 2 {brill}")
  before = player.frame_after("").runs()
  expect player.press("c").contains("1,600 of 1,600 people")

  screen = player.press("{down}{down}u")
  expect is_on(screen, "Brill", "Up early") and screen.contains("▸ Town")
  expect player.frame_after("").runs() == before
}

test "u puts a dropped claim back in its old place" {
  var player = seed_5_after(two_claims)
  expect player.press("1b").contains("\n1 {brill}\n2 (empty)")

  screen = player.press("u")
  expect is_on(screen, "Crumley", "Happier") and screen.contains("▸ 1 {crumley}\n2 {brill}")
  expect is_on(player.press("u"), "Brill", "Up early")
  expect player.press(send_and_open(2)).contains("\n75 of 100 marks")
}

test "each u takes back one more move" {
  var player = seed_5_after(two_claims)
  for (town, measure) in [
    ("Brill", "Up early"),
    ("Brill", "No colds"),
    ("Brill", "Happier"),
    ("Crumley", "Happier"),
  ] {
    screen = player.press("u")
    expect is_on(screen, town, measure) and screen.contains("1 {crumley}\n2 (empty)")
  }

  expect player.press("u").count("(empty)") == 3
  expect player.press("s").contains("Bookmark a claim with b first")
}

test "u passes over whatever isn't a move" {
  var player = seed_5_after("\r")
  expect player.press("u").contains("\nNothing to undo.\n")
  screen = player.press("c2{down}t{escape}?{escape}u")
  expect screen.contains("\nNothing to undo.\n") and screen.contains("▸ Town")

  refused = player.press("\tb")
  expect is_on(refused, "Any", "No colds") and refused.contains("has to be ahead")
  undone = player.press("u")
  expect is_on(undone, "Any", "Happier") and not undone.contains("Nothing to undo.")
  expect player.press("u") == screen
}

test "a refused undo is still shown after q and back, and the next key dismisses it" {
  var player = seed_5_after("\r")
  expect player.press("uqb").contains("Nothing to undo.")
  expect not player.press(down).contains("Nothing to undo.")
}

test "going to the bookmark that I'm already on isn't a move" {
  expect seed_5_after(two_claims).press("2u").contains("1 {crumley}\n2 (empty)")
}

test "u takes nothing back from a question, or from the last round" {
  var player = seed_5_after(two_claims)
  expect player.press("su").contains("Send the proposal?")
  expect player.press("{escape}qu").contains("1 {crumley}\n▸ 2 {brill}")
  expect player.press("u").contains("1 {crumley}\n2 (empty)")
  expect player.press(send_and_open(1)).contains("\n95 of 100 marks")

  screen = player.press("{past_recap}\ru")
  expect screen.contains("Round 2 of 5") and screen.contains("\nNothing to undo.\n")
}

test "u does nothing on the other screens" {
  var player = seed_5_after(two_claims)
  recap = say_nothing_works + to_recap
  briefing = say_nothing_works + past_recap
  career = briefing + "\r\t{say_nothing_works}{past_recap}".repeat(4)
  screens: List<Text> = ["t", "?", "o", "o\r", "s", "n", send, recap, briefing, career]
  before = player.press(each(screens))
  app = copy player.app
  expect player.press("u") == before and player.app == app
}

test "a dropped claim comes back with its sign" {
  var player = seed_5_after(two_claims)
  signed = player.press("o\r{escape}")
  expect signed.contains("✓ Happier: Crumley") and signed.contains("✗ Up early: Brill")
  expect player.press("b").contains("2 (empty)")
  expect player.press("u") == signed
  expect player.press(send_and_open(2)).contains("\n55 of 100 marks")
}

test "u goes back however many moves there are" {
  var player = seed_5_after("\r")
  expect is_on(player.press("\t".repeat(1000)), "Any", "No colds")
  screen = player.press("u".repeat(1000))
  expect is_on(screen, "Any", "Happier") and not screen.contains("Nothing to undo.")
  expect player.press("u").contains("\nNothing to undo.\n")
}

test "a slice that's taken back still counts as tried" {
  var player = seed_5_after(two_claims)
  screen = player.press("u".repeat(8))
  expect screen.contains("4 slices tried") and screen.contains("Crumley★★★")
  expect is_on(screen, "Any", "Happier")
  expect player.press("n\r\r").contains("You tried 4 slices.")
}

test "going back to before an opinion neither refunds it nor loses it" {
  var player = seed_5_after(two_claims)
  opinion = player.press("o\r")
  screen = player.press(escape + "u".repeat(8))
  expect screen.count("(empty)") == 3 and screen.contains("1 opinion left")
  expect player.press("o") == opinion
  expect player.press("{escape}{right}{right}\t\tb").contains("✗ Up early: Brill")
  expect player.press(send_and_open(1) + to_recap).contains("would have held ✓ Happier: Crumley")
}

test "every key has its hint, even beside the longest" {
  expect seed_5_after(two_claims).press("").ends_with("""
    ↑↓ trait ←→ narrow Tab measure c clear t table 1-3 go to claim ? help
    b drop claim u undo o second opinion s send n nothing works q quit
    """)
}
