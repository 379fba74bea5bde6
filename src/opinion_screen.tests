import ../test/keys {
  bookmark_crumley, confirm_and_open, deny_round, down, escape, left, past_recap, right,
  say_nothing_works, send_and_open, then_brill, to_recap,
}
import ./app { App }
import ./player { Player, browsing, browsing_in, seed_5_after }
import ./samples { sample_world, town }

const crumley_opinion = """
  Happier: Crumley
  This year helped 55% (115/210) no help 36% (67/187) +19 ★★★
  Sister charity helped 51% (111/216) no help 34% (62/185) +17 ★★★
  ✓ Backed up
  """

test "o is refused without a bookmark, and says why" {
  screen = seed_5_after("\r").press("o")
  expect screen.contains("There are no bookmarks to ask about.")
  expect screen.contains("Who counts?") and screen.contains("2 opinions left")
}

test "o lists the bookmarks, and going back spends nothing" {
  var player = seed_5_after(bookmark_crumley + then_brill)
  before = player.frame_after("").runs()
  question = player.press("o")
  expect question.contains("Get a second opinion?")
  expect question.contains("Happier: Crumley\nThis year helped 55% (115/210) no help 36% (67/187)")
  expect question.contains("Up early: Brill\nThis year helped 45% (89/197) no help 34% (62/183)")

  expect player.frame_after(each("", "q\r") + escape).runs() == before
  expect player.press("").contains("2 opinions left")
  expect player.press(send_and_open(2)).contains("\n75 of 100 marks")
}

test "Enter spends an opinion on every bookmark, and Esc goes back to the same slice" {
  var player = seed_5_after(bookmark_crumley + then_brill)
  opinion = player.press("o\r")
  expect opinion.contains("1 opinion left") and opinion.contains(crumley_opinion)
  expect opinion.contains("Up early: Brill\nThis year helped 45% (89/197) no help 34% (62/183)")
  expect player.press("\r") == opinion

  screen = player.press(escape)
  expect screen.contains("[Brill]") and screen.contains("▸ Up early")
  expect screen.contains("4 slices tried") and screen.contains("1 opinion left")
  expect screen.contains(") ✓ Happier: Crumley") and screen.contains(") ✗ Up early: Brill")
}

test "a flop costs 40 after a warning, and next year is as it would have been" {
  var player = seed_5_after("{bookmark_crumley}{then_brill}o\r{escape}")
  stakes = player.press("s")
  expect stakes.contains("95 marks if it holds\n✓ Backed up, so a flop costs nothing")
  expect stakes.contains("55 marks if it holds\n✗ Not backed up, so a flop costs 40 marks")

  screen = player.press(confirm_and_open(2))
  expect screen.contains("Next year helped 45% (87/195) no help 29% (55/190)")
  expect screen.contains("Next year helped 35% (79/226) no help 37% (77/210)")
  expect screen.contains("\n55 of 100 marks (95 for the best claim, less 40 for 1 flop)")
}

test "a flop that was backed up costs nothing, and one with too few to say costs 20" {
  var world = sample_world(has_effect: true)
  world.sister_year = town(1, (9, 10), (1, 10))
  var player = browsing_in(world)
  stakes = player.press("{down}{right}{right}b{right}bo\r{escape}{left}{left}bs")
  expect stakes.contains("? Too few to say, so a flop costs 20 marks")
  expect stakes.contains("\nUnchecked, so a flop costs 20 marks")
  expect player.press(confirm_and_open(3))
    .contains("70 of 100 marks (90 for the best claim, less 20 for 2")
}

test "the recap lists a claim that was asked about and dropped, which costs nothing" {
  var player = seed_5_after("{bookmark_crumley}{then_brill}o\r{escape}")
  expect player.press("b{send_and_open(1)}").contains("\n95 of 100 marks\n")
  screen = player.press(to_recap)
  expect screen.contains(
    "Real ✓ Happier: Crumley\nAsked about, but not sent:\nwould have flopped ✗ Up early: Brill\n"
  )
  expect screen.contains("You tried 4 slices. On 3 measures each, that's 12 comparisons.")
}

test "a later bookmark is unchecked, and one that's dropped gets its sign back" {
  var player = seed_5_after("{bookmark_crumley}o\r{escape}")
  expect player.press(then_brill).contains("(62/183) Up early: Brill")

  opinion = player.press("o")
  expect opinion.contains(crumley_opinion) and not opinion.contains("Brill")
  expect opinion.contains("1 opinion left")

  expect not player.press("{escape}1b").contains("✓")
  expect player.press("b").contains("2 +19 ★★★ 55% (115/210) v 36% (67/187) ✓ Happier: Crumley")
  expect player.press(send_and_open(2)).contains("\n75 of 100 marks")
}

test "each sign has its words, and shows on its bookmark" {
  var player = browsing()
  opinion = player.press("{down}{right}b{right}b{right}bo\r")
  expect opinion.contains("helped 50% (55/110) no help 30% (27/90) +20 ★★\n✓ Backed up")
  expect opinion.contains("helped 33% (4/12) no help 42% (5/12) -9\n✗ Not backed up")
  expect opinion.contains("helped nobody (0/0) no help nobody (0/0) too few\n? Too few to say")
  expect opinion.contains("decides whether it holds.")

  screen = player.press(escape)
  for claim_name in ["✓ Braver: Ashby", "✗ Braver: Brill", "? Braver: Crumley"] {
    expect screen.contains(claim_name)
  }
}

// "Saved up: Everyone" and "Got a job: 65+, No pet", in the first round of `--seed 14`.
const bookmark_two_flukes = "\rb{left}{down.repeat(3)}{left}\tb"

// Bookmarks whichever claims about everyone have a lead.
const bookmark_everyone = "\rb\tb\tb"

test "the sister charity has 1,600 people" {
  opinion = Player.new(App.new(14)).press("{bookmark_two_flukes}o\r")
  expect opinion.contains(
    "Got a job: 65+, No pet\nThis year helped 58% (26/45) no help 35% (19/55)"
  )

  everyone = opinion.lines().first_where(line => line.starts_with("Sister")) else panic("no row")
  totals = everyone.split('/').list()[1..].filter_map(part => part.cut(')').0.to_int())
  expect totals.size == 2 and totals.sum() == 1600
}

test "saying that nothing works sends none of the claims that were asked about" {
  var player = Player.new(App.new(14))
  expect player.press("{bookmark_two_flukes}o\r{escape}{say_nothing_works}")
    .contains("\n100 of 100 marks\n")
  screen = player.press(to_recap)
  expect screen.contains("would have flopped ✗ Saved up: Everyone\n")
  expect screen.contains("would have held ✗ Got a job: 65+, No pet\n")
}

test "two opinions last a game, and a new game has two again" {
  var player = Player.new(App.new(14))
  expect player.press("{bookmark_two_flukes}o\r{escape}{say_nothing_works}{past_recap}")
    .contains("1 opinion left")

  opinion = player.press("{bookmark_everyone}o\r")
  expect opinion.contains("The sister charity's opinion") and opinion.contains("0 opinions left")
  expect player.press("{escape}\tb\tb\tb").count("(empty)") == 3
  expect player.press("o") == opinion

  none_left = "You have no second opinions left"
  expect player.press("{escape}{say_nothing_works}{past_recap}\ro").contains(none_left)
  screen = player.press("{left}b\tb\tbo")
  expect screen.contains(none_left) and screen.count("(empty)") < 3

  expect player.press("{say_nothing_works}{past_recap}{deny_round.repeat(2)}")
    .contains("opinion in rounds 1 and 2.")
  expect player.press("p").contains("2 opinions left")
}
