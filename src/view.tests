import ../test/keys {
  bookmark_crumley, deny_every_round, down, escape, past_recap, paste, right, say_nothing_works,
  send_and_open, to_recap,
}
import ./people { Person }
import ./player { Player, browsing, browsing_in, seed_5_after }
import ./slices { Slice }
import ./world { Effect, Truth, World }

test "a game goes from a briefing, through five rounds, to the career" {
  var player = Player.new(App.new(3))
  for number in 1..=5 {
    briefing = player.press("")
    expect briefing.contains("Round {number} of 5")
    expect briefing.contains("You write the grants for {player.app.game.charity().title}")
    expect player.press("\r").contains("1 slice tried")
    expect player.press("{right}\t{say_nothing_works}{to_recap}").contains("You tried 2 slices.")
    _ = player.press(" ")
  }

  screen = player.press("")
  luck_rounds = screen.count("only luck nothing works 2 100")
  expect luck_rounds + screen.count("real effect nothing works 2 0") == 5
  expect screen.contains("{100 * luck_rounds} of 500 marks, after trying 10 slices.")
  expect screen.contains("--seed 3")
}

test "? shows all of the help, and Esc goes back" {
  var player = browsing()
  screen = player.press("?")
  expect screen.contains("under 1 time in 20")
    and screen.contains("if nothing does, and otherwise 0.")
  expect screen.contains("""
    Press o to put your bookmarks to that test on a sister charity's people:
    ✓ Backed up, so a flop costs nothing
    ? Too few to say, so a flop costs 20 marks
    ✗ Not backed up, so a flop costs 40 marks
    Esc back q quit
    """)
  expect not screen.contains("…")
  expect player.press(escape).contains("Who counts?")
}

test "Space stays on the help, and Enter goes back to the very same screen" {
  var player = seed_5_after(bookmark_crumley)
  before = player.frame_after("").runs()
  help = player.press("?")
  expect help.contains("Reading the results") and player.press(" ") == help
  expect player.frame_after("\r").runs() == before
}

test "neither a capital letter nor a paste does anything while I'm browsing" {
  var player = seed_5_after("{bookmark_crumley}? \r")
  (app, before) = (copy player.app, player.frame_after("").runs())
  for key in "BCSNQUOT".char_list().map(letter => "{letter}") + [paste("bsn")] {
    expect player.frame_after(key).runs() == before and player.app == app
  }
}

test "each charity's briefing mentions second opinions and fits, and so do the key hints" {
  var player = Player.new(App.new(3))
  for _ in 1..=5 {
    briefing = player.press("")
    expect briefing.replace("\n", " ").contains("ask a sister charity for a second opinion.")
    expect not briefing.contains("…") and briefing.ends_with("q quit")
    expect player.press("\ro")
      .ends_with("? help\nb bookmark u undo o second opinion s send n nothing works q quit")

    _ = player.press(say_nothing_works + past_recap)
  }
}

// Three seasons' people, who otherwise have the longest names. Help always works, in every year.
fn wordiest_world() -> World {
  year = List.filled_by(1200, i => Person {
    levels: [0, 2, 1 + i % 3, 2, 1, 2],
    was_helped: i % 2 == 0,
    succeeded: [i % 2 == 0; 3],
  })

  effect = Effect { slice: Slice { levels: [0, none, none, 2, none, none] }, measure: 1, lift: 40 }
  truth = Truth { usual_chances: [30; 3], effect }
  World { truth, this_year: year, next_year: year, sister_year: year }
}

test "the screens fit with three long claims asked about, and three others sent" {
  var player = browsing_in(wordiest_world())
  narrow = [1, 3, 2, 3, 2, 3].map(steps => right.repeat(steps) + down).join("") + down + down
  on_each_measure = "b\tb\tb\t"
  _ = player.press(narrow + on_each_measure)
  for (keys, last_words) in [
    ("o", "if it's not backed up."),
    ("\r", "whether it holds."),
    ("{escape}s", "is paid for."),
    ("{escape}{on_each_measure}{right}{on_each_measure}{send_and_open(3)}", "100 of 100 marks"),
    (to_recap, "★●★"),
  ] {
    screen = player.press(keys)
    expect screen.replace("\n", " ").contains(last_words) and screen.ends_with("q quit")
    expect not screen.contains("…")
  }

  expect player.press("").count("would have held ✓") == 3
}

test "the game waits while the window is too small" {
  var player = browsing()
  player.session.resize(each((79, 24), (80, 23)))
  expect player.press("{right}{say_nothing_works}")
    .starts_with("Please make this window at least 80 by 24")
  player.session.resize((80, 24))
  expect player.press("").contains("1 slice tried")
}

test "q and y quit from any screen" {
  var player = browsing()
  (recap, briefing) = (say_nothing_works + to_recap, say_nothing_works + past_recap)
  screens: List<Text> = ["", "?", "t", "n", say_nothing_works, recap, briefing]
  _ = player.press(each(screens) + "qy")
  expect player.session.has_quit()
}

test "a window of any size can be drawn" (columns: u8, rows: u8) {
  var player = browsing()
  _ = player.press("b{send_and_open(1)}{to_recap}")
  player.session.resize((Int(columns), Int(rows)))
  _ = player.press("")
}

test "p starts a new game from the career screen, and neither Enter nor Space skips it" {
  var player = Player.new(App.new(3))
  expect player.press(deny_every_round + "\r\r  ").contains("Your career")
  Random.below.answer_next(42)
  expect player.press("p").contains("Round 1 of 5 · 0 marks so far")
  expect player.app.game.seed == 42
}
