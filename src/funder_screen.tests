import ../test/keys {
  bookmark_crumley, down, escape, right, say_nothing_works, send, send_and_open,
}
import ./player { browsing, browsing_in, seed_5_after }
import ./samples { world_where_ashby_goes_on_to }

const bookmark_ashby_and_brill = "{down}{right}b{right}b"

test "a proposal needs a claim" {
  var player = browsing()
  expect player.press("s").contains("Bookmark a claim with b first")
}

test "the stakes are shown before sending, and Esc goes back" {
  var player = browsing()
  screen = player.press("{bookmark_ashby_and_brill}s")
  expect screen.contains("48% (48/100) v 30% (30/100) 90 marks if it holds")
  expect screen.contains("80% (8/10) v 20% (2/10) 100 marks if it holds")
  expect not player.press("{right}b{escape}").contains("Send the proposal?")
  expect player.app.game.round.report is none and player.app.game.round.tried.size == 3
}

test "next year's results are opened one at a time, and then marked" {
  var player = browsing()
  expect player.press("{bookmark_ashby_and_brill}{send}").count("(sealed)") == 2

  first = player.press("\r")
  expect first.contains("Next year helped 52% (52/100) no help 31% (31/100) +21 ★★\nHELD")
  expect first.count("(sealed)") == 1 and not first.contains("of 100 marks")

  second = player.press("\r")
  expect second.contains("Next year helped 30% (3/10) no help 40% (4/10) -10\nFLOPPED")
  expect second.contains("70 of 100 marks (90 for the best claim, less 20 for 1 flop)")
}

test "only Enter opens a result, and not while the window is too small" {
  var player = seed_5_after(bookmark_crumley + send)
  sealed = player.press("")
  expect sealed.contains("Next year (sealed)")
  for key in [" ", escape, "b"] { expect player.press(key) == sealed }

  player.session.resize((60, 20))
  _ = player.press("\r\r")
  player.session.resize((80, 24))
  expect player.press("") == sealed

  opened = player.press("\r")
  expect opened.contains("Next year helped 45% (87/195) no help 29% (55/190) +16 ★★\nHELD")
  for key in [" ", escape] { expect player.press(key) == opened }
}

// The claim is of 18 points, so it needs a star and a lead of 9.
test "the funder gives the reason that fits next year's counts" {
  (helped, others, reply, marks) = each(
    ((390, 1000), (300, 1000), "+9 ★★★\nHELD “Remarkable. It happened again.”", 90),
    ((380, 1000), (300, 1000), "+8 ★★★\nFLOPPED “There's something, but it's less than half", 0),
    ((5, 10), (3, 10), "+20\nFLOPPED “A lead, yes, but no more than luck often manages.”", 0),
    ((31, 100), (30, 100), "+1\nFLOPPED “A lead, yes, but no more than luck often manages.”", 0),
    ((30, 100), (30, 100), "0\nFLOPPED “We looked everywhere for your effect.", 0),
    ((10, 100), (30, 100), "-20\nFLOPPED “We looked everywhere for your effect.", 0),
    ((5, 5), (0, 0), "nobody (0/0) too few\nFLOPPED “We couldn't find enough such people", 0),
    ((0, 0), (0, 5), "0% (0/5) too few\nFLOPPED “We couldn't find enough such people", 0),
  )

  var player = browsing_in(world_where_ashby_goes_on_to(helped, others))
  screen = player.press("{down}{right}b{send_and_open(1)}")
  expect screen.contains(reply) and screen.contains("\n{marks} of 100 marks\n")
}

test "saying that nothing works earns full marks when nothing was planted" {
  var right_about_it = browsing(has_effect: false), wrong_about_it = browsing(has_effect: true)
  expect right_about_it.press(say_nothing_works).contains("it was all luck.\n\n100 of 100 marks")
  expect wrong_about_it.press(say_nothing_works).contains("A pity: it worked.\n\n0 of 100 marks")
}
