import ../test/keys {
  bookmark_crumley, deny_round, down, escape, past_recap, right, say_nothing_works, send_and_open,
  then_brill, to_next_slice, to_recap, up,
}
import ./player { Player, browsing, browsing_in, seed_5_after }
import ./samples { world_where_ashby_goes_on_to, world_with_dog_owner }

const claim_ashby_and_brill = "{down}{right}b{right}b{send_and_open(2)}{to_recap}"

test "the recap names the real effect, and says which claims had it" {
  var player = browsing(has_effect: true)
  screen = player.press(claim_ashby_and_brill)
  expect screen.contains(
    "Help really does make people in Ashby 20 points more likely to feel braver."
  )
  expect screen.contains("You tried that slice: 48% (48/100) v 30% (30/100) +18 ★★")
  expect screen.contains("Real Braver: Ashby\nOnly luck Braver: Brill")
}

test "the recap counts the slices, and marks each comparison" {
  var player = browsing(has_effect: true)
  screen = player.press(claim_ashby_and_brill)
  expect screen.contains("You tried 3 slices. On 3 measures each, that's 9 comparisons.")
  expect screen.contains(
    "· 7 earned no star.\n★ 1 looked impressive by pure luck. Of those, 0 would"
  )
  expect screen.contains("● 1 looked impressive and") and screen.contains("\n···●··★··\n")
}

test "a claim that held by luck is called that" {
  var player = browsing(has_effect: false)
  screen = player.press(claim_ashby_and_brill)
  expect screen.contains("Nothing. The help made no difference")
  expect screen.contains("Lucky twice Braver: Ashby") and screen.contains("Of those, 1 would")
}

test "a claim about more people than the effect reaches is partly real" {
  var player = browsing(has_effect: true)
  screen = player.press("b{send_and_open(1)}{to_recap}")
  expect screen.contains("You never tried that slice")
    and screen.contains("Partly real Braver: Everyone")
}

test "a true claim that next year let down is real, but flopped" {
  var player = browsing_in(world_where_ashby_goes_on_to((30, 100), (30, 100)))
  screen = player.press("b{down}{right}b{up}{right}b{send_and_open(3)}{to_recap}")
  expect screen.contains(
    "Partly real Braver: Everyone\n"
      + "Real, but flopped Braver: Ashby\n"
      + "Real, but flopped Braver: 18-24, Ashby\n"
  )
}

test "a lead is luck if the effect reached nobody who was counted in it" {
  world = world_with_dog_owner(is_helped_this_year: false, is_helped_next_year: false)
  var player = browsing_in(world)
  screen = player.press(claim_ashby_and_brill)
  expect screen.contains("★ 2 looked impressive by pure luck.")
  expect not screen.contains("had some of the real effect")
  expect screen.contains("Lucky twice Braver: Ashby\nOnly luck Braver: Brill")
}

test "one person whom the effect reached, in either year, makes a claim that holds partly real" {
  (this_year, next_year, flukes) = each((true, false, 1), (false, true, 2), (true, true, 1))
  var player = browsing_in(world_with_dog_owner(this_year, next_year))
  screen = player.press(claim_ashby_and_brill)
  expect screen.contains("Partly real Braver: Ashby\nOnly luck Braver: Brill")
  expect screen.contains("★ {flukes} looked impressive by pure luck.")
}

test "marks that don't fit are counted" {
  var frame = Frame.new((12, 2))
  draw_glances(edit frame, List.filled(25, Glance.dull))
  expect frame.text().lines() == ["············", "and 13 more"]
}

test "the recap of all 625 slices on four traits tallies them all, and draws those that fit" {
  tour = List.filled_by(624, index => to_next_slice(index + 1)).join("")
  screen = seed_5_after("\r{tour}{say_nothing_works}").press(to_recap)
  expect screen.contains("""
    You tried 625 slices. On 3 measures each, that's 1,875 comparisons.
    · 1,832 earned no star.
    ★ 17 looked impressive by pure luck. Of those, 3 would have held next year.
    ● 26 looked impressive and had some of the real effect.
    """)

  symbol_rows = screen.lines().count(line => line.char_count() == 78 and not line.contains(" "))
  expect symbol_rows == 10 and screen.lines()[22] == "and 1,095 more"
}

const send_and_hold_enter = "{bookmark_crumley}{then_brill}s" + "\r".repeat(50)

test "holding Enter after sending stops at the recap" {
  screen = seed_5_after(send_and_hold_enter).press("")
  expect screen.contains("Round 1 of 5") and screen.contains("You tried 4 slices.")
}

test "the recap's hints say how to carry on, and how to look back" {
  screen = seed_5_after(send_and_hold_enter).press("")
  expect screen.ends_with("\nSpace carry on Esc see the funder's reply again q quit")
}

test "Esc looks back at the funder's reply as often as I like, and the round is marked once" {
  var player = seed_5_after(send_and_hold_enter)
  (app, before) = (copy player.app, player.frame_after("").runs())
  for _ in 0..2 {
    reply = player.press(escape)
    expect reply.contains("Next year helped 45% (87/195) no help 29% (55/190) +16 ★★\nHELD")
    expect reply.contains("Next year helped 35% (79/226) no help 37% (77/210) -2\nFLOPPED")
    expect reply.contains("\n75 of 100 marks")
    expect player.frame_after("\r").runs() == before and player.app == app
  }

  screen = player.press(" ".repeat(10))
  expect screen.contains("Round 2 of 5 · 75 marks so far")
  expect screen.contains("You write the grants")
}

test "the last recap looks back at the reply to my letter, and Space leads to the career" {
  var player = Player.new(App.new(14))
  screen = player.press(deny_round.repeat(4) + "\r{say_nothing_works}{to_recap}")
  expect screen.contains("Round 5 of 5") and screen.contains("What was really going on")
  expect player.press("\r") == screen
  expect player.press(escape).contains("The funder has your letter framed.")

  career = player.press(past_recap)
  expect career.contains("\n400 of 500 marks") and career.contains("★ Professional Skeptic\n")
  expect player.press("   ") == career
}
