import ../test/keys { bookmark_crumley, down, left, right, send_and_open, shift_tab, to_recap, up }
import ./player { browsing, seed_5_after }

test "narrowing to a town compares its people, and drafts a headline" {
  var player = browsing()
  screen = player.press("{down}{right}")
  expect screen.contains("▸ Town Any [Ashby] Brill Crumley Dimble")
  expect screen.contains("This year: 200 of 360 people")
  expect screen.contains("▸ Braver helped ████████████············· 48% (48/100) +18 ★★\n")
  expect screen.contains("no help ████████················· 30% (30/100)\n")
  expect screen.contains("people in Ashby are 18 points more likely to feel braver!")
}

test "traits narrow together, and c clears them all" {
  var player = browsing()
  screen = player.press("{down}{right}{up}{left}")
  expect screen.contains("This year: 0 of 360 people") and screen.contains("nobody (0/0)")
  expect player.press("c").contains("This year: 360 of 360 people")
}

test "only a new slice adds to the count" {
  var player = browsing()
  expect player.press("").contains("1 slice tried")
  expect player.press("{down}{right}{right}").contains("3 slices tried")
  expect player.press("{left}{left}{up}\t").contains("3 slices tried")
}

test "a level shows its stars only once it has been tried" {
  var player = browsing()
  expect player.press(down).contains("Town [Any] Ashby Brill Crumley Dimble")
  expect player.press("{right}{left}").contains("Town [Any] Ashby★★ Brill Crumley Dimble")
}

test "Tab and Shift-Tab go round the measures" {
  var player = browsing()
  screen = player.press("{down}{right}\t")
  expect screen.contains("▸ Got a job") and screen.contains("Nothing to boast of")
  expect player.press(shift_tab.repeat(2)).contains("▸ Slept")
}

test "b bookmarks the claim with its counts, and drops it again" {
  var player = browsing()
  screen = player.press("{down}{right}b")
  expect screen.contains("▸ 1 +18 ★★ 48% (48/100) v 30% (30/100) Braver: Ashby\n2 (empty)")
  expect screen.contains("b drop claim")
  expect player.press("b").contains("1 (empty)")
}

test "a digit goes back to a bookmark's slice and measure" {
  var player = browsing()
  screen = player.press("{down}{right}b{right}b\t31")
  expect screen.contains("[Ashby]") and screen.contains("▸ Braver") and screen.contains("▸ 1 +18")
}

test "a refusal says why, until the next key" {
  var player = browsing()
  expect player.press("{down}{left}b").contains("The helped group has to be ahead.")
  expect not player.press(left).contains("has to be ahead")
  expect player.press("b{left}b{left}b{left}b").contains("Three claims is the limit.")
}

test "a lead of one point can be bookmarked, and is worth 5 marks" {
  var player = seed_5_after("\r{down}{down}{right}{right}\tb")
  screen = player.press("")
  expect screen.contains("▸ 1 +1 40% (82/204) v 39% (74/190) No colds: Summer")
  expect screen.replace("\n", " ").contains(" 1 point more likely")
  expect player.press("s").contains(" 5 marks if it holds")
}

test "a lead that rounds to 0 is refused, though the helped share is slightly larger" {
  var player = seed_5_after("{bookmark_crumley}\t")
  screen = player.press("")
  expect screen.contains(" 42% (89/210) 0\n") and screen.contains(" 42% (78/187)\n")
  refused = player.press("b")
  expect refused.contains("The helped group has to be ahead.") and refused.contains("2 (empty)")
}

test "a claim about three people can be sent, and only its bookmark cuts its name short" {
  narrow = [right, right, right, left, left, right].join(down)
  var player = seed_5_after("\r{narrow}b")
  expect player.press("")
    .contains("▸ 1 +100 100% (2/2) v 0% (0/1) Happier: 18-24, Ashby, Spring, No pet, Wa…\n")

  reply = player.press(send_and_open(1))
  expect reply.contains("Next year helped nobody (0/0) no help nobody (0/0) too few\nFLOPPED")
  expect reply.contains("\n0 of 100 marks")
  expect player.press(to_recap)
    .contains("\nOnly luck Happier: 18-24, Ashby, Spring, No pet, Water, Foot\n")
}
