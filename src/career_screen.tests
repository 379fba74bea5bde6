import ../test/keys {
  bookmark_crumley, deny_every_round, deny_round, down, escape, left, past_recap, right,
  say_nothing_works, send_and_open,
}
import ./game { planted_effect }
import ./player { Player }
import ./slices
import ./world

// Goes to the planted effect, or else to the youngest people, and claims every lead that's there.
fn keys_to_claim(effect: world.Effect?) -> Text {
  slice = effect?.slice else slices.everyone.with_level(:age, 0)
  slice.levels.map(level => right.repeat((level else -1) + 1) + down).join("") + "b\tb\tb"
}

// Plays a round, and returns the row that its screens should lead to on the career screen.
fn play_round(edit player: Player, denies_luck: Bool) -> Text {
  title = player.app.game.charity().title
  effect = planted_effect(player.app.game)
  browsing = player.press("\r{keys_to_claim(effect)}")
  claims = 3 - browsing.count("(empty)")

  denies = claims == 0 or (denies_luck and effect is none)
  verdicts = player.press(if denies { say_nothing_works } else { send_and_open(claims) })
  held = verdicts.count("HELD")
  said = if denies { "nothing works" } else { "{claims.with_noun("claim", "claims")}, {held} held" }
  truth = if effect is none { "only luck" } else { "real effect" }
  _ = player.press(past_recap)
  "{title} {truth} {said} {word_before(" slice", browsing)} {word_before(" of 100 marks", verdicts)}"
}

fn word_before(part: Str, screen: Str) -> Text {
  screen.cut_text(part).0.words().last() else panic("nothing is before {part}")
}

test "the career lists each round as it was played, and adds up the marks" {
  var player = Player.new(App.new(each(0..4))), rows = List<Text>(), total = 0
  denies_luck = each(false, true)
  for number in 1..=5 {
    expect player.press("").contains("Round {number} of 5 · {total} marks so far")
    row = play_round(edit player, denies_luck)
    total += row.words().last()?.to_int() else panic("no marks in {row}")
    rows.push(row)
  }

  screen = player.press("")
  expect screen.contains("Charity Truth You said Slices Marks\n{rows.join("\n")}\n")
  expect screen.contains("\n{total} of 500 marks")
    and screen.contains("★ {career.title(player.app.game).words}\n")
}

test "a player who always knows the truth becomes the funder's darling" {
  var player = Player.new(App.new(3))
  for _ in 0..5 { _ = play_round(edit player, denies_luck: true) }
  expect player.press("").contains("""
    The Mending Circle only luck nothing works 2 100
    Cold Comfort real effect 2 claims, 1 held 7 80
    Llamas for Life only luck nothing works 2 100
    Voices Raised only luck nothing works 2 100
    Second Sprout real effect 1 claim, 1 held 4 100

    You never asked for a second opinion.

    480 of 500 marks, after trying 17 slices.

    ★ Funder's Darling
    """)
}

// The keys for a whole round, in which these keys bookmark the claims that are sent.
fn claiming(bookmarking: Str) -> Text {
  "\r{bookmarking}{send_and_open(bookmarking.count("b"))}{past_recap}"
}

const claim_everyone = claiming("b")
const claim_crumley = "{bookmark_crumley}{send_and_open(1)}{past_recap}"

fn career_after(seed: Int, rounds: [Text]) -> Text {
  Player.new(App.new(seed)).press(rounds.join(""))
}

test "the career says in which rounds I asked, even if I then said that nothing works" {
  ask_and_deny =
    "\r{down}{right}b{right}b{right}b{right}bo\r{escape}{say_nothing_works}{past_recap}"
  (asked, words) = each(("1", "round 1"), ("5", "round 5"), ("25", "rounds 2 and 5"))
  rounds: List<Text> = "12345".char_list()
    .map(digit => if asked.contains("{digit}") { ask_and_deny } else { deny_round })
  expect career_after(5, rounds).contains("\nYou asked for a second opinion in {words}.\n")
}

test "saying that nothing works five times makes a Professional Skeptic, whatever the marks" {
  (seed, marks) = each((10, 100), (14, 400))
  screen = career_after(seed, [deny_every_round])
  expect screen.contains("\n{marks} of 500 marks")
  expect screen.contains(
    "★ Professional Skeptic\nYou never believed a number. At least one effect was real.\n"
  )
}

test "few marks and no flop make a Shrinking Violet" {
  var player = Player.new(App.new(10))
  expect player.press("{deny_round}\r\t\tb").contains("Up early: Everyone")
  screen = player.press(send_and_open(1) + past_recap + deny_round.repeat(3))
  expect screen.contains("1 claim, 1 held 1 35\n") and screen.contains("\n135 of 500 marks")
  expect screen.contains("★ Shrinking Violet\nThere was more to boast of than you dared to say.\n")
}

test "few marks and more misses than rounds with a flop make a Shrinking Violet" {
  screen = career_after(10, [claim_everyone, deny_round, deny_round, deny_round, deny_round])
  expect screen.count("real effect nothing works") == 4 and screen.count("1 claim, 0 held") == 1
  expect screen.contains("\n0 of 500 marks") and screen.contains("★ Shrinking Violet\n")
}

test "as many misses as rounds with a flop leave the title to the marks" {
  screen = career_after(5, [deny_round, claim_everyone, claim_everyone, deny_round, claim_everyone])
  expect screen.count("real effect nothing works") == 2 and screen.count("1 claim, 0 held") == 2
  expect screen.contains("\n25 of 500 marks") and screen.contains("★ Data Torturer\n")
}

test "fewer misses than rounds with a flop leave the title to the marks" {
  screen = career_after(5, [claim_crumley, deny_round, claim_everyone, deny_round, claim_everyone])
  expect screen.count("real effect nothing works") == 1 and screen.count("1 claim, 0 held") == 2
  expect screen.contains("\n195 of 500 marks") and screen.contains("★ Cherry Picker\n")
}

test "middling marks make a Hopeful Applicant" {
  screen = career_after(5, [claim_crumley, deny_round, deny_round, deny_round, claim_everyone])
  rounds = screen.lines().filter(line => line.contains("only luck") or line.contains("real effect"))
  expect rounds.filter_map(row => row.words().last()?.to_int()) == [95, 100, 100, 0, 0]
  expect screen.contains("\n295 of 500 marks, after trying 8 slices.\n")
  expect screen.contains("★ Hopeful Applicant\nA stopped clock would have done about as well.\n")
}

// On `--seed 14`, only round 4 has an effect. These are the keys to bookmark a claim.
const fluke = "{left}{down.repeat(3)}{left}\tb"  // "Got a job: 65+, No pet", in round 1
const finding = "{down.repeat(4)}{left}b"        // "Calmer: Water", in round 4

fn seed_14_career(round_1: Str = deny_round, round_4: Str = deny_round) -> Text {
  career_after(14, [round_1, deny_round, deny_round, round_4, deny_round])
}

test "fine marks with no real claim make a Charmed Life" {
  went_out = "\tb"
  screen =
    each(seed_14_career(round_1: claiming(fluke)), seed_14_career(round_4: claiming(went_out)))
  expect screen.contains("\n400 of 500 marks")
  expect screen.contains("★ Charmed Life\nFine marks, but not one of your claims was real.\n")
}

test "a Funder's Darling who sent a claim that was luck is told so, even if it flopped" {
  (round_1, round_4, marks) =
    each((claiming(fluke), claiming(finding), 485), (deny_round, claiming("{finding}c\tb"), 465))

  screen = seed_14_career(round_1, round_4)
  expect screen.contains("\n{marks} of 500 marks")
  expect screen.contains("★ Funder's Darling\nThe funder adores you, though some of it was luck.\n")
}

test "a fluke that I asked about and didn't send doesn't count against me" {
  screen = seed_14_career(
    each(deny_round, "\r{fluke}o\r{escape}{say_nothing_works}{past_recap}"),
    claiming(finding),
  )
  expect screen.contains("\n485 of 500 marks")
  expect screen.contains(
    "★ Funder's Darling\nYour numbers are flattering and, disturbingly, true.\n"
  )
}

test "a claim that's only partly real is enough for a Trusted Pair of Hands" {
  screen = seed_14_career(claiming(fluke), round_4: claiming("b"))
  expect screen.contains("\n430 of 500 marks")
  expect screen.contains("★ Trusted Pair of Hands\nYou can usually tell a finding from a fluke.\n")
}
