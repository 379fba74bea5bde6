// The rules in NOTES.md, checked on whatever the screen shows while keys are pressed at random.
import ../test/keys { down, escape, right, say_nothing_works, to_recap }
import ./app { App }
import ./player { Player, browsing, browsing_in, pick_key }
import ./samples { in_town, sample_world }
import ./world { Truth, World }

type Presses = List<u8> where it.size <= 60

// Checks that each "%" is in text like "45% (27/60)", whose numbers agree.
fn expect_exact_counts(screen: Str) {
  parts = screen.split('%').list()
  for index in 1..parts.size {
    percent = parts[index - 1].words().last()?.to_int() else panic("no percentage in {screen}")
    (inside, some(_)) = parts[index].trim_prefix(" (").cut(')') else panic("no counts in {screen}")
    [some(successes), some(total)] = inside.split('/').map(count => count.to_int())[..] else {
      panic("no counts in {screen}")
    }

    expect percent == (100.0 * F64(successes) / F64(total)).round().to_int()
  }
}

test "every percentage has its counts, whatever is pressed" (
  seed: u8,
  presses: Presses,
  extra_columns: u8,
) {
  var player = Player.new(App.new(seed))
  player.session.resize((80 + Int(extra_columns), 24))
  expect_exact_counts(player.press("\r"))
  for press in presses { expect_exact_counts(player.press(pick_key(press))) }
}

test "every percentage has its counts, from a full proposal to the recap" {
  var player = browsing()
  player.session.resize((each(80, 100, 130, 150, 200), 24))
  steps: List<Text> = ["{down}{right}b{right}b{right}b", "o", each("", "\r"), escape, "n", escape]
  for step in steps + ["s", "\r", "\r", "\r", "\r", "\r"] {
    expect_exact_counts(player.press(step))
  }
}

// Plays two rounds that have only this year and the sister charity in common, from the briefing
// until the answer is sent.
fn expect_no_hints(pressed: [Text]) {
  var real = browsing(has_effect: true)
  var luck = browsing_in(World {
    ..sample_world(has_effect: false),
    truth: Truth { usual_chances: [45; 3], effect: none },
    next_year: [],
  })

  (real.app.screen, luck.app.screen) = (:briefing, :briefing)
  expect real.frame_after("").runs() == luck.frame_after("").runs()
  for key in ["\r"] + pressed {
    frames = (real.frame_after(key), luck.frame_after(key))
    if real.app.game.round.report is not none { return }
    expect frames.0.runs() == frames.1.runs()
  }
}

test "until the answer is sent, no screen depends on the truth or on next year" (presses: Presses) {
  expect_no_hints(presses.map(press => pick_key(press)))
}

test "no screen hints at the truth, in the slice that has the effect or beside it" {
  tour = "btt??o\r{escape}s{escape}n{escape}qq\tb\t\t".char_list().map(key => "{key}")
  expect_no_hints([down] + List.filled(5, tour + [right]).flat_map(part => part))
}

// Plays two rounds whose sister charities have only Brill's people in common, and then answers.
fn expect_no_more_of_sister(start: Str, pressed: [Text]) {
  var world = sample_world(has_effect: true)
  var first = browsing_in(world)
  world.sister_year.retain(person => in_town(1).has(person))
  var second = browsing_in(world)
  for key in [Text(start)] + pressed + ["q{escape}{escape}s"] + List.filled(5, Text("\r")) {
    expect first.frame_after(key).runs() == second.frame_after(key).runs()
  }
}

test "no screen depends on the sister charity's people until I ask" (presses: Presses) {
  pressed = presses.map(press => pick_key(press))
  expect_no_more_of_sister("bo", [Text(escape)] + pressed.filter(key => key != "o"))
}

test "once I've asked, no screen depends on those whom I didn't ask about" (presses: Presses) {
  ask_about_brill = "{down}{right}{right}bo\r{escape}"
  expect_no_more_of_sister(ask_about_brill, presses.map(press => pick_key(press)))
}

test "the recap counts the different slices that were on the screen" (seed: u8, presses: Presses) {
  var player = Player.new(App.new(seed)), seen = Set<List<Text>>()
  seen.add(chosen_levels(player.press("\r")))
  for press in presses {
    key = pick_key(press)
    if key == "\r" { continue }  // It could send an answer.
    screen = player.press(key)
    if screen.contains("Who counts?") { seen.add(chosen_levels(screen)) }
  }

  // One Esc may only close the question that q asks.
  expect player.press("{escape}{escape}{say_nothing_works}{to_recap}")
    .contains("You tried {seen.size} slice")
}

// The names that are in square brackets.
fn chosen_levels(screen: Str) -> List<Text> {
  screen.split('[').list()[1..].map(part => Text(part.cut(']').0))
}
