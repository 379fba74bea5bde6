// Plays rounds beside the model in model.tests, and checks each screen by model_screens.tests.
import random
import ../test/keys { escape, say_nothing_works, to_recap }
import ./model { Model, Pick, Step }
import ./model_screens {
  expect_browsing, expect_opinion, expect_recap, expect_stakes, expect_table, expect_verdicts,
}
import ./player { Player, browsing_in }
import ./world { World }

type Steps = List<Step> where it.size <= 40

fn browse(edit player: Player, edit model: Model, steps: [Step]) {
  expect_browsing(model, player.press(""))
  var is_undo_refused = false
  for step in steps {
    // A change of mind about quitting leaves even a refusal on the screen.
    if step is not :nearly_quit { is_undo_refused = step is :undo and model.earlier.is_empty() }
    model.play(step)
    screen = player.press(step.key)
    expect_browsing(model, screen)
    expect screen.contains("Nothing to undo.") == is_undo_refused
  }

  expect_table(model, player.press("t"))
  expect_browsing(model, player.press("t"))
  expect_opinion(model, player.press("o"))
  expect_browsing(model, player.press(escape))
}

fn answer(edit player: Player, model: Model, sent: [Pick]) {
  if sent.is_empty() {
    marks = if model.world.truth.effect is none { 100 } else { 0 }
    expect player.press(say_nothing_works).contains("\n{marks} of 100 marks")
  } else {
    expect_stakes(model, player.press("s"))
    for opened in 0..=model.bookmarks.size { expect_verdicts(model, player.press("\r"), opened) }
  }

  reply = player.frame_after("").runs()
  expect_recap(model, player.press(to_recap), sent)

  // Enter stays on the recap, and Esc looks back at the funder's reply, as it was left.
  recap = player.frame_after("").runs()
  expect player.frame_after("\r").runs() == recap
  expect player.frame_after(escape).runs() == reply
  expect player.frame_after("\r").runs() == recap
}

fn play_round(seed: Int, steps: [Step]) {
  var rng = random.new(seed)
  var model = Model { world: World.draw(edit rng, has_effect: seed % 2 == 0) }
  var player = browsing_in(model.world)
  browse(edit player, edit model, steps)

  var denier = copy player
  answer(edit denier, model, sent: [])
  answer(edit player, model, sent: model.bookmarks)
}

test "the screens show the counts of their slice and measure" (seed: u8, steps: Steps) {
  play_round(seed, steps)
}

// Generated lists are mostly too short to fill a proposal.
test "the screens agree with the model through a long round" {
  seed = each(0..12)
  var rng = random.new(seed)
  play_round(seed, List.filled_by(100, _ => Step.all[rng.below(Step.all.size)]))
}

// Random steps seldom have more than two undos in a row.
test "the screens agree with the model for a player who undoes a long way, and plays on" {
  seed = each(0..6)
  var rng = random.new(seed), steps = List<Step>()
  for undo_count in [10, 60, 5] {
    steps += List.filled_by(40, _ => Step.all[rng.below(Step.all.size)])
    steps += List.filled(undo_count, Step.undo)
  }

  play_round(seed, steps)
}

// Random steps seldom come upon a claim that holds.
test "the screens agree with the model for a player who finds the planted effect" {
  seed = 2 * each(0..6)
  var rng = random.new(seed), steps = List<Step>()
  effect = World.draw(edit rng, has_effect: true).truth.effect else panic("one was asked for")
  for level in effect.slice.levels {
    steps += List.filled((level else -1) + 1, Step.level_on) + [Step.trait_below]
  }

  // It's bookmarked on every measure that has a lead, so there are flops too.
  for _ in 0..3 { steps += [Step.bookmark, Step.measure_on] }
  if each(false, true) { steps.push(:ask) }
  play_round(seed, steps)
}

// A narrow slice has so few people that the planted effect often reaches none of them.
test "the screens agree with the model for a player who digs into narrow slices" {
  seed = 2 * each(0..6)
  var rng = random.new(seed), steps = List<Step>()
  for _ in 0..3 { steps += [Step.level_on, Step.trait_below] }
  for _ in 0..60 {
    steps += [Step.level_on, Step.bookmark, Step.measure_on]
    steps.push(if rng.below(2) == 0 { :trait_above } else { :trait_below })
  }

  if each(false, true) { steps.push(:ask) }
  play_round(seed, steps)
}
