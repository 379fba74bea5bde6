// The end of a round: the truth, and how much slicing it took.
import extra/term_ui as ui
import extra/tui { Frame, Style }
import ./app { App }
import ./comparison { compare }
import ./headline { Headline }
import ./look { glitter, good, line, muted, plain, run, strong }
import ./people { measure_count }
import ./recap { Glance, Nature }
import ./wording
import ./world { Truth }

pub fn show(edit app: App) {
  report = app.report()
  look.heading("What was really going on")
  ui.column(padding: (1, 0), () => {
    truth_rows(app, report.truth)
    ui.label("")
    for outcome in report.sent {
      claim_row(app, outcome.verdict.headline, label(outcome.nature))
    }

    if not report.unsent.is_empty() { ui.label("Asked about, but not sent:", style: muted) }
    for verdict in report.unsent {
      words = if verdict.finding is :held { "would have held" } else { "would have flopped" }
      claim_row(app, verdict.headline, (words, plain))
    }

    if not report.sent.is_empty() or not report.unsent.is_empty() { ui.label("") }
  })

  // This takes every row that's left. A spacer would take half, and cut off the tallies.
  look.heading("Along the way")
  ui.column(padding: (1, 0), () => slicing_rows(app.game.round.tried.size, report.glances))

  // Enter leads here, so it mustn't lead on, or holding it would skip the recap for good.
  look.key_hints([("Space", "carry on"), ("Esc", "see the funder's reply again"), ("q", "quit")])
  if ui.is_pressed(:escape) { app.screen = :verdicts(report.sent.size) }
  if ui.is_pressed(:char(' ')) { app.finish_round() }
}

fn truth_rows(app: App, truth: Truth) {
  effect = truth.effect else return ui.text(
    "Nothing. The help made no difference to anyone, and every lead that you saw was luck.",
    style: strong,
  )

  who = wording.describe(effect.slice)
  goal = app.game.charity().measure(effect.measure).goal
  ui.text(
    "Help really does make {who} {wording.points(effect.lift)} more likely to {goal}. It does nothing else.",
    style: good,
  )

  seen = compare(app.game.round.this_year(), effect.slice, effect.measure)
  opening = if app.game.round.tried.has(effect.slice) {
    "You tried that slice"
  } else {
    "You never tried that slice"
  }

  line([run("{opening}: {look.both_rates(seen)}  "), look.lead_with_stars(seen)])
}

table label(nature: Nature) -> (Str, Style) {
  :only_luck        => ("Only luck", glitter)
  :lucky_twice      => ("Lucky twice", glitter)
  :partly_real      => ("Partly real", good)
  :real             => ("Real", good)
  :real_but_flopped => ("Real, but flopped", good)
}

fn claim_row(app: App, headline: Headline, tag: (Str, Style)) {
  (words, style) = tag
  line([
    run(words.pad_end(19), style),
    look.sign_symbol(app.report().opinion?.sign(headline)),
    run(wording.claim_name(app.game.charity(), headline)),
  ])
}

table mark(glance: Glance) -> (Str, Style) {
  :dull                     => ("·", muted)
  :fluke or :repeated_fluke => ("★", glitter)
  :real                     => ("●", good)
}

fn slicing_rows(slice_count: Size, glances: [Glance]) {
  tried = slice_count.with_noun("slice", "slices")
  comparisons = glances.size.with_noun("comparison", "comparisons")
  ui.label(
    "You tried {tried}. On {measure_count} measures each, that's {comparisons}.",
    style: strong,
  )

  dull = glances.count(glance => glance is :dull)
  flukes = glances.count(glance => glance is :fluke | :repeated_fluke)
  repeats = glances.count(glance => glance is :repeated_fluke)
  real = glances.count(glance => glance is :real)
  repeat_note = if flukes > 0 { " Of those, {repeats} would have held next year." } else { "" }
  legend_row(:dull, dull, "earned no star.")
  legend_row(:fluke, flukes, "looked impressive by pure luck.{repeat_note}")
  if real > 0 {
    legend_row(:real, real, "looked impressive and had some of the real effect.")
  }

  ui.label("")
  ui.canvas((edit frame) => draw_glances(edit frame, glances))
}

fn legend_row(glance: Glance, count: Size, text: Str) {
  (symbol, style) = mark(glance)
  line([run("{symbol} ", style), run("{count.with_commas()} {text}")])
}

// Draws a mark for each glance. If they don't all fit, the last row says how many are left.
fn draw_glances(edit frame: Frame, glances: [Glance]) {
  if frame.columns == 0 or frame.rows == 0 { return }
  room = frame.columns * frame.rows
  shown = if glances.size <= room { glances.size } else { room - frame.columns }
  for index, glance in glances[..shown] {
    (symbol, style) = mark(glance)
    frame.put(index % frame.columns, index / frame.columns, symbol, style)
  }

  if shown < glances.size {
    frame.put(0, frame.rows - 1, "and {(glances.size - shown).with_commas()} more", muted)
  }
}
