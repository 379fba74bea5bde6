// The main screen, where the player narrows the slice and sees how help compares.
import extra/term_ui as ui
import extra/tui { Run, Style }
import ./app { App }
import ./comparison { compare }
import ./headline { Headline }
import ./look { accent, glitter, line, muted, plain, run, strong }
import ./people { Level, Measure, Trait, level_count, measure_count }
import ./round { Round, max_bookmarks }
import ./slices { Slice }
import ./wording

const choice_width = 13

pub fn show(edit app: App) {
  look.heading("Who counts?  {app.game.round.tried.size.with_noun("slice", "slices")} tried")
  for trait in Trait.all {
    trait_row(app.game.round, trait, is_selected: trait == app.trait)
  }

  year = app.game.round.this_year()
  in_slice = year.count(person => app.game.round.slice.has(person))
  look.heading("This year: {in_slice.with_commas()} of {year.size.with_commas()} people")
  for measure in 0..measure_count { measure_rows(app, measure) }
  ui.column(height: :fixed(2), padding: (1, 0), () => draft_headline(app))

  look.heading("Your proposal")
  for index in 0..max_bookmarks { bookmark_row(app, index) }

  ui.spacer()
  if app.refusal is some(refusal) { ui.label(" {refusal.message}", style: look.bad) }
  is_bookmarked = app.game.round.find_bookmark(app.measure) is not none
  look.key_hints([
    ("↑↓", "trait"),
    ("←→", "narrow"),
    ("Tab", "measure"),
    ("c", "clear"),
    ("t", "table"),
    ("1-3", "go to claim"),
    ("?", "help"),
  ])
  look.key_hints([
    ("b", if is_bookmarked { "drop claim" } else { "bookmark" }),
    ("u", "undo"),
    ("o", "second opinion"),
    ("s", "send"),
    ("n", "nothing works"),
    ("q", "quit"),
  ])
  handle_keys(edit app)
}

fn handle_keys(edit app: App) {
  claim app.game.continues(old app.game)

  // Any key that reaches this screen dismisses a refusal, and then does its usual job.
  ui.intercept_keys(_ => {
    app.refusal = none
    false
  })

  if ui.is_pressed(:up) { app.move_trait(-1) }
  if ui.is_pressed(:down) { app.move_trait(1) }
  if ui.is_pressed(:left) { app.make(:step_level(:back)) }
  if ui.is_pressed(:right) { app.make(:step_level(:forward)) }
  if ui.is_pressed(:tab) { app.make(:move_measure(1)) }
  if ui.is_pressed(:tab, mods: :shift) { app.make(:move_measure(-1)) }
  if ui.is_pressed(:char('c')) { app.make(:clear) }
  if ui.is_pressed(:char('t')) { app.screen = :people(0) }
  if ui.is_pressed(:char('?')) { app.screen = :help }
  if ui.is_pressed(:char('b')) or ui.is_pressed(:char(' ')) { app.make(:toggle_bookmark) }
  if ui.is_pressed(:char('u')) { app.undo() }
  if ui.is_pressed(:char('o')) { app.open_opinion() }
  if ui.is_pressed(:char('s')) { app.ask_to_send_claims() }
  if ui.is_pressed(:char('n')) { app.screen = :confirm(:nothing_works) }
  for index, digit in "123".char_list() {
    if ui.is_pressed(:char(digit)) { app.make(:go_to_bookmark(index)) }
  }
}

fn row_title(title: Str, is_selected: Bool) -> Run {
  if is_selected { run(" ▸ {title.pad_end(10)}", accent) } else { run("   {title.pad_end(10)}") }
}

fn trait_row(round: Round, trait: Trait, is_selected: Bool) {
  var runs: List<Run> = [
    row_title(trait.title, is_selected),
    choice(round, trait, none, is_selected),
  ]
  for level in 0..level_count { runs.push(choice(round, trait, level, is_selected)) }
  line(runs)
}

// One of a trait's levels. It shows the stars that it gave only if that slice has been tried, so
// that every result that the player sees is counted in the recap.
fn choice(round: Round, trait: Trait, level: Level?, is_in_selected_row: Bool) -> Run {
  slice = round.slice.with_level(trait, level)
  name = if level is some(index) { trait.levels[index] } else { "Any" }
  if slice == round.slice {
    style = if is_in_selected_row { accent } else if level is none { plain } else { look.good }
    return run("[{name}]".pad_end(choice_width), style)
  }

  if not round.tried.has(slice) { return run(" {name}".pad_end(choice_width)) }
  stars = most_stars(round, slice)
  run(
    " {name}{wording.stars(stars)}".pad_end(choice_width),
    if stars > 0 { glitter } else { muted },
  )
}

fn most_stars(round: Round, slice: Slice) -> Size {
  var most: Size = 0
  for measure in 0..measure_count {
    most = max(most, compare(round.this_year(), slice, measure).stars())
  }

  most
}

fn measure_rows(app: App, measure: Measure) {
  results = compare(app.game.round.this_year(), app.game.round.slice, measure)
  title = row_title(app.game.charity().measure(measure).label, is_selected: measure == app.measure)
  helped = look.rate_bar(results.helped, Style { color: :green })
  line([title, run(" helped   ")] + helped + [look.lead_with_stars(results)])
  line(
    [row_title("", false), run(" no help  ", muted)]
      + look.rate_bar(results.others, Style { color: :blue })
  )
}

fn draft_headline(app: App) {
  headline = Headline.of(app.game.round.this_year(), app.game.round.slice, app.measure)
    else return ui.text(
      "Nothing to boast of on this measure. Perhaps a different slice?",
      style: muted,
    )

  style = if headline.seen.looks_impressive() { glitter } else { plain }
  ui.text(wording.boast(app.game.charity(), headline), style: Style { ..style, italic: true })
}

// The slice's name comes last, since it's the only part that may be cut short.
fn bookmark_row(app: App, index: Size) {
  headline =
    app.game.round.bookmarks.get(index) else return ui.label("   {index + 1} (empty)", style: muted)
  is_current = app.game.round.find_bookmark(app.measure) == index
  line([
    if is_current { run(" ▸ {index + 1} ", accent) } else { run("   {index + 1} ") },
    look.lead_with_stars(headline.seen),
    run("  {look.both_rates(headline.seen)}  ", muted),
    look.sign_symbol(app.game.round.opinion?.sign(headline)),
    run(wording.claim_name(app.game.charity(), headline)),
  ])
}
