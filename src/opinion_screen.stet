// Asking the sister charity for a second opinion, and reading it.
import extra/term_ui as ui
import ./app { App }
import ./charity { Charity }
import ./look { muted, strong }
import ./marking { flop_cost }
import ./opinion { Check }
import ./wording

pub fn confirm(edit app: App) {
  look.heading("Get a second opinion?")
  ui.column(gap: 1, padding: (1, 1), () => {
    people = app.game.round.this_year().size.with_commas()
    ui.text(
      "A sister charity has run the same program with {people} other people. It will check just "
        + "these claims, and you can't ask again this round."
    )

    for headline in app.game.round.bookmarks {
      ui.column(() => {
        ui.label(wording.claim_name(app.game.charity(), headline), style: strong)
        look.year_row("This year", headline.seen)
      })
    }

    ui.text(
      "Asking costs no marks, but the funder will hear of it. A flop will cost "
        + "{wording.cost(flop_cost(:backed_up))} if the claim is backed up, and "
        + "{flop_cost(:not_backed_up)} instead of {flop_cost(none)} if it's not backed up."
    )
  })

  ui.spacer()
  look.key_hints([("Enter", "spend an opinion"), ("Esc", "keep looking"), ("q", "quit")])
  if ui.is_pressed(:enter) { app.ask_for_opinion() }
  if ui.is_pressed(:escape) { app.screen = :browse }
}

pub fn show(edit app: App) {
  opinion = app.game.round.opinion else panic("no opinion has been asked for")
  look.heading("The sister charity's opinion")
  ui.column(gap: 1, padding: (1, 1), () => {
    for check in opinion.checks { ui.column(() => check_rows(app.game.charity(), check)) }
    ui.text(
      "A claim is backed up if it earns a star there, with at least half of the lead that you "
        + "claimed. Next year alone decides whether it holds.",
      style: muted,
    )
  })

  ui.spacer()
  look.key_hints([("Esc", "back"), ("q", "quit")])
  if ui.is_pressed(:escape) { app.screen = :browse }
}

fn check_rows(charity: Charity, check: Check) {
  ui.label(wording.claim_name(charity, check.headline), style: strong)
  look.year_row("This year     ", check.headline.seen)
  look.year_row("Sister charity", check.results)
  ui.column(padding: (2, 0), () => look.flop_row(check.sign))
}
