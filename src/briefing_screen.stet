// Introduces a round's charity.
import extra/term_ui as ui
import ./app { App }
import ./look { accent, glitter, muted }

pub fn show(edit app: App) {
  charity = app.game.charity()
  hopes = "{charity.measure(0).goal}, {charity.measure(1).goal} or {charity.measure(2).goal}"
  ui.column(gap: 1, padding: (6, 2), () => {
    ui.label("★  F I N D   A   F L A T T E R I N G   N U M B E R  ★", style: glitter)
    ui.text("You write the grants for {charity.title}, which {charity.help}.", style: accent)
    ui.text(
      "This year {app.game.round.this_year().size.with_commas()} people applied, and a coin toss decided who got help. "
        + "The trustees hope that it makes people {hopes}."
    )
    ui.text(
      "The proposal is due tomorrow. Slice the results until something looks impressive, and "
        + "bookmark up to three claims. The funder will test them on a fresh year. "
        + "In two rounds of a game, you can first ask a sister charity for a second opinion."
    )
    ui.text(
      "The help may really work for some people, or it may do nothing at all. That's already "
        + "settled. If it does nothing, saying so earns full marks.",
      style: muted,
    )
  })

  ui.spacer()
  look.key_hints([("Enter", "open the results"), ("q", "quit")])
  if ui.is_pressed(:enter) { app.screen = :browse }
}
