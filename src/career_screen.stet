// The end of the game: each round's marks, and what the player has become.
import extra/term_ui as ui
import ./app { App }
import ./career
import ./game { PastRound, round_count }
import ./look { accent, glitter, muted, strong }
import ./marking { full_marks }

pub fn show(edit app: App) {
  game = app.game
  look.heading("Your career")
  ui.column(gap: 1, padding: (3, 1), () => {
    ui.column(() => {
      ui.label(columns("Charity", "Truth", "You said", "Slices", "Marks"), style: muted)
      for past in game.past { ui.label(round_row(past)) }
    })

    ui.label(when_asked(game.past))
    slice_count = game.past.sum(past => Int(past.slice_count))
    ui.label(
      "{game.marks()} of {round_count * full_marks} marks, after trying {slice_count.with_commas()} slices.",
      style: strong,
    )

    title = career.title(game)
    ui.column(() => {
      ui.label("★ {title.words}", style: glitter)
      ui.text(title.remark, style: accent)
    })

    ui.text("To give a friend the same five rounds, have them add --seed {game.seed}", style: muted)
  })

  ui.spacer()
  look.key_hints([("p", "play again"), ("q", "quit")])
  if ui.is_pressed(:char('p')) { app.play_again() }
  if ui.is_pressed(:char('q')) { ui.quit() }
}

fn when_asked(rounds: [PastRound]) -> Text {
  var numbers = List<Text>()
  for index, past in rounds {
    if past.report.opinion is not none { numbers.push("{index + 1}") }
  }

  if numbers.is_empty() { return "You never asked for a second opinion." }
  noun = if numbers.size == 1 { "round" } else { "rounds" }
  "You asked for a second opinion in {noun} {numbers.join(" and ")}."
}

fn round_row(past: PastRound) -> Text {
  verdicts = past.report.verdicts()
  held = verdicts.size - marking.flop_count(verdicts)
  said = if past.report.said_nothing_works() {
    "nothing works"
  } else {
    "{verdicts.size.with_noun("claim", "claims")}, {held} held"
  }

  truth = if past.report.truth.effect is none { "only luck" } else { "real effect" }
  columns(past.charity.title, truth, said, past.slice_count.with_commas(), "{past.report.marks}")
}

fn columns(charity: Str, truth: Str, said: Str, slices: Str, marks: Str) -> Text {
  "{charity.pad_end(21)}{truth.pad_end(14)}{said.pad_end(18)}{slices.pad_start(7)}{marks.pad_start(8)}"
}
