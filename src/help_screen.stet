// How to read the results, and how a proposal is marked.
import extra/term_ui as ui
import ./app { App }
import ./look { glitter, line, run }
import ./marking { flop_cost, full_marks, marks_per_point }
import ./opinion { Sign }

pub fn show(edit app: App) {
  section("Reading the results", () => {
    ui.text(
      "A lead of +18 means that the helped group is 18 points ahead of the others. "
        + "Stars say how seldom luck alone would do that, in any one comparison:"
    )
    line([
      run("  ★", glitter),
      run(" under 1 time in 20    "),
      run("★★", glitter),
      run(" under 1 in 100    "),
      run("★★★", glitter),
      run(" under 1 in 1,000"),
    ])
    ui.text("Of course, you won't be making just one comparison.")
  })

  section(
    "What might be true",
    () => ui.text(
      "About half of all rounds hide one real effect, on one measure, for people who share one trait "
        + "or two. An effect on two traits often leaves a faint trace on each. The other rounds hold only luck."
    ),
  )
  section(
    "Marks",
    () => ui.text(
      "A claim holds if next year it earns a star, with at least half of the lead that you claimed. "
        + "Your best claim that holds earns {marks_per_point} marks for each point that you claimed, up to {full_marks}. "
        + "Each flop costs {flop_cost(none)}, unless you had a second opinion.\n"
        + "Saying that nothing works earns {full_marks} if nothing does, and otherwise 0."
    ),
  )

  look.heading("Second opinions: two a game, and at most one a round")
  ui.column(padding: (1, 0), () => {
    ui.text("Press o to put your bookmarks to that test on a sister charity's people:")
    for sign in Sign.all { look.flop_row(sign) }
  })

  ui.spacer()
  look.key_hints([("Esc", "back"), ("q", "quit")])
  if ui.is_pressed(:escape) or ui.is_pressed(:enter) or ui.is_pressed(:char('?')) {
    app.screen = :browse
  }
}

fn section(title: Str, body: fn()) {
  look.heading(title)
  ui.column(padding: (1, 0), body)
  ui.label("")
}
