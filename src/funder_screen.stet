// Sending an answer to the funder, and reading what they found a year later.
import extra/term_ui as ui
import ./app { Answer, App }
import ./charity { Charity }
import ./funder { Finding, Verdict }
import ./look { bad, glitter, good, line, muted, run, strong }
import ./marking { full_marks, worth }
import ./round { Report }
import ./wording

const nothing_works_letter = "“We looked carefully, and we can't honestly say that anything works.”"

// This isn't a dialog, which could cover a percentage's counts and leave the percentage showing.
pub fn confirm(edit app: App, answer: Answer) {
  look.heading(match answer {
    :claims => "Send the proposal?"
    :nothing_works => "Tell the funder that nothing works?"
  })

  ui.column(gap: 1, padding: (1, 1), () => match answer {
    :claims => list_stakes(app)
    :nothing_works => {
      ui.label(nothing_works_letter, style: strong)
      ui.text(
        "This earns {full_marks} marks if the help really does nothing, and none if you've "
          + "missed a real effect. No bookmarks are sent."
      )
    }
  })

  ui.spacer()
  look.key_hints([("Enter", "send it"), ("Esc", "keep looking"), ("q", "quit")])
  if ui.is_pressed(:enter) { app.send(answer) }
  if ui.is_pressed(:escape) { app.screen = :browse }
}

fn list_stakes(app: App) {
  for headline in app.game.round.bookmarks {
    ui.column(() => {
      ui.text(wording.boast(app.game.charity(), headline), style: strong)
      line([
        run("{look.both_rates(headline.seen)}  ", muted),
        run("{wording.marks(worth(headline))} if it holds", glitter),
      ])
      look.flop_row(app.game.round.opinion?.sign(headline))
    })
  }

  ui.text("Only the best claim that holds is paid for.")
}

// Shows next year's results for the first `opened` claims.
pub fn show(edit app: App, opened: Size) {
  report = app.report()
  is_finished = opened == report.sent.size
  look.heading(
    "A year later, the funder checks with {app.game.round.this_year().size.with_commas()} new people"
  )
  ui.column(gap: 1, padding: (1, 0), () => {
    if report.said_nothing_works() { reply_to_nothing_works(report) }
    for index, outcome in report.sent {
      ui.column(() => verdict_rows(app.game.charity(), outcome.verdict, is_open: index < opened))
    }

    if is_finished { marks_row(report) }
  })

  ui.spacer()
  look.key_hints([
    ("Enter", if is_finished { "learn the truth" } else { "open the next result" }),
    ("q", "quit"),
  ])
  if ui.is_pressed(:enter) {
    app.screen = if is_finished { :recap } else { :verdicts(opened + 1) }
  }
}

fn reply_to_nothing_works(report: Report) {
  ui.label(nothing_works_letter, style: strong)
  if report.truth.effect is none {
    ui.text("The funder has your letter framed. You were right: it was all luck.", style: good)
  } else {
    ui.text(
      "The funder admires your honesty and closes the program. A pity: it worked.",
      style: bad,
    )
  }
}

table stamp(finding: Finding) -> (Str, Str) {
  :held     => ("HELD", "“Remarkable. It happened again.”")
  :shrank   => ("FLOPPED", "“There's something, but it's less than half of what you told us.”")
  :unclear  => ("FLOPPED", "“A lead, yes, but no more than luck often manages.”")
  :vanished => ("FLOPPED", "“We looked everywhere for your effect. Did you keep the receipt?”")
  :untested => ("FLOPPED", "“We couldn't find enough such people to compare.”")
}

fn verdict_rows(charity: Charity, verdict: Verdict, is_open: Bool) {
  ui.text(wording.boast(charity, verdict.headline), style: strong)
  look.year_row("You saw  ", verdict.headline.seen)
  if not is_open {
    return ui.column(height: :fixed(2), () => ui.label("  Next year  (sealed)", style: muted))
  }

  look.year_row("Next year", verdict.fresh)
  (word, remark) = stamp(verdict.finding)
  line([
    run("  {word.pad_end(11)}", if verdict.finding is :held { good } else { bad }),
    run(remark),
  ])
}

fn marks_row(report: Report) {
  total = run("{report.marks} of {full_marks} marks", glitter)
  verdicts = report.verdicts()
  best = marking.best_worth(verdicts)
  flops = marking.flop_count(verdicts)
  if best == 0 or flops == 0 { return line([total]) }
  cost = marking.cost_of_flops(verdicts, report.opinion)
  sums = "{best} for the best claim, less {cost} for {flops.with_noun("flop", "flops")}"
  line([total, run("  ({sums})", muted)])
}
