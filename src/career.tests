import ./funder { Verdict }
import ./game { game_with }
import ./headline { Headline }
import ./opinion { Check, Opinion }
import ./recap { Nature, Outcome }
import ./round { Report }
import ./samples { in_town, sample_world }

test "each title covers its range of marks" {
  (lowest, highest, words) = each(
    (450, 500, "Funder's Darling"),
    (350, 449, "Trusted Pair of Hands"),
    (200, 349, "Hopeful Applicant"),
    (100, 199, "Cherry Picker"),
    (0, 99, "Data Torturer"),
  )

  for marks in lowest..=highest {
    expect title_for(claims: :all_real, was_timid: false, marks: marks).words == words
  }
}

// The ways that a round can go.
table Play     | is_real: Bool | held: [Nature] | flops: [Nature]        | marks: Int {
  right_denial | false         | []             | []                     | 100
  miss         | true          | []             | []                     | 0
  modest_claim | true          | [:partly_real] | []                     | 5
  bold_claim   | true          | [:real]        | []                     | 95
  lucky        | false         | [:lucky_twice] | []                     | 100
  fooled       | false         | []             | [:only_luck]           | 0
  unlucky      | true          | []             | [:real_but_flopped; 3] | 0
  mixed        | true          | [:real]        | [:only_luck]           | 80
}

fn Play.report(self) -> Report {
  world = sample_world(has_effect: @is_real)
  headline = Headline.of(world.this_year, in_town(0), 0) else panic("Ashby has a lead")
  verdict = Verdict { headline, fresh: headline.seen, finding: :held }
  flop = Verdict { ..verdict, finding: :vanished }
  Report {
    sent: @held.map(nature => Outcome { verdict, nature })
      + @flops.map(nature => Outcome { verdict: flop, nature }),
    marks: @marks,
    truth: world.truth,
    glances: [],
    opinion: none,
    unsent: [],
  }
}

fn expected_title(plays: [Play]) -> Title {
  if plays.all(play => play is :right_denial | :miss) { return :skeptic }
  marks = plays.sum(play => play.marks)
  misses = plays.count(play => play is :miss)
  flops = plays.count(play => play is :fooled | :unlucky | :mixed)
  any_real = plays.any(play => play is :modest_claim | :bold_claim | :unlucky | :mixed)
  any_luck = plays.any(play => play is :lucky | :fooled | :mixed)
  if marks >= 350 and not any_real { return :charmed }
  if marks >= 450 and any_luck { return :lucky_darling }
  if marks < 200 and (flops == 0 or misses > flops) { return :violet }
  match marks {
    450..=500 => :darling
    350..=449 => :trusted
    200..=349 => :hopeful
    100..=199 => :cherry_picker
    else => :torturer
  }
}

test "every way that five rounds can go gets the title that fits" {
  reports = Play.all.map(play => play.report())
  ways = Play.all.size
  for number in 0..ways.pow(5) {
    plays = [0, 1, 2, 3, 4].map(digit => Play.all[number / ways.pow(digit) % ways])

    // A game has a round of each kind.
    if plays.all(play => play.is_real == plays[0].is_real) { continue }
    game = game_with(plays.map(play => reports[Int(play)]))
    expect (plays, title(game)) == (plays, expected_title(plays))
  }
}

test "a flop that cost nothing is still a flop" {
  reports =
    [Play.modest_claim, :modest_claim, :modest_claim, :right_denial].map(play => play.report())
  expect title(game_with(reports + [Play.modest_claim.report()])) is :violet

  var excused = Play.fooled.report()
  headline = excused.sent[0].verdict.headline
  excused.opinion = Opinion {
    checks: [Check { headline, results: headline.seen, sign: :backed_up }],
  }

  expect marking.cost_of_flops(excused.verdicts(), excused.opinion) == 0
  expect title(game_with(reports + [excused])) is :cherry_picker
}
