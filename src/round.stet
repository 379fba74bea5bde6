// One round: browse this year's results, bookmark claims, and answer the funder once.
//
// The world is private, so other modules can only learn the truth or see next year from the report,
// and there's no report until the answer is final. They only see the sister charity's results in
// the opinion.
import ./comparison { compare }
import ./funder { Verdict, judge }
import ./headline { Headline }
import ./history { History, Position }
import ./marking { Marks }
import ./opinion { Check, Opinion }
import ./people { Measure, Person, measure_count }
import ./recap { Glance, Outcome }
import ./refusal { Refusal }
import ./slices { Slice, everyone }
import ./world { Truth, World }

pub const max_bookmarks = 3

pub data Report {
  sent: List<Outcome>,  // This is empty if the player declared that nothing works.
  marks: Marks,
  truth: Truth,
  glances: List<Glance>,
  opinion: Opinion?,
  unsent: List<Verdict>,  // How the claims that were asked about, and not sent, would have done.
}

pub fn Report.said_nothing_works(self) -> Bool { @sent.is_empty() }

pub fn Report.verdicts(self) -> List<Verdict> { @sent.map(outcome => outcome.verdict) }

pub type Round {
  world: World,
  pub readonly slice: Slice,
  pub readonly tried: Set<Slice>,
  pub readonly bookmarks: List<Headline> = [],
  pub readonly history: History = :empty,
  pub readonly opinion: Opinion? = none,
  pub readonly report: Report? = none,
}
  // Nothing that the player does changes the truth, or anyone's results.
  claim every method { @world == old @world }
  // An answer is final.
  claim every method {
    if old @report is not none { identical(self, old self) }
  }
  // The slices that count as tried are just those that the player has been to.
  claim @tried.has(@slice)
  claim every method {
    every slice: Slice {
      @tried.has(slice) == ((old @tried).has(slice) or slice == @slice)
    }
  }
  // There are up to three bookmarks, all different, and only a toggle or an undo changes them.
  claim @bookmarks.size <= 3
  claim every later in 0..@bookmarks.size {
    every headline in @bookmarks[..later] {
      not headline.is_about(@bookmarks[later].slice, @bookmarks[later].measure)
    }
  }
  claim every method except [toggle_bookmark, undo] { @bookmarks == old @bookmarks }
  // A bookmark has this year's counts, for a slice that counts as tried.
  claim every headline in @bookmarks {
    @tried.has(headline.slice)
      and headline.seen == compare(@world.this_year, headline.slice, headline.measure)
  }
  // An undo can only go back to a slice that was tried, and to bookmarks that keep those rules.
  claim every position in @history.positions() { @can_return_to(position) }
  claim every method except [remember, undo] { @history == old @history }
  // There's no opinion until the player asks, and then it never changes.
  claim every method except [ask_for_opinion] { @opinion == old @opinion }
  claim every method {
    if old @opinion is not none { @opinion == old @opinion }
  }
  // It has up to three claims, each with the sister charity's own results.
  claim if @opinion is some(given) {
    given.checks.size <= 3
      and every check in given.checks { check == Check.of(check.headline, @world.sister_year) }
  }
  // Browsing never lets the report out.
  claim every method except [send_claims, declare_nothing_works] { @report == old @report }
  claim if @report is some(report) {
    report.truth == @world.truth and report.glances.size == @tried.size * measure_count
  }
  claim if @report is some(report) { report.opinion == @opinion }
  // The recap is of this round's own slices and claims.
  claim if @report is some(report) {
    report.glances == recap.glances(@world, @tried.keys())
      and report.sent.all(outcome => outcome.nature == recap.nature(@world, outcome.verdict))
      and report.unsent == recap.unsent(@world, @opinion, report.verdicts())
  }

pub fn Round.new(take world: World) -> Round {
  claim result.world == world and result.report is none and result.bookmarks.is_empty()
  claim result.opinion is none and result.history is :empty
  claim every slice: Slice { result.tried.has(slice) == (slice == everyone) }

  Round { world, slice: everyone, tried: Set.of([everyone]) }
}

// Claims in other modules can name the world through this, but their code can't.
pub spec fn Round.hidden_world(self) -> World { @world }

// Whether this is the earlier round, played on: it has the same truth and years, it has forgotten
// no slice, and it hasn't taken back an opinion or an answer.
pub spec fn Round.continues(self, earlier: Round) -> Bool {
  @world == earlier.world
    and @tried.has_all(earlier.tried)
    and (earlier.opinion is none or @opinion == earlier.opinion)
    and (earlier.report is none or identical(self, earlier))
}

pub spec fn Round.can_return_to(self, position: Position) -> Bool {
  bookmarks = position.bookmarks
  @tried.has(position.slice) and bookmarks.size <= 3 and every index, headline in bookmarks {
    @tried.has(headline.slice)
      and headline.seen == compare(@world.this_year, headline.slice, headline.measure)
      and every earlier in bookmarks[..index] {
        not earlier.is_about(headline.slice, headline.measure)
      }
  }
}

pub fn Round.this_year(self) -> [Person] { @world.this_year }

// An answer is final, since its report gives away the truth and next year. So every change to a
// round begins with this.
pub fn Round.refuse_if_answered(self) {
  if @report is not none { fail Refusal.already_answered }
}

pub fn Round.look_at(edit self, slice: Slice) {
  claim succeeds == (@report is none)
  claim if succeeds { @slice == slice }

  @refuse_if_answered()
  @slice = slice
  @tried.add(slice)
}

// Where the current slice's claim on this measure is among the bookmarks.
pub fn Round.find_bookmark(self, measure: Measure) -> Size? {
  @bookmarks.find_where(headline => headline.matches(@slice, measure))
}

// Bookmarks the current slice's claim on this measure, or drops it if it's already bookmarked.
pub fn Round.toggle_bookmark(edit self, measure: Measure) {
  claim if fails { identical(self, old self) }
  claim @slice == old @slice

  // Just that claim is dropped, and the others keep their order. Any other is added at the end.
  claim if (old @bookmarks).any(headline => headline.is_about(@slice, measure)) {
    succeeds == (@report is none)
      and if succeeds {
        @bookmarks == (old @bookmarks).filter(headline => not headline.is_about(@slice, measure))
      }
  } else {
    spec headline = Headline.of(@world.this_year, @slice, measure)
    succeeds == (@report is none and headline is not none and old @bookmarks.size < 3)
      and if succeeds and headline is some(added) { @bookmarks == old @bookmarks + [added] }
  }

  @refuse_if_answered()
  if @find_bookmark(measure) is some(index) {
    _ = @bookmarks.remove(index)
    return
  }

  headline = Headline.of(@world.this_year, @slice, measure) else fail Refusal.no_lead
  if @bookmarks.size == max_bookmarks { fail Refusal.no_room }
  @bookmarks.push(headline)
}

// Keeps the position that a move has just left.
pub fn Round.remember(edit self, take position: Position) {
  proved require @can_return_to(position)
  claim succeeds == (@report is none)
  claim if succeeds {
    @history.positions() == (old @history).positions() + [position]
  }

  claim identical(self, Round { ..old self, history: @history })

  @refuse_if_answered()
  @history.push(position)
}

// Goes back to the last position that was kept, and returns it for its trait and measure.
pub fn Round.undo(edit self) -> Position {
  claim succeeds == (@report is none and not (old @history).positions().is_empty())
  claim if fails {
    identical(self, old self)
  } else {
    (old @history).positions() == @history.positions() + [result]
      and @slice == result.slice
      and @bookmarks == result.bookmarks
  }

  // It neither hides a slice from the recap nor adds one.
  claim identical(@tried, old @tried)

  @refuse_if_answered()
  position = @history.pop() else fail Refusal.nothing_to_undo
  (@slice, @bookmarks) = (position.slice, position.bookmarks)
  position
}

// The game decides whether the player may ask.
pub fn Round.ask_for_opinion(edit self) {
  require @opinion is none
  claim succeeds == (@report is none)

  // The sister charity checks just the bookmarked claims, and nothing else changes.
  claim if succeeds {
    @opinion is some(given)
      and given.checks == (old @bookmarks).map(headline => Check.of(headline, @world.sister_year))
  }

  claim identical(self, Round { ..old self, opinion: @opinion })

  @refuse_if_answered()
  @opinion = Opinion { checks: @bookmarks.map(headline => Check.of(headline, @world.sister_year)) }
}

pub fn Round.send_claims(edit self) {
  claim succeeds == (old @report is none and not (old @bookmarks).is_empty())

  // The funder tests just the bookmarked claims, on the year that was drawn at the start.
  claim if succeeds {
    @report is some(report)
      and report.verdicts() == (old @bookmarks).map(headline => judge(headline, @world.next_year))
      and report.marks == marking.marks_for_claims(report.verdicts(), old @opinion)
  }

  @refuse_if_answered()
  if @bookmarks.is_empty() { fail Refusal.no_claims }
  verdicts = @bookmarks.map(headline => judge(headline, @world.next_year))
  @report = @report_with(verdicts, marking.marks_for_claims(verdicts, @opinion))
}

pub fn Round.declare_nothing_works(edit self) {
  claim succeeds == (old @report is none)

  // It earns full marks just when no effect was planted, whatever was tried or bookmarked.
  claim if succeeds {
    @report is some(report)
      and report.sent.is_empty()
      and report.marks == if @world.truth.effect is none { 100 } else { 0 }
  }

  @refuse_if_answered()
  marks = marking.marks_for_nothing_works(has_effect: @world.truth.effect is not none)
  @report = @report_with([], marks)
}

fn Round.report_with(self, verdicts: [Verdict], marks: Marks) -> Report {
  Report {
    sent: verdicts.map(verdict => Outcome { verdict, nature: recap.nature(@world, verdict) }),
    marks,
    truth: @world.truth,
    glances: recap.glances(@world, @tried.keys()),
    opinion: @opinion,
    unsent: recap.unsent(@world, @opinion, verdicts),
  }
}
