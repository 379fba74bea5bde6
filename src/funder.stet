// How the funder tests a proposal on a fresh year, and the marks that it earns.
import ./comparison { Comparison, compare }
import ./opinion { Opinion, Sign }
import ./people { Measure, Person, max_year_size }
import ./slices { Slice }

pub const full_marks = 100
pub const marks_per_point = 5

pub type Marks = Int where 0 <= it <= full_marks
pub type Lead = Int where 1 <= it <= 100

// A claim that help put one slice ahead on one measure. Only `of` makes one, so a headline can't
// boast of more than its counts show.
pub type Headline {
  pub readonly slice: Slice,
  pub readonly measure: Measure,
  pub readonly seen: Comparison,
  pub readonly lead: Lead,
}
  claim @seen.lead() == @lead

// Returns none if there's no lead to boast of.
pub fn Headline.of(year: [Person], slice: Slice, measure: Measure) -> Headline? {
  require year.size <= max_year_size
  claim never panics
  claim (result is not none) == (compare(year, slice, measure).lead() is some(lead) and lead > 0)
  claim if result is some(headline) {
    headline.slice == slice
      and headline.measure == measure
      and headline.seen == compare(year, slice, measure)
  }

  seen = compare(year, slice, measure)
  Headline { slice, measure, seen, lead: try Lead.of(try seen.lead()) }
}

pub spec fn Headline.is_about(self, slice: Slice, measure: Measure) -> Bool {
  @slice == slice and @measure == measure
}

pub fn Headline.is_same_claim(self, other: Headline) -> Bool {
  @slice == other.slice and @measure == other.measure
}

// What the headline earns if it holds. A bigger boast earns more, which is the temptation.
pub fn Headline.worth(self) -> Marks { min(@lead * marks_per_point, full_marks) }

pub type Finding =
  | held
  | shrank   // It beat luck again, but with less than half of the lead that was claimed.
  | unclear  // The helped group is ahead, by no more than luck often manages.
  | vanished
  | untested  // One of the groups was empty.

fn finding(claimed: Lead, fresh: Comparison) -> Finding {
  claim (result is :held)
    == (fresh.looks_impressive() and fresh.lead() is some(lead) and 2 * lead >= claimed)

  lead = fresh.lead() else return :untested
  if lead <= 0 { return :vanished }
  if not fresh.looks_impressive() { return :unclear }
  if 2 * lead < claimed { :shrank } else { :held }
}

pub data Verdict { headline: Headline, fresh: Comparison, finding: Finding }

pub fn judge(headline: Headline, next_year: [Person]) -> Verdict {
  require next_year.size <= max_year_size
  claim never panics
  claim result.headline == headline
  claim result.fresh == compare(next_year, headline.slice, headline.measure)

  // A claim holds if it gets a star, with at least half of the lead that was claimed.
  claim (result.finding is :held)
    == (result.fresh.stars() >= 1
      and result.fresh.lead() is some(lead)
      and 2 * lead >= headline.lead)

  // The funder never accepts a claim unless a larger share of the helped group really succeeded.
  claim if result.finding is :held {
    result.fresh.helped.successes * result.fresh.others.total
      > result.fresh.others.successes * result.fresh.helped.total
  }

  fresh = compare(next_year, headline.slice, headline.measure)
  Verdict { headline, fresh, finding: finding(headline.lead, fresh) }
}

// Only the best claim that holds is paid for, or one finding could be sold three times.
pub fn best_worth(verdicts: [Verdict]) -> Marks {
  claim every verdict in verdicts {
    if verdict.finding is :held { verdict.headline.worth() <= result }
  }

  claim result == 0 or any verdict in verdicts {
    verdict.finding is :held and verdict.headline.worth() == result
  }

  var best: Marks = 0
  for verdict in verdicts {
    if verdict.finding is :held { best = max(best, verdict.headline.worth()) }
  }

  best
}

pub fn flop_count(verdicts: [Verdict]) -> Size {
  verdicts.count(verdict => verdict.finding is not :held)
}

// The funder hears of the second opinion. A claim with no sign is unchecked.
pub table flop_cost(sign: Sign?) -> Marks {
  some(:backed_up)       => 0
  some(:not_backed_up)   => 40
  some(:too_few) or none => 20
}

pub fn cost_of_flops(verdicts: [Verdict], opinion: Opinion?) -> Int {
  verdicts.sum(verdict => {
    if verdict.finding is :held { 0 } else { flop_cost(opinion?.sign(verdict.headline)) }
  })
}

spec fn flops_with_sign(verdicts: [Verdict], opinion: Opinion?, sign: Sign?) -> Int {
  verdicts.count(
    verdict => verdict.finding is not :held and opinion?.sign(verdict.headline) == sign
  )
}

spec fn is_best_that_held(best: Verdict, verdicts: [Verdict]) -> Bool {
  best.finding is :held and every other in verdicts {
    if other.finding is :held { other.headline.lead <= best.headline.lead }
  }
}

pub fn marks_for_claims(verdicts: [Verdict], opinion: Opinion?) -> Marks {
  // The best claim that holds earns 5 a point, up to 100. A flop costs 40 if it wasn't backed up,
  // 20 if it was unchecked or there were too few to say, and otherwise nothing, down to 0.
  claim every best in verdicts {
    if is_best_that_held(best, verdicts) {
      spec warned = flops_with_sign(verdicts, opinion, :not_backed_up)
      spec unsure =
        flops_with_sign(verdicts, opinion, :too_few) + flops_with_sign(verdicts, opinion, none)
      result == max(min(5 * best.headline.lead, 100) - 40 * warned - 20 * unsure, 0)
    }
  }

  // For a player who didn't ask, every flop costs 20.
  claim every best in verdicts {
    if opinion is none and is_best_that_held(best, verdicts) {
      spec flops = verdicts.count(verdict => verdict.finding is not :held)
      result == max(min(5 * best.headline.lead, 100) - 20 * flops, 0)
    }
  }

  // An honest proposal, in which every claim holds, never goes unpaid.
  claim if not verdicts.is_empty() and verdicts.all(verdict => verdict.finding is :held) {
    result > 0
  }

  // Flattery alone earns nothing.
  claim if verdicts.all(verdict => verdict.finding is not :held) { result == 0 }

  max(best_worth(verdicts) - cost_of_flops(verdicts, opinion), 0)
}

pub fn marks_for_nothing_works(has_effect: Bool) -> Marks {
  if has_effect { 0 } else { full_marks }
}
