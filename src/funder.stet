// How the funder tests a claim on a fresh year.
import ./comparison { Comparison, compare }
import ./headline { Headline, Lead }
import ./people { Person, max_year_size }

pub type Finding =
  | held
  | shrank   // It beat luck again, but with less than half of the lead that was claimed.
  | unclear  // The helped group is ahead, by no more than luck often manages.
  | vanished
  | untested  // One of the groups was empty.

fn finding(claimed: Lead, fresh: Comparison) -> Finding {
  claim (result is :held)
    == (fresh.looks_impressive() and fresh.lead() is some(lead) and 2 * lead >= claimed)

  lead = fresh.lead() else return :untested
  if lead <= 0 { return :vanished }
  if not fresh.looks_impressive() { return :unclear }
  if 2 * lead < claimed { :shrank } else { :held }
}

pub data Verdict { headline: Headline, fresh: Comparison, finding: Finding }

pub fn judge(headline: Headline, next_year: [Person]) -> Verdict {
  require next_year.size <= max_year_size
  claim never panics
  claim result.headline == headline
  claim result.fresh == compare(next_year, headline.slice, headline.measure)

  // A claim holds if it gets a star, with at least half of the lead that was claimed.
  claim (result.finding is :held)
    == (result.fresh.stars() >= 1
      and result.fresh.lead() is some(lead)
      and 2 * lead >= headline.lead)

  // The funder never accepts a claim unless a larger share of the helped group really succeeded.
  claim if result.finding is :held {
    result.fresh.helped.successes * result.fresh.others.total
      > result.fresh.others.successes * result.fresh.helped.total
  }

  fresh = compare(next_year, headline.slice, headline.measure)
  Verdict { headline, fresh, finding: finding(headline.lead, fresh) }
}
