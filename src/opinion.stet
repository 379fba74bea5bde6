// A second opinion: how some claims fare in the funder's test, on the sister charity's people.
import ./comparison { Comparison, compare }
import ./funder { judge }
import ./headline { Headline }
import ./people { Person, max_year_size }

pub table Sign  | symbol: Str | words: Str {
  backed_up     | "✓"         | "Backed up"
  too_few       | "?"         | "Too few to say"
  not_backed_up | "✗"         | "Not backed up"
}

// One claim, with the sister charity's results for it.
pub data Check { headline: Headline, results: Comparison, sign: Sign }

pub fn Check.of(headline: Headline, sister_year: [Person]) -> Check {
  require sister_year.size <= max_year_size
  claim result.headline == headline
  claim result.results == compare(sister_year, headline.slice, headline.measure)

  // It's backed up if it gets a star, with at least half of the lead that was claimed.
  claim (result.sign is :backed_up)
    == (result.results.stars() >= 1
      and result.results.lead() is some(lead)
      and 2 * lead >= headline.lead)
  claim (result.sign is :too_few)
    == (result.results.helped.total == 0 or result.results.others.total == 0)

  verdict = judge(headline, sister_year)
  sign: Sign = match verdict.finding {
    :held => :backed_up
    :untested => :too_few
    :shrank | :unclear | :vanished => :not_backed_up
  }

  Check { headline, results: verdict.fresh, sign }
}

// There's a check for each claim that was bookmarked when the player asked.
pub data Opinion { checks: List<Check> }

// Returns none for a claim that's unchecked.
pub fn Opinion.sign(self, headline: Headline) -> Sign? {
  claim (result is none) == every check in @checks {
    not check.headline.is_about(headline.slice, headline.measure)
  }

  claim if result is some(sign) {
    any check in @checks {
      check.headline.is_about(headline.slice, headline.measure) and check.sign == sign
    }
  }

  @checks.first_where(check => check.headline.is_same_claim(headline))?.sign
}
