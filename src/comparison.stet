// Compares the people in a slice who got help with those who didn't.
import ./people { Measure, Person, max_year_size }
import ./slices { Slice }

pub type Percent = Int where 0 <= it <= 100

pub type Headcount = Int where 0 <= it <= max_year_size

// How many people in a group succeeded.
pub data Rate { successes: Headcount, total: Headcount } where successes <= total

// An empty group has no percentage.
pub fn Rate.percent(self) -> Percent? {
  claim (result is none) == (@total == 0)

  // It's never more than half a point from the exact share, and a half rounds up.
  claim if result is some(percent) {
    -@total < 2 * (percent * @total - 100 * @successes) <= @total
  }

  if @total == 0 { return none }
  Percent((200 * i128(@successes) + @total) / (2 * @total))
}

// This is the only place where a percentage is written, so that none appears without its counts.
Rate is Shown {
  fn text(self) -> Text {
    percent = @percent() else return "nobody (0/0)"
    "{percent}% ({@successes}/{@total})"
  }
}

pub data Comparison { helped: Rate, others: Rate }

pub fn compare(year: [Person], slice: Slice, measure: Measure) -> Comparison {
  require year.size <= max_year_size
  claim never panics
  claim result.helped.total == year.count(person => slice.has(person) and person.was_helped)
  claim result.others.total == year.count(person => slice.has(person) and not person.was_helped)
  claim result.helped.successes == year.count(person => {
    slice.has(person) and person.was_helped and person.succeeded[measure]
  })

  claim result.others.successes == year.count(person => {
    slice.has(person) and not person.was_helped and person.succeeded[measure]
  })

  var helped = Rate { successes: 0, total: 0 }, others = Rate { successes: 0, total: 0 }
  for person in year {
    if not slice.has(person) { continue }
    edit group = if person.was_helped { helped } else { others }
    group.total += 1
    if person.succeeded[measure] { group.successes += 1 }
  }

  Comparison { helped, others }
}

// How many points ahead the helped group is, or none if either group is empty. This subtracts the
// rounded percentages, so that it agrees with what the player sees.
pub fn Comparison.lead(self) -> Int? {
  claim (result is none) == (@helped.total == 0 or @others.total == 0)

  // Rounding never makes it as much as a point better or worse than the exact gap.
  spec both = @helped.total * @others.total
  spec exact = 100 * (@helped.successes * @others.total - @others.successes * @helped.total)
  claim if result is some(lead) { -both < lead * both - exact < both }

  // There's never a lead to boast of unless a larger share of the helped group succeeded.
  claim if result is some(lead) and lead > 0 {
    @helped.successes * @others.total > @others.successes * @helped.total
  }

  (try @helped.percent()) - (try @others.percent())
}

// Chi-squared, in thousandths, for a one-sided p of 0.05, 0.01 and 0.001.
const star_thresholds = [2706, 5412, 9550]

// The textbook formula for a two-by-two table, n(ad - bc - n/2)² / (a + b)(c + d)(a + c)(b + d).
spec fn Comparison.reaches_chi_squared(self, thousandths: Int) -> Bool {
  (a, b) = (@helped.successes, @helped.total - @helped.successes)
  (c, d) = (@others.successes, @others.total - @others.successes)
  n = a + b + c + d
  twice_gap = 2 * (a * d - b * c) - n
  margins = (a + b) * (c + d) * (a + c) * (b + d)
  twice_gap > 0 and 1000 * n * twice_gap * twice_gap >= thousandths * 4 * margins
}

// From 0 to 3, for how seldom luck alone puts the helped group this far ahead. This is the
// chi-squared test with Yates's correction, without which tiny groups would get stars too easily.
pub fn Comparison.stars(self) -> Size {
  claim never panics
  claim (result >= 1) == @reaches_chi_squared(2706)
    and (result >= 2) == @reaches_chi_squared(5412)
    and (result >= 3) == @reaches_chi_squared(9550)
    and result <= 3

  // Help never gets a star unless a larger share of the helped group succeeded.
  claim if result > 0 {
    @helped.successes * @others.total > @others.successes * @helped.total
  }

  helped: i128 = @helped.total
  others: i128 = @others.total
  total = helped + others
  successes: i128 = @helped.successes + @others.successes
  twice_excess = 2 * (@helped.successes * others - @others.successes * helped) - total
  if twice_excess <= 0 { return 0 }

  spread = 4 * helped * others * successes * (total - successes)
  star_thresholds.count(
    threshold => 1000 * total * twice_excess * twice_excess >= threshold * spread
  )
}

pub fn Comparison.looks_impressive(self) -> Bool { @stars() > 0 }
