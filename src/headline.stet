// What the player can boast of.
import ./comparison { Comparison, compare }
import ./people { Measure, Person, max_year_size }
import ./slices { Slice }

pub type Lead = Int where 1 <= it <= 100

// A claim that help put one slice ahead on one measure. Only `of` makes one, so a headline can't
// boast of more than its counts show.
pub type Headline {
  pub readonly slice: Slice,
  pub readonly measure: Measure,
  pub readonly seen: Comparison,
  pub readonly lead: Lead,
}
  claim @seen.lead() == @lead

// Returns none if there's no lead to boast of.
pub fn Headline.of(year: [Person], slice: Slice, measure: Measure) -> Headline? {
  require year.size <= max_year_size
  claim never panics
  claim (result is not none) == (compare(year, slice, measure).lead() is some(lead) and lead > 0)
  claim if result is some(headline) {
    headline.slice == slice
      and headline.measure == measure
      and headline.seen == compare(year, slice, measure)
  }

  seen = compare(year, slice, measure)
  Headline { slice, measure, seen, lead: try Lead.of(try seen.lead()) }
}

// This is for claims. It's kept apart from `matches`, so that one slip can't change both.
pub spec fn Headline.is_about(self, slice: Slice, measure: Measure) -> Bool {
  @slice == slice and @measure == measure
}

pub fn Headline.matches(self, slice: Slice, measure: Measure) -> Bool {
  @slice == slice and @measure == measure
}

pub fn Headline.is_same_claim(self, other: Headline) -> Bool {
  @matches(other.slice, other.measure)
}
