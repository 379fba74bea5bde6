// Hand-made participants, for tests that need to know every count.
import ./funder { Verdict, judge }
import ./headline { Headline }
import ./people { Level, Person }
import ./slices { Slice, everyone }
import ./world { Effect, Truth, World }

// People from one town, as (successes, total) on the first measure for each group.
pub fn town(level: Level, helped: (Size, Size), others: (Size, Size)) -> List<Person> {
  group(level, true, helped) + group(level, false, others)
}

fn group(level: Level, was_helped: Bool, counts: (Size, Size)) -> List<Person> {
  (successes, total) = counts
  List.filled_by(total, i => Person {
    levels: [0, level, 0, 0, 0, 0],
    was_helped,
    succeeded: [i < successes, false, false],
  })
}

pub fn in_town(level: Level) -> Slice { Slice { levels: [none, level, none, none, none, none] } }

// A year in which 30 of the 100 who got no help succeeded.
pub fn year_with_lead(lead: Int) -> List<Person> { town(0, (30 + lead, 100), (30, 100)) }

// What the funder finds of a claim that everyone is this many points ahead.
pub fn verdict(claimed: Int, next_year: [Person]) -> Verdict {
  headline = Headline.of(year_with_lead(claimed), everyone, 0) else panic("there's a lead")
  judge(headline, next_year)
}

// The sample world, in which only these people of Ashby turn up next year.
pub fn world_where_ashby_goes_on_to(helped: (Size, Size), others: (Size, Size)) -> World {
  World { ..sample_world(has_effect: true), next_year: town(0, helped, others) }
}

// The sample world, but help only works for dog owners. Each year has just one, who lives in Ashby.
pub fn world_with_dog_owner(is_helped_this_year: Bool, is_helped_next_year: Bool) -> World {
  var world = sample_world(has_effect: false)
  world.truth.effect = Effect { slice: Slice {}.with_level(:pet, 1), measure: 0, lift: 20 }
  owner = Person { levels: [0, 0, 0, 1, 0, 0], was_helped: false, succeeded: [true, false, false] }
  World {
    ..world,
    this_year: world.this_year + [Person { ..owner, was_helped: is_helped_this_year }],
    next_year: world.next_year + [Person { ..owner, was_helped: is_helped_next_year }],
  }
}

// This year, help looks good in Ashby, Brill and Crumley, and bad in Dimble. Next year it only
// looks good in Ashby. So it does at the sister charity, which has nobody from Crumley.
pub fn sample_world(has_effect: Bool) -> World {
  World {
    truth: Truth {
      usual_chances: [30; 3],
      effect: if has_effect { Effect { slice: in_town(0), measure: 0, lift: 20 } } else { none },
    },
    this_year: town(0, (48, 100), (30, 100))
      + town(1, (8, 10), (2, 10))
      + town(2, (7, 20), (6, 20))
      + town(3, (5, 50), (25, 50)),
    next_year: town(0, (52, 100), (31, 100))
      + town(1, (3, 10), (4, 10))
      + town(2, (8, 20), (6, 20))
      + town(3, (15, 50), (15, 50)),
    sister_year: town(0, (55, 110), (27, 90))
      + town(1, (4, 12), (5, 12))
      + town(3, (20, 68), (21, 68)),
  }
}
