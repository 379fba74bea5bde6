// Hand-made participants, for tests that need to know every count.
import ./people { Level, Person }

// People from one town, as (successes, total) on the first measure for each group.
pub fn town(level: Level, helped: (Size, Size), others: (Size, Size)) -> List<Person> {
  group(level, true, helped) + group(level, false, others)
}

fn group(level: Level, was_helped: Bool, counts: (Size, Size)) -> List<Person> {
  (successes, total) = counts
  List.filled_by(total, i => Person {
    levels: [0, level, 0, 0, 0, 0],
    was_helped,
    succeeded: [i < successes, false, false],
  })
}
