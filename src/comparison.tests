import ./slices { everyone }

fn counts(helped: (Size, Size), others: (Size, Size)) -> Comparison {
  Comparison {
    helped: Rate { successes: helped.0, total: helped.1 },
    others: Rate { successes: others.0, total: others.1 },
  }
}

expect "{Rate { successes: 27, total: 60 }}" == "45% (27/60)"
expect "{Rate { successes: 2, total: 3 }}" == "67% (2/3)"
expect "{Rate { successes: 1, total: 8 }}" == "13% (1/8)"
expect "{Rate { successes: 0, total: 0 }}" == "nobody (0/0)"

test "a comparison counts one measure, for the people in the slice" {
  year = [
    Person { levels: [0, 0, 0, 0, 0, 0], was_helped: true, succeeded: [true, false, false] },
    Person { levels: [0, 1, 0, 0, 0, 0], was_helped: true, succeeded: [false, true, false] },
    Person { levels: [0, 2, 0, 0, 0, 0], was_helped: false, succeeded: [false, true, false] },
    Person { levels: [1, 0, 0, 0, 0, 0], was_helped: false, succeeded: [true, true, false] },
  ]
  youngest = everyone.stepped(:age, :forward)
  expect compare(year, youngest, 0) == counts((1, 2), (0, 1))
  expect compare(year, youngest, 1) == counts((1, 2), (1, 1))
  expect compare(year, everyone, 0) == counts((1, 2), (1, 2))
}

test "the lead is the gap between the percentages on the screen" {
  expect counts((2, 3), (1, 3)).lead() == 67 - 33
  expect counts((1, 4), (1, 2)).lead() == -25
  expect counts((1, 1), (0, 0)).lead() is none
}

test "stars need a lead, and enough people to show it" {
  expect counts((2, 2), (0, 2)).stars() == 0
  expect counts((5, 5), (0, 0)).stars() == 0
  expect counts((600, 600), (600, 600)).stars() == 0
  expect counts((0, 600), (600, 600)).stars() == 0
  expect counts((600, 600), (0, 600)).stars() == 3

  // Against 30 of 100, each star's threshold falls between two of these.
  stars = [42, 43, 47, 48, 52, 53].map(successes => counts((successes, 100), (30, 100)).stars())
  expect stars == [0, 1, 1, 2, 2, 3]
}

test "the largest groups don't overflow the stars" {
  most = max_year_size
  expect counts((most, most), (0, most)).stars() == 3
  expect counts((most / 2, most), (most / 2, most)).stars() == 0
}

// The chance of each number of successes, from 0 to `size`.
fn binomial(size: Size, chance: F64) -> List<F64> {
  var chances: List<F64> = [(1.0 - chance).powi(size)]
  for k in 0..size {
    chances.push(chances[k] * F64(size - k) / F64(k + 1) * chance / (1.0 - chance))
  }

  chances
}

test "when help does nothing, stars are as rare as the help screen says" {
  (helped, others) = each((2, 2), (3, 7), (10, 10), (30, 45), (45, 30), (150, 150))
  chance = each(0.25, 0.35, 0.45)
  var at_least = [0.0; 4]
  for a, chance_of_a in binomial(helped, chance) {
    for b, chance_of_b in binomial(others, chance) {
      for stars in 0..=counts((a, helped), (b, others)).stars() {
        at_least[stars] += chance_of_a * chance_of_b
      }
    }
  }

  expect at_least[1] < 1.0 / 20.0 and at_least[2] < 1.0 / 100.0 and at_least[3] < 1.0 / 1000.0
}
