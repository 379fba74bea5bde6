import extra/tui
import ./people { Level, Person }

expect describe(Slice {}) == "people"

expect describe(Slice { levels: [none, none, 3, 0, none, none] })
  == "cat-owning people who came to us in winter"

expect describe(Slice { levels: [3, 1, 0, 2, 2, 1] })
  == "ferret-owning, cocoa-drinking pensioners in Brill who cycled to us in spring"

test "each level has the right words" {
  (trait, words) = each(
    (Trait.age, ["18-to-24s", "25-to-44s", "45-to-64s", "pensioners"]),
    (Trait.town, ["Ashby", "Brill", "Crumley", "Dimble"]),
    (Trait.season, ["spring", "summer", "autumn", "winter"]),
    (Trait.pet, ["cat-owning", "dog-owning", "ferret-owning", "petless"]),
    (Trait.drink, ["tea", "coffee", "cocoa", "water"]),
    (Trait.travel, ["walked", "cycled", "took the bus", "drove"]),
  )

  for level, word in words {
    expect describe(Slice {}.with_level(trait, level)).contains(word)
  }
}

// The browsing screen has two rows of 78 columns for it.
test "the headline for any slice fits in two rows" {
  for charity in Charity.all {
    goals = [0, 1, 2].map(measure => charity.measure(measure).goal)
    expect goals.all(goal => goal.size <= "make friends".size)
  }

  var slices: List<Slice> = [Slice {}]
  for trait in Trait.all {
    slices += slices.flat_map(slice => List.filled_by(4, level => slice.with_level(trait, level)))
  }

  expect slices.size == 15_625
  for slice in slices {
    var levels: [Level; 6] = [0; 6]
    for trait in Trait.all { levels[Int(trait)] = slice.level(trait) else 0 }
    year: List<Person> = [
      Person { levels, was_helped: true, succeeded: [true; 3] },
      Person { levels, was_helped: false, succeeded: [false; 3] },
    ]
    headline = Headline.of(year, slice, 2) else panic("it's 100 points ahead")
    expect tui.wrap([tui.Run { text: boast(:allotments, headline) }], 78).size <= 2
  }
}
