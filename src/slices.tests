const cat_owners_in_brill = Slice { levels: [none, 1, none, 0, none, none] }

fn person_with(levels: [Level; trait_count]) -> Person {
  Person { levels, was_helped: true, succeeded: [false; 3] }
}

test "a slice has just the people who match all of its traits" {
  expect cat_owners_in_brill.has(person_with([3, 1, 2, 0, 1, 1]))
  expect not cat_owners_in_brill.has(person_with([3, 1, 2, 1, 1, 1]))
  expect not cat_owners_in_brill.has(person_with([3, 0, 2, 0, 1, 1]))
}

test "nobody is left out of everyone" (person: Person) { expect everyone.has(person) }

test "stepping goes through each level and back to any" {
  var slice = everyone, names = List<Text>()
  for _ in 0..5 {
    slice = slice.stepped(:season, :forward)
    names.push(slice.name())
  }

  expect names == ["Spring", "Summer", "Autumn", "Winter", "Everyone"]
}

test "a step back undoes a step forward" (slice: Slice, trait: Trait) {
  expect slice.stepped(trait, :forward).stepped(trait, :back) == slice
}

expect cat_owners_in_brill.name() == "Brill, Cat"
