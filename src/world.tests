fn world_of(seed: Int) -> World {
  var rng = random.new(seed)
  World.draw(edit rng)
}

test "a seed always gives the same people, and another seed gives others" {
  expect world_of(7) == world_of(7)
  expect world_of(7).this_year != world_of(8).this_year
}

test "about half of the people get help" {
  year = world_of(each(0..20)).this_year
  expect year.size == 1200
  expect 530 <= year.count(person => person.was_helped) <= 670
}
