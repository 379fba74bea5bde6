import ./comparison { compare }

fn world_of(seed: Int, has_effect: Bool) -> World {
  var rng = random.new(seed)
  World.draw(edit rng, has_effect)
}

// Enough people that a share of them is within a point or two of their true chance.
fn many_years(truth: Truth) -> List<Person> {
  var rng = random.new(1), people = List<Person>()
  for _ in 0..50 { people.append(draw_year(edit rng, truth)) }
  people
}

fn is_near(rate: comparison.Rate, chance: Int) -> Bool {
  rate.percent() is some(percent) and (percent - chance).abs() <= 2
}

test "a seed always gives the same people, and another seed gives others" {
  expect world_of(7, true) == world_of(7, true)
  expect world_of(7, true).this_year != world_of(8, true).this_year
}

test "about half of the people get help" {
  year = world_of(each(0..20), false).this_year
  expect year.size == 1600
  expect 720 <= year.count(person => person.was_helped) <= 880
}

test "next year has as many people, and they're new" {
  world = world_of(each(0..20), each(false, true))
  expect world.next_year.size == 1600
  expect world.next_year.count(person => world.this_year.has(person)) < 100
}

test "the sister charity has as many people, and they're neither this year's nor next year's" {
  world = world_of(each(0..20), each(false, true))
  expect world.sister_year.size == 1600
  for year in [world.this_year, world.next_year] {
    expect world.sister_year.count(person => year.has(person)) < 100
  }
}

test "with only luck, help changes no measure" {
  truth = Truth { usual_chances: [25, 35, 45], effect: none }
  people = many_years(truth)
  for measure in 0..3 {
    results = compare(people, everyone, measure)
    expect is_near(results.helped, 25 + 10 * measure) and is_near(results.others, 25 + 10 * measure)
  }
}

test "an effect lifts one measure, for those in its slice who got help" {
  ashby = everyone.stepped(:town, :forward)
  brill = ashby.stepped(:town, :forward)
  truth = Truth { usual_chances: [30; 3], effect: Effect { slice: ashby, measure: 1, lift: 20 } }
  people = many_years(truth)
  expect is_near(compare(people, ashby, 1).helped, 50)
  expect is_near(compare(people, ashby, 1).others, 30)
  expect is_near(compare(people, ashby, 0).helped, 30)
  expect is_near(compare(people, brill, 1).helped, 30)

  expect truth.has_reached(people, everyone, 1)
  expect truth.has_reached(people, ashby.stepped(:pet, :back), 1)
  expect not truth.has_reached(people, brill, 1) and not truth.has_reached(people, ashby, 0)
}

fn many_effects() -> List<Effect> {
  var rng = random.new(1)
  List.filled_by(6000, _ => draw_effect(edit rng))
}

fn traits_named(effect: Effect) -> Size { effect.slice.levels.count(level => level is not none) }

test "an effect is 20 points on one trait or, a third of the time, 40 points on two" {
  effects = many_effects()
  broad = effects.count(effect => traits_named(effect) == 1 and effect.lift == 20)
  narrow = effects.count(effect => traits_named(effect) == 2 and effect.lift == 40)
  expect broad + narrow == 6000
  expect 1880 <= narrow <= 2120
}

test "an effect is as likely to be on any measure, and on any level of any trait" {
  effects = many_effects()
  for measure in 0..3 {
    expect 1880 <= effects.count(effect => effect.measure == measure) <= 2120
  }

  // They name about 8,000 levels between them, and there are 24 to choose from.
  for trait in Trait.all {
    for level in 0..4 {
      expect 270 <= effects.count(effect => effect.slice.level(trait) == level) <= 400
    }
  }
}

test "people are spread evenly over every pair of traits, with or without help" {
  people = many_years(Truth { usual_chances: [30; 3], effect: none })
  for index, first in Trait.all {
    for second in Trait.all[..index] {
      var counts = Map<(Level, Level, Bool), Int>()
      for person in people {
        counts.increment((person.level(first), person.level(second), person.was_helped))
      }

      expect counts.size == 32 and counts.all((_, count) => 2300 <= count <= 2700)
    }
  }
}

// Not always: in a year of 1,600 people, bad luck can hide a real effect.
test "a planted effect shows in at least 19 years out of 20" {
  var shown = 0
  for seed in 0..200 {
    world = world_of(seed, true)
    effect = world.truth.effect else panic("an effect was asked for")
    for year in [world.this_year, world.next_year] {
      if compare(year, effect.slice, effect.measure).looks_impressive() { shown += 1 }
    }
  }

  expect shown >= 380
}
