// Invents what's really true of a charity, and then the participants who follow from it: two years
// of its own, and one of a sister charity's. Nothing here takes any input from the player.
import random { Rng }
import ./people {
  Level, Measure, Person, Trait, level_count, max_year_size, measure_count, trait_count,
}
import ./slices { Slice, everyone }

// With fewer, bad luck hides a real effect too often for a round to feel fair.
pub const people_per_year = 1600

// Chances are out of 100. These ranges keep a usual chance plus a lift well short of certain.
type UsualChance = Int where 25 <= it <= 45
type Lift = Int where 1 <= it <= 40

// An effect on two traits reaches a quarter as many people as an effect on one, so it needs twice
// the lift to stand out as far.
const broad_lift = 20
const narrow_lift = 40

// Help adds `lift` to the chance of one measure, for the people in one slice.
pub data Effect { slice: Slice, measure: Measure, lift: Lift }

fn Effect.reaches(self, person: Person, measure: Measure) -> Bool {
  person.was_helped and @measure == measure and @slice.has(person)
}

pub data Truth { usual_chances: [UsualChance; measure_count], effect: Effect? }

pub fn Truth.chance(self, person: Person, measure: Measure) -> Int {
  // Where there's only luck, everyone has the same chance, with or without help.
  claim if @effect is none { result == @usual_chances[measure] }

  // Help never harms anyone, and nobody's result is certain.
  claim @usual_chances[measure] <= result < 100

  // A planted effect is real for everyone it names, and for nobody else.
  claim if @effect is some(effect) {
    (result > @usual_chances[measure])
      == (person.was_helped and effect.measure == measure and effect.slice.has(person))
  }

  // Whoever it reaches gets all of its lift.
  claim result == @usual_chances[measure] or result - @usual_chances[measure] == @effect?.lift

  usual = @usual_chances[measure]
  effect = @effect else return usual
  if effect.reaches(person, measure) { usual + effect.lift } else { usual }
}

// Whether the effect reached anyone who's counted in this comparison. In a small slice it may not
// have, even if it would work for some such people.
pub fn Truth.has_reached(self, year: [Person], slice: Slice, measure: Measure) -> Bool {
  @effect is some(effect)
    and year.any(person => slice.has(person) and effect.reaches(person, measure))
}

pub data World {
  truth: Truth,
  this_year: List<Person>,
  next_year: List<Person>,
  sister_year: List<Person>,
}
  where this_year.size <= max_year_size and next_year.size <= max_year_size,
    sister_year.size <= max_year_size

pub fn World.draw(edit rng: Rng, has_effect: Bool) -> World {
  claim (result.truth.effect is not none) == has_effect
  claim result.this_year.size == 1600 and result.next_year.size == 1600
  claim result.sister_year.size == 1600

  // An effect is 20 points for people who share one trait, or 40 for people who share two.
  claim if result.truth.effect is some(effect) {
    (effect.slice.depth() == 1 and effect.lift == 20)
      or (effect.slice.depth() == 2 and effect.lift == 40)
  }

  var usual_chances: [UsualChance; measure_count] = [25; measure_count]
  for edit chance in usual_chances { chance = rng.between(25, 45) }
  truth = Truth { usual_chances, effect: if has_effect { draw_effect(edit rng) } else { none } }

  // Drawing these in another order would change the rounds that every seed deals.
  this_year = draw_year(edit rng, truth)
  next_year = draw_year(edit rng, truth)
  World { truth, this_year, next_year, sister_year: draw_year(edit rng, truth) }
}

fn draw_effect(edit rng: Rng) -> Effect {
  (depth, lift) = if rng.below(3) == 0 { (2, narrow_lift) } else { (1, broad_lift) }
  var slice = everyone
  for trait in rng.sample(Trait.all, depth) {
    slice = slice.with_level(trait, Level(rng.below(level_count)))
  }

  Effect { slice, measure: Measure(rng.below(measure_count)), lift }
}

fn draw_year(edit rng: Rng, truth: Truth) -> List<Person> {
  List.filled_by(people_per_year, _ => draw_person(edit rng, truth))
}

// Help is given by the toss of a coin, so the two groups differ only by the effect and by luck.
fn draw_person(edit rng: Rng, truth: Truth) -> Person {
  var levels: [Level; trait_count] = [0; trait_count]
  for edit level in levels { level = rng.below(level_count) }
  var person = Person { levels, was_helped: rng.below(2) == 0, succeeded: [false; measure_count] }

  for measure in 0..measure_count {
    person.succeeded[measure] = rng.below(100) < truth.chance(person, measure)
  }

  person
}
