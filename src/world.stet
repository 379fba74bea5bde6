// Invents a charity's participants.
import arrays
import random { Rng }
import ./people { Level, Person, level_count, measure_count }

pub const people_per_year = 1200

// A chance of success, out of 100.
type Chance = Int where 0 <= it <= 100

pub data World { this_year: List<Person> }

pub fn World.draw(edit rng: Rng) -> World {
  usual_chances: [Chance; measure_count] = arrays.filled_by(_ => Chance(rng.between(25, 45)))
  World { this_year: List.filled_by(people_per_year, _ => draw_person(edit rng, usual_chances)) }
}

// Help is given by the toss of a coin, so the two groups differ only by luck.
fn draw_person(edit rng: Rng, chances: [Chance; measure_count]) -> Person {
  Person {
    levels: arrays.filled_by(_ => Level(rng.below(level_count))),
    was_helped: rng.below(2) == 0,
    succeeded: arrays.map(chances, chance => rng.below(100) < chance),
  }
}
