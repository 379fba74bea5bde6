// The state of the interface, and what the player can do to it.
import random
import ./charity { Charity }
import ./people { Measure, Trait, measure_count }
import ./round { Refusal, Round }
import ./slices { Direction }
import ./world { World }

pub type Screen = browse | people(selected_row: Size)

pub data App {
  charity: Charity,
  round: Round,
  screen: Screen = :browse,
  trait: Trait = :age,
  measure: Measure = 0,
  // Why the last key did nothing.
  refusal: Refusal? = none,
}

pub fn App.new(seed: Int) -> App {
  var rng = random.new(seed)
  App {
    charity: Charity.all[rng.below(Charity.all.size)],
    round: Round.new(World.draw(edit rng, has_effect: false)),
  }
}

pub fn App.move_trait(edit self, rows: Int) {
  @trait = Trait.all[(Int(@trait) + rows).floor_mod(Trait.all.size)]
}

pub fn App.move_measure(edit self, rows: Int) {
  @measure = (@measure + rows).floor_mod(measure_count)
}

pub fn App.step_level(edit self, direction: Direction) {
  @round.look_at(@round.slice.stepped(@trait, direction))
}

pub fn App.toggle_bookmark(edit self) {
  @round.toggle_bookmark(@measure) catch refusal { @refusal = refusal }
}

pub fn App.go_to_bookmark(edit self, index: Size) {
  headline = @round.bookmarks.get(index) else return
  (slice, measure) = (headline.slice, headline.measure)
  @round.look_at(slice)
  @measure = measure
}
