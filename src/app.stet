// The state of the interface.
import random
import ./charity { Charity }
import ./world { World }

pub data App { charity: Charity, world: World, table_row: Size = 0 }

pub fn App.new(seed: Int) -> App {
  var rng = random.new(seed)
  App {
    charity: Charity.all[rng.below(Charity.all.size)],
    world: World.draw(edit rng, has_effect: false),
  }
}
