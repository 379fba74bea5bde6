// Where the player was before each move that can still be undone.
import ./headline { Headline }
import ./people { Measure, Trait }
import ./slices { Slice }

// What an undo puts back. It leaves out the slices tried and the opinion, since the player can't
// unsee results.
pub data Position { trait: Trait, slice: Slice, measure: Measure, bookmarks: List<Headline> }

// Every key copies the game. Copies share this chain, where a List would slow the keys as it grew.
pub type History = empty | link(earlier: Frozen<History>, last: Position)

// The oldest comes first.
pub spec fn History.positions(self) -> [Position] {
  match self {
    :empty => []
    :link(earlier, last) => earlier.value.positions() + [last]
  }
}

pub fn History.push(edit self, take position: Position) {
  claim @positions() == (old self).positions() + [position]

  self = :link(Frozen.of(self), position)
}

pub fn History.pop(edit self) -> Position? {
  claim match result {
    some(last) => (old self).positions() == @positions() + [last]
    none => self == old self and @positions().is_empty()
  }

  :link(earlier, last) = replace(edit self, :empty) else return none
  self = earlier.value
  last
}
