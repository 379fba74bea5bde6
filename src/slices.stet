// A slice picks out the participants who have certain traits.
import ./people { Level, Person, Trait, level_count, trait_count }

// A trait that has no level here doesn't narrow the slice.
pub data Slice { levels: [Level?; trait_count] = [none; trait_count] }

pub const everyone = Slice {}

pub type Direction = back | forward

pub fn Slice.level(self, trait: Trait) -> Level? { @levels[Int(trait)] }

pub fn Slice.has(self, person: Person) -> Bool {
  claim result == every trait: Trait {
    @level(trait) is none or @level(trait) == person.level(trait)
  }

  Trait.all.all(trait => @level(trait) is none or @level(trait) == person.level(trait))
}

// How many traits narrow the slice.
pub spec fn Slice.depth(self) -> Int { @levels.count(level => level is not none) }

// A person in this slice, who differs from the other slice wherever this one leaves a choice.
spec fn Slice.member_far_from(self, other: Slice) -> Person {
  helped_person(trait => @level(trait) else if other.level(trait) == 0 { 1 } else { 0 })
}

spec fn helped_person(level: fn(Trait) -> Level) -> Person {
  Person {
    levels: [level(:age), level(:town), level(:season), level(:pet), level(:drink), level(:travel)],
    was_helped: true,
    succeeded: [false, false, false],
  }
}

// Whether everyone who could be in this slice is in the other too.
pub fn Slice.is_within(self, other: Slice) -> Bool {
  claim every person: Person {
    if result and @has(person) { other.has(person) }
  }

  claim result or (@has(@member_far_from(other)) and not other.has(@member_far_from(other)))

  Trait.all.all(trait => other.level(trait) is none or @level(trait) == other.level(trait))
}

pub fn Slice.with_level(self, trait: Trait, level: Level?) -> Slice {
  var slice = self
  slice.levels[Int(trait)] = level
  slice
}

// Moves one trait to its next level. The levels form a ring, with "any" between the last and first.
pub fn Slice.stepped(self, trait: Trait, direction: Direction) -> Slice {
  next: Level? = match (@level(trait), direction) {
    (none, :forward) => 0
    (none, :back) => level_count - 1
    (some(level), :forward) => Level.of(level + 1)
    (some(level), :back) => Level.of(level - 1)
  }

  @with_level(trait, next)
}

// A short name, such as "65+, Brill, Cat".
pub fn Slice.name(self) -> Text {
  if self == everyone { return "Everyone" }
  Trait.all.filter_map(trait => trait.levels[try @level(trait)]).join(", ")
}
