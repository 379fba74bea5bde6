// The game has to teach its lesson: care should beat both cherry-picking and cynicism.
import random
import ./funder { judge }
import ./headline { Headline }
import ./marking { worth }
import ./people { Trait, level_count, measure_count }
import ./slices { Slice, everyone }
import ./world { World }

const rounds = 100

// The slices that narrow this one by one more trait.
fn narrower(slice: Slice) -> List<Slice> {
  Trait.all.filter(trait => slice.level(trait) is none).flat_map(trait => {
    List.filled_by(level_count, level => slice.with_level(trait, level))
  })
}

fn headlines(world: World, tried: [Slice]) -> List<Headline> {
  tried.flat_map(
    slice => [0, 1, 2].filter_map(measure => Headline.of(world.this_year, slice, measure))
  )
}

// Tries each trait by itself, and then narrows the three most promising: 85 slices or so.
fn explore(world: World) -> List<Headline> {
  broad = headlines(world, narrower(everyone)).sorted_by(headline => -headline.lead)
  broad + headlines(world, broad.first_items(3).flat_map(headline => narrower(headline.slice)))
}

fn marks(world: World, sent: [Headline]) -> Int {
  if sent.is_empty() {
    return marking.marks_for_nothing_works(world.truth.effect is not none)
  }

  marking.marks_for_claims(sent.map(headline => judge(headline, world.next_year)), opinion: none)
}

fn cherry_picked(found: [Headline]) -> List<Headline> {
  copy found.sorted_by(headline => -headline.lead).first_items(3)
}

// Only believes three stars. Digging often turns up those by luck, so a narrow slice also needs a
// huge lead.
fn carefully_picked(found: [Headline]) -> List<Headline> {
  convincing = found.filter(headline => {
    is_broad = headline.slice.levels.count(level => level is not none) == 1
    headline.seen.stars() == 3 and (is_broad or headline.lead >= 40)
  })

  best = convincing.max_by(headline => headline.seen.helped.total * headline.lead * headline.lead)
  [best else return []]
}

test "a careful player beats a cherry picker, and one who always says that nothing works" {
  var rng = random.new(1), careful = 0, cherry_picker = 0, cynic = 0, tempting_luck_rounds = 0
  for round in 0..rounds {
    has_effect = round % 2 == 0
    world = World.draw(edit rng, has_effect)
    found = explore(world)
    careful += marks(world, carefully_picked(found))
    cherry_picker += marks(world, cherry_picked(found))
    cynic += marks(world, [])
    is_tempting = found.any(headline => headline.seen.looks_impressive() and worth(headline) == 100)
    if is_tempting and not has_effect { tempting_luck_rounds += 1 }
  }

  expect cynic / rounds == 50
  expect careful / rounds >= 70
  expect cherry_picker / rounds <= 40

  // Luck alone should nearly always offer something that's worth boasting of.
  expect tempting_luck_rounds >= 45
}
