// Looks back, knowing the truth, at every comparison that the player saw and every claim they sent
// or asked about.
import ./comparison { compare }
import ./funder { Verdict, judge }
import ./headline { Headline }
import ./opinion { Opinion }
import ./people { Measure, Person, measure_count }
import ./slices { Slice }
import ./world { Truth, World }

// What one comparison turned out to be. All but `dull` had a star.
pub type Glance =
  | dull
  | fluke
  | repeated_fluke  // Only luck, but it would have held next year.
  | real

// Whether everyone who's counted in a comparison had the usual chance, so that any lead is luck.
spec fn is_pure_luck(truth: Truth, year: [Person], slice: Slice, measure: Measure) -> Bool {
  every person in year {
    if slice.has(person) {
      truth.chance(person, measure) == truth.usual_chances[measure]
    }
  }
}

fn glance(world: World, slice: Slice, measure: Measure) -> Glance {
  // The recap never finds anything real where nothing was planted.
  claim if world.truth.effect is none { result is not :real }

  // A lead with a star is called luck just when help did nothing for anyone who's counted in it.
  spec seen = compare(world.this_year, slice, measure)
  claim (result is not :dull) == (seen.lead() is some(lead) and lead > 0 and seen.stars() > 0)
  claim if result is not :dull {
    (result is not :real) == is_pure_luck(world.truth, world.this_year, slice, measure)
  }

  headline = Headline.of(world.this_year, slice, measure) else return :dull
  if not headline.seen.looks_impressive() { return :dull }
  if world.truth.has_reached(world.this_year, slice, measure) { return :real }
  if judge(headline, world.next_year).finding is :held { :repeated_fluke } else { :fluke }
}

// Each slice shows every measure, so it gives a glance at each, in the order they were tried.
pub fn glances(world: World, tried: [Slice]) -> List<Glance> {
  claim result.size == tried.size * measure_count
  claim every index, each_glance in result {
    each_glance == glance(world, tried[index / measure_count], index % measure_count)
  }

  var all = List<Glance>()
  for slice in tried {
    for measure in 0..measure_count { all.push(glance(world, slice, measure)) }
  }

  all
}

// What a claim turned out to be.
pub type Nature =
  | only_luck
  | lucky_twice
  | partly_real  // It's about more kinds of people than the effect is.
  | real
  | real_but_flopped

pub fn Nature.is_luck(self) -> Bool { self is :only_luck | :lucky_twice }

// A claim that was sent: what the funder found, and what it really was.
pub data Outcome { verdict: Verdict, nature: Nature }

pub fn nature(world: World, verdict: Verdict) -> Nature {
  // A claim is called luck just when every lead that spoke for it was.
  spec claimed = verdict.headline
  spec was_luck = is_pure_luck(world.truth, world.this_year, claimed.slice, claimed.measure)
  spec was_luck_again = is_pure_luck(world.truth, world.next_year, claimed.slice, claimed.measure)
  claim (result is :only_luck) == (was_luck and verdict.finding is not :held)
  claim (result is :lucky_twice) == (was_luck and was_luck_again and verdict.finding is :held)

  // It's never called real outright unless help works for everyone that it's about.
  claim every person: Person {
    if result is :real | :real_but_flopped and claimed.slice.has(person) and person.was_helped {
      world.truth.chance(person, claimed.measure) > world.truth.usual_chances[claimed.measure]
    }
  }

  (slice, measure) = (verdict.headline.slice, verdict.headline.measure)
  has_held = verdict.finding is :held
  if not world.truth.has_reached(world.this_year, slice, measure) {
    if not has_held { return :only_luck }
    if not world.truth.has_reached(world.next_year, slice, measure) { return :lucky_twice }
  }

  if world.truth.effect is some(effect) and not slice.is_within(effect.slice) {
    return :partly_real
  }

  if has_held { :real } else { :real_but_flopped }
}

// What the funder would have found of each claim that the player asked about and didn't send.
pub fn unsent(world: World, opinion: Opinion?, sent: [Verdict]) -> List<Verdict> {
  // Every claim that was asked about is accounted for, and none is listed as both sent and unsent.
  claim if opinion is some(asked) {
    every check in asked.checks {
      result.has(judge(check.headline, world.next_year)) == every verdict in sent {
        not verdict.headline.is_about(check.headline.slice, check.headline.measure)
      }
    }
  }

  // Nothing else of next year is listed.
  claim every verdict in result {
    opinion is some(asked)
      and any check in asked.checks { verdict == judge(check.headline, world.next_year) }
  }

  given = opinion else return []
  given.checks
    .filter(check => not sent.any(verdict => verdict.headline.is_same_claim(check.headline)))
    .map(check => judge(check.headline, world.next_year))
}
