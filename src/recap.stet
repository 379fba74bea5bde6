// Looks back, knowing the truth, at every comparison that the player saw and every claim they sent.
import ./comparison { compare }
import ./funder { Headline, Verdict, judge }
import ./people { Measure, measure_count }
import ./slices { Slice }
import ./world { World }

// What one comparison turned out to be. All but `dull` had a star.
pub type Glance =
  | dull
  | fluke
  | repeated_fluke  // Only luck, but it would have held next year.
  | real

fn glance(world: World, slice: Slice, measure: Measure) -> Glance {
  // The recap never finds anything real where nothing was planted.
  claim if world.truth.effect is none { result is not :real }

  // A lead with a star is called luck just when help does nothing for anyone in the slice.
  spec seen = compare(world.this_year, slice, measure)
  claim (result is not :dull) == (seen.lead() is some(lead) and lead > 0 and seen.stars() > 0)
  claim if result is not :dull {
    (result is :real) == world.truth.helps_within(slice, measure)
  }

  headline = Headline.of(world.this_year, slice, measure) else return :dull
  if not headline.seen.looks_impressive() { return :dull }
  if world.truth.helps_within(slice, measure) { return :real }
  if judge(headline, world.next_year).finding is :held { :repeated_fluke } else { :fluke }
}

// Each slice shows every measure, so it gives a glance at each, in the order they were tried.
pub fn glances(world: World, tried: [Slice]) -> List<Glance> {
  claim result.size == tried.size * measure_count

  var all = List<Glance>()
  for slice in tried {
    for measure in 0..measure_count { all.push(glance(world, slice, measure)) }
  }

  all
}

// What a claim turned out to be.
pub type Nature =
  | only_luck
  | lucky_twice
  | partly_real  // It's about more kinds of people than the effect is.
  | real
  | real_but_flopped

pub fn nature(world: World, verdict: Verdict) -> Nature {
  (slice, measure) = (verdict.headline.slice, verdict.headline.measure)
  has_held = verdict.finding is :held
  if not world.truth.helps_within(slice, measure) {
    return if has_held { :lucky_twice } else { :only_luck }
  }

  if world.truth.effect is some(effect) and not slice.is_within(effect.slice) {
    return :partly_real
  }

  if has_held { :real } else { :real_but_flopped }
}
