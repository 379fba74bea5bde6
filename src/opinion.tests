import random
import ./samples { in_town, sample_world, town }
import ./slices { Slice, everyone }
import ./world { World }

fn headline_in(world: World, slice: Slice) -> Headline {
  Headline.of(world.this_year, slice, 0) else panic("it has a lead")
}

// The claim is of 18 points, so it needs a star and a lead of 9.
test "a claim is backed up just if it passes the funder's test" {
  (helped, others, sign) = each(
    ((390, 1000), (300, 1000), Sign.backed_up),
    ((380, 1000), (300, 1000), Sign.not_backed_up),
    ((5, 10), (3, 10), Sign.not_backed_up),
    ((10, 100), (30, 100), Sign.not_backed_up),
    ((1, 1), (0, 1), Sign.not_backed_up),
    ((5, 5), (0, 0), Sign.too_few),
    ((0, 0), (0, 5), Sign.too_few),
    ((0, 0), (0, 0), Sign.too_few),
  )

  ashby = headline_in(sample_world(has_effect: true), in_town(0))
  expect Check.of(ashby, town(0, helped, others)).sign == sign
}

test "a sign belongs to one slice on one measure" {
  var world = sample_world(has_effect: true)
  for edit person in world.this_year { person.succeeded[1] = person.succeeded[0] }
  ashby = headline_in(world, in_town(0))
  opinion = Opinion { checks: [Check.of(ashby, world.sister_year)] }
  expect opinion.sign(ashby) == :backed_up
  expect opinion.sign(headline_in(world, everyone)) is none
  expect opinion.sign(Headline.of(world.this_year, in_town(0), 1) else panic("a lead")) is none
}

// Out of 1,000 claims, how many were backed up, and how many held next year.
fn tally(has_effect: Bool, choose: fn(World) -> Headline?) -> (Int, Int) {
  var rng = random.new(1), claims = 0, backed_up = 0, held = 0
  while claims < 1000 {
    world = World.draw(edit rng, has_effect)
    headline = choose(world) else continue
    claims += 1
    if Check.of(headline, world.sister_year).sign is :backed_up { backed_up += 1 }
    if judge(headline, world.next_year).finding is :held { held += 1 }
  }

  (backed_up, held)
}

test "the true effect is backed up over nine times in ten, about as often as it holds" {
  (backed_up, held) = tally(has_effect: true, world => {
    effect = try world.truth.effect
    Headline.of(world.this_year, effect.slice, effect.measure)
  })

  expect backed_up > 900 and (backed_up - held).abs() <= 25
}

test "the best-looking town in a round of luck is backed up at most one time in twenty" {
  (backed_up, held) = tally(has_effect: false, world => {
    leads = [0, 1, 2, 3].filter_map(level => Headline.of(world.this_year, in_town(level), 0))
    leads.max_by(headline => headline.lead)
  })

  expect 0 < backed_up <= 50 and (backed_up - held).abs() <= 25
}
