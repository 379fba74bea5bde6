// A game is five rounds, each at a different charity. The seed settles all of them.
import random { Rng }
import ./charity { Charity }
import ./round { Report, Round }
import ./world { World }

pub const round_count = 5

type RoundIndex = Int where 0 <= it < round_count

pub data PastRound { charity: Charity, slice_count: Size, report: Report }

pub type Game {
  pub readonly seed: Int,
  charities: List<Charity>,
  has_effect: [Bool; round_count],
  pub readonly index: RoundIndex = 0,
  pub round: Round,
  pub readonly past: List<PastRound> = [],
}
  claim @has_effect.has(true) and @has_effect.has(false)
  claim every method { @seed == old @seed and @has_effect == old @has_effect }

pub fn Game.new(seed: Int) -> Game {
  claim identical(result.round, deal(seed, 0, result.has_effect[0]))

  var rng = random.new(seed)
  has_effect = plan_effects(edit rng)
  Game {
    seed,
    charities: rng.sample(Charity.all, round_count),
    has_effect,
    round: deal(seed, 0, has_effect[0]),
  }
}

// One round of each kind is certain. The rest are tosses of a coin, so that counting the earlier
// rounds seldom gives the last one away.
fn plan_effects(edit rng: Rng) -> [Bool; round_count] {
  claim result.has(true) and result.has(false)

  var has_effect = [false; round_count]
  for edit toss in has_effect { toss = rng.below(2) == 0 }
  real = rng.below(round_count)
  luck = (real + rng.between(1, round_count - 1)) % round_count
  has_effect[real] = true
  has_effect[luck] = false
  has_effect
}

// Each round has a generator of its own, so it doesn't depend on how earlier ones were played.
fn deal(seed: Int, index: RoundIndex, has_effect: Bool) -> Round {
  var rng = random.stream(seed, index + 1)
  Round.new(World.draw(edit rng, has_effect))
}

pub fn Game.charity(self) -> Charity { @charities[@index] }

pub fn Game.is_over(self) -> Bool { @past.size == round_count }

pub fn Game.marks(self) -> Int { @past.sum(past => Int(past.report.marks)) }

// Records the answered round, and deals the next one if there is one.
pub fn Game.finish_round(edit self) {
  require @round.report is not none and not @is_over()
  claim if old @index < round_count - 1 {
    @index == old @index + 1 and identical(@round, deal(@seed, @index, @has_effect[@index]))
  }

  report = @round.report else panic("the round has been answered")
  @past.push(PastRound { charity: @charity(), slice_count: @round.tried.size, report })
  if @index == round_count - 1 { return }
  @index += 1
  @round = deal(@seed, @index, @has_effect[@index])
}
