// A game is five rounds, each at a different charity. The seed settles all of them.
import random { Rng }
import ./charity { Charity }
import ./history { Position }
import ./people { Measure }
import ./refusal { Refusal }
import ./round { Report, Round }
import ./slices { Slice }
import ./world { World }

pub const round_count = 5
pub const opinions_per_game = 2

type RoundIndex = Int where 0 <= it < round_count

pub data PastRound { charity: Charity, slice_count: Size, report: Report }

pub type Game {
  pub readonly seed: Int,
  charities: List<Charity>,
  has_effect: [Bool; round_count],
  pub readonly index: RoundIndex = 0,
  pub readonly round: Round,
  pub readonly past: List<PastRound> = [],
}
  claim @has_effect.has(true) and @has_effect.has(false)
  claim every method { @continues(old self) }
  // Each round is recorded once, and has an effect just if the plan says so.
  claim @past.size == @index or (@past.size == round_count and @index == round_count - 1)
  claim (@round.hidden_world().truth.effect is not none) == @has_effect[@index]
  claim every index, past in @past {
    index < round_count and (past.report.truth.effect is not none) == @has_effect[index]
  }
  claim if @past.size == round_count { @round.report is not none }
  // The player asks for an opinion in at most two rounds.
  claim @past.count(past => past.report.opinion is not none)
      + (if @past.size < round_count and @round.opinion is not none { 1 } else { 0 })
    <= 2

// Whether this is the earlier game, played on. Its round is either the same one, or a later one
// whose truth and years come from the seed alone.
pub spec fn Game.continues(self, earlier: Game) -> Bool {
  @seed == earlier.seed
    and @has_effect == earlier.has_effect
    and earlier.past.is_prefix_of(@past)
    and if @index == earlier.index {
      @round.continues(earlier.round)
    } else {
      @index > earlier.index and @round.hidden_world() == deal(@seed, @index, @has_effect[@index])
    }
}

pub fn Game.new(seed: Int) -> Game {
  claim identical(result.round, Round.new(deal(seed, 0, result.has_effect[0])))
  claim result.opinions_left() == 2

  var rng = random.new(seed)
  has_effect = plan_effects(edit rng)
  Game {
    seed,
    charities: rng.sample(Charity.all, round_count),
    has_effect,
    round: Round.new(deal(seed, 0, has_effect[0])),
  }
}

// One round of each kind is certain. The rest are tosses of a coin, so that counting the earlier
// rounds seldom gives the last one away.
fn plan_effects(edit rng: Rng) -> [Bool; round_count] {
  claim result.has(true) and result.has(false)

  var has_effect = [false; round_count]
  for edit toss in has_effect { toss = rng.below(2) == 0 }
  real = rng.below(round_count)
  luck = (real + rng.between(1, round_count - 1)) % round_count
  has_effect[real] = true
  has_effect[luck] = false
  has_effect
}

// Each round has a generator of its own, so it doesn't depend on how earlier ones were played.
fn deal(seed: Int, index: RoundIndex, has_effect: Bool) -> World {
  var rng = random.stream(seed, index + 1)
  World.draw(edit rng, has_effect)
}

pub fn Game.charity(self) -> Charity { @charities[@index] }

pub fn Game.is_over(self) -> Bool {
  // The view may swap a game that's over, so it mustn't be over before its fifth round is recorded.
  claim result == (@past.size == 5)

  // A finished game has had a round with a real effect, and a round of pure luck.
  claim if result {
    @past.any(past => past.report.truth.effect is none)
      and @past.any(past => past.report.truth.effect is not none)
  }

  @past.size == round_count
}

pub fn Game.marks(self) -> Int { @past.sum(past => Int(past.report.marks)) }

pub fn Game.opinions_left(self) -> Int {
  earlier = @past[..@index].count(past => past.report.opinion is not none)
  opinions_per_game - earlier - if @round.opinion is none { 0 } else { 1 }
}

// Why the player can't have an opinion, in a round that hasn't had one, or none if they can.
pub fn Game.opinion_refusal(self) -> Refusal? {
  if @opinions_left() == 0 { return :none_left }
  if @round.bookmarks.is_empty() { :nothing_to_check } else { none }
}

// This isn't a Refusal, since no player sees it: once a round has an opinion, o shows that one.
pub data AlreadyAsked {}

pub fn Game.ask_for_opinion(edit self) {
  spec before = old self
  claim succeeds
    == (before.round.report is none
      and before.round.opinion is none
      and not before.round.bookmarks.is_empty()
      and before.past.count(past => past.report.opinion is not none) < 2)
  claim if fails { identical(self, before) } else { @opinions_left() == before.opinions_left() - 1 }

  @round.refuse_if_answered()
  if @round.opinion is not none { fail AlreadyAsked {} }
  if @opinion_refusal() is some(refusal) { fail refusal }
  @round.ask_for_opinion()
}

// Other modules play the round through these, so that they can't swap it for another.
pub fn Game.look_at(edit self, slice: Slice) { @round.look_at(slice) }
pub fn Game.toggle_bookmark(edit self, measure: Measure) { @round.toggle_bookmark(measure) }
pub fn Game.undo(edit self) -> Position { @round.undo() }
pub fn Game.send_claims(edit self) { @round.send_claims() }
pub fn Game.declare_nothing_works(edit self) { @round.declare_nothing_works() }

pub fn Game.remember(edit self, take position: Position) {
  proved require @round.can_return_to(position)

  @round.remember(position)
}

// Records the answered round, and deals the next one if there is one.
pub fn Game.finish_round(edit self) {
  require @round.report is not none and not @is_over()
  claim @past.size == old @past.size + 1
  claim @past.last() is some(recorded)
    and recorded.report == old @round.report
    and recorded.slice_count == old @round.tried.size
  claim if old @index < round_count - 1 {
    @index == old @index + 1
      and identical(@round, Round.new(deal(@seed, @index, @has_effect[@index])))
  }

  report = @round.report else panic("the round has been answered")
  @past.push(PastRound { charity: @charity(), slice_count: @round.tried.size, report })
  if @index == round_count - 1 { return }
  @index += 1
  @round = Round.new(deal(@seed, @index, @has_effect[@index]))
}
