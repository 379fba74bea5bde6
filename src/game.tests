import ./people { Person }
import ./samples { in_town }

// A game whose first round has a hand-made world.
pub fn game_in(take world: World, seed: Int) -> Game {
  var has_effect = [world.truth.effect is none; round_count]
  has_effect[0] = world.truth.effect is not none
  Game { ..Game.new(seed), has_effect, round: Round.new(world) }
}

// A game that's over, whose rounds ended with these reports.
pub fn game_with(reports: [Report]) -> Game {
  last = reports[round_count - 1]
  var has_effect = [false; round_count]
  for index, report in reports { has_effect[index] = report.truth.effect is not none }
  Game {
    seed: 0,
    charities: Charity.all.first_items(round_count),
    has_effect,
    index: round_count - 1,
    round: Round.new(World { truth: last.truth, this_year: [], next_year: [], sister_year: [] }),
    past: reports.map(report => PastRound { charity: :choir, slice_count: 1, report }),
  }
}

// Lets a scripted player cheat.
pub fn planted_effect(game: Game) -> world.Effect? {
  deal(game.seed, game.index, game.has_effect[game.index]).truth.effect
}

fn after_denying_everything(seed: Int) -> Game {
  var game = Game.new(seed)
  while not game.is_over() {
    game.declare_nothing_works()
    game.finish_round()
  }

  game
}

test "a game visits five charities, and has both luck and a real effect" {
  game = after_denying_everything(each(0, 1, 2, 3, -1, Int.max_value(), Int.min_value()))
  expect Set.of(game.past.map(past => past.charity)).size == 5

  luck_rounds = game.past.count(past => past.report.truth.effect is none)
  expect 1 <= luck_rounds <= 4
  expect game.marks() == 100 * luck_rounds
}

test "each round is as likely to be real as to be luck" {
  var rng = random.new(1)
  plans = List.filled_by(2000, _ => plan_effects(edit rng))
  for index in 0..round_count { expect 900 <= plans.count(plan => plan[index]) <= 1100 }
}

test "no two rounds have the same people" {
  var game = Game.new(3), years = List<List<Person>>()
  while not game.is_over() {
    expect not years.has(game.round.this_year())
    years.push(game.round.this_year())
    game.declare_nothing_works()
    game.finish_round()
  }
}

test "how a round is played makes no difference to the next" {
  var idle = Game.new(3), busy = Game.new(3)
  idle.declare_nothing_works()
  for town in 0..4 {
    busy.look_at(in_town(town))
    for measure in 0..3 {
      busy.toggle_bookmark(measure) catch :no_lead | :no_room {}
    }
  }

  busy.ask_for_opinion()
  busy.send_claims()
  idle.finish_round()
  busy.finish_round()
  expect idle.round == busy.round
}

// Bookmarks the first claim that has a lead.
fn bookmark_something(edit game: Game) {
  for town in 0..4 {
    game.look_at(in_town(town))
    for measure in 0..3 {
      game.toggle_bookmark(measure) catch :no_lead { continue }
      return
    }
  }
}

test "an opinion can be had in any two rounds, once in each, for a bookmark" {
  wishes = List.filled_by(round_count, _ => each(false, true))
  var game = Game.new(3), left = 2
  for wants_to_ask in wishes {
    expect game.opinion_refusal() == if left == 0 { :none_left } else { :nothing_to_check }
    bookmark_something(edit game)
    if left == 0 {
      expect game.ask_for_opinion() fails :none_left
    } else if wants_to_ask {
      game.ask_for_opinion()
      left -= 1
      expect game.ask_for_opinion() fails AlreadyAsked {}
    }

    game.send_claims()
    expect game.ask_for_opinion() fails :already_answered
    expect game.opinions_left() == left
    game.finish_round()
    expect game.opinions_left() == left
  }
}

// A number that changes if anything does in the truth, this year or next year, in any round.
fn fingerprint(seed: Int) -> Int {
  game = Game.new(seed)
  var text = "{game.charities}"
  for index in 0..round_count {
    dealt = deal(seed, index, game.has_effect[index])
    text.add("{dealt.truth}{dealt.this_year}{dealt.next_year}")
  }

  var hash = 0
  for byte in text.bytes { hash = (hash * 131 + byte) % 1_000_000_007 }
  hash
}

// These were taken before there were second opinions. Players pass seeds on, so they mustn't
// change.
test "a seed deals the rounds that it always has" {
  (seed, expected) =
    each((0, 775485359), (5, 340796083), (14, 579961353), (-3, 478350724), (999_999, 993494847))

  expect fingerprint(seed) == expected
}
