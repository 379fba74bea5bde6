import ./people { Level }
import ./samples { in_town, sample_world }

fn round_with_bookmarks(towns: [Level], has_effect: Bool = true) -> Round {
  var round = Round.new(sample_world(has_effect))
  for town in towns {
    round.look_at(in_town(town))
    round.toggle_bookmark(0)
  }

  round
}

test "a slice that's visited again is only counted once" {
  var round = Round.new(sample_world(false))
  expect round.tried.size == 1
  for slice in [in_town(0), in_town(1), in_town(0), everyone] { round.look_at(slice) }
  expect round.tried.keys() == [everyone, in_town(0), in_town(1)]
}

test "a fourth bookmark is refused until one is dropped" {
  var round = round_with_bookmarks([0, 1, 2])
  round.look_at(everyone)
  expect round.toggle_bookmark(0) fails :no_room

  round.look_at(in_town(1))
  round.toggle_bookmark(0)
  round.look_at(everyone)
  round.toggle_bookmark(0)
  expect round.bookmarks.map(headline => headline.slice) == [in_town(0), in_town(2), everyone]
}

test "dropping a bookmark leaves the others in their order" {
  (dropped, kept) = each((0, [1, 2]), (1, [0, 2]), (2, [0, 1]))
  round = round_with_bookmarks([0, 1, 2, Level(dropped)])
  expect round.bookmarks.map(headline => headline.slice) == kept.map(town => in_town(town))
}

test "a slice in which help looks bad can't be bookmarked" {
  expect round_with_bookmarks([3]) fails :no_lead
}

test "claims are tested on next year's people" {
  var round = round_with_bookmarks([0, 1])
  round.send_claims()
  report = round.report else panic("it was sent")
  expect report.verdicts().map(verdict => "{verdict.fresh.helped}")
    == ["52% (52/100)", "30% (3/10)"]
  expect report.verdicts().map(verdict => verdict.finding) == [:held, :vanished]
  expect report.marks == 18 * 5 - 20
}

test "an empty proposal isn't taken to mean that nothing works" {
  var round = round_with_bookmarks([])
  expect round.send_claims() fails :no_claims
  expect round.report is none
}

test "nothing works earns full marks just when nothing was planted" {
  (has_effect, marks) = each((false, 100), (true, 0))
  var round = round_with_bookmarks([0, 1], has_effect)
  if each(false, true) { round.ask_for_opinion() }
  round.declare_nothing_works()
  expect round.report?.marks == marks
}

test "an answer can't be changed once the truth is out" {
  var round = round_with_bookmarks([1])
  position = Position { trait: :town, slice: in_town(1), measure: 0, bookmarks: [] }
  round.remember(position)
  round.declare_nothing_works()
  answered = round
  expect round.look_at(in_town(0)) fails :already_answered
  expect round.remember(position) fails :already_answered
  expect round.ask_for_opinion() fails :already_answered
  expect round.toggle_bookmark(0) fails :already_answered
  expect round.undo() fails :already_answered
  expect round.send_claims() fails :already_answered
  expect round.declare_nothing_works() fails :already_answered
  expect round == answered
}

test "an opinion is of the claims that were bookmarked, and changes nothing else" {
  before = round_with_bookmarks([0, 1, 2])
  var round = copy before
  round.ask_for_opinion()
  checks = round.opinion?.checks else panic("it was asked for")
  expect checks.map(check => check.headline) == before.bookmarks
  expect checks.map(check => "{check.results.helped}")
    == ["50% (55/110)", "33% (4/12)", "nobody (0/0)"]
  expect checks.map(check => check.sign) == [:backed_up, :not_backed_up, :too_few]
  expect Round { ..round, opinion: none } == before
}
