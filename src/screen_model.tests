// Plays a round beside a plain model, which follows the keys and counts the people for itself. Each
// screen has to show the model's counts, beside the right slice and measure, and no others.
import random
import ../test/keys { down, escape, left, right, say_nothing_works, shift_tab, to_recap, up }
import ./charity { Charity }
import ./comparison { Comparison, Rate }
import ./people { Person, Trait }
import ./player { Player, browsing_in }
import ./slices { Slice }
import ./wording
import ./world { World }

table Move     | key: Str {
  trait_above  | up
  trait_below  | down
  level_back   | left
  level_on     | right
  measure_on   | "\t"
  measure_back | shift_tab
  clear        | "c"
  bookmark     | "b"
  space        | " "
  go_to_first  | "1"
  go_to_second | "2"
  go_to_third  | "3"
  undo         | "u"
  nearly_quit  | "qb"
  nearly_ask   | "o{escape}"
  ask          | "o\r{escape}"
}

type Moves = List<Move> where it.size <= 40

// A slice and a measure. Each trait's choice is 0 for any level, or else from 1 to 4.
data Pick { choices: [Int; 6] = [0; 6], measure: Int = 0 }

data Snapshot { trait: Int, pick: Pick, bookmarks: List<Pick> }

data Model {
  world: World,
  trait: Int = 0,
  pick: Pick = Pick {},
  bookmarks: List<Pick> = [],
  asked: List<Pick> = [],
  tried: Set<[Int; 6]> = Set.of([[0; 6]]),
  earlier: List<Snapshot> = [],
}

fn Model.make(edit self, move: Move) {
  before = Snapshot { trait: @trait, pick: @pick, bookmarks: @bookmarks }
  match move {
    :trait_above => @trait = (@trait + 5) % 6
    :trait_below => @trait = (@trait + 1) % 6
    :level_back => @pick.choices[@trait] = (@pick.choices[@trait] + 4) % 5
    :level_on => @pick.choices[@trait] = (@pick.choices[@trait] + 1) % 5
    :measure_on => @pick.measure = (@pick.measure + 1) % 3
    :measure_back => @pick.measure = (@pick.measure + 2) % 3
    :clear => @pick.choices = [0; 6]
    :bookmark | :space => if @bookmarks.find(@pick) is some(index) {
      _ = @bookmarks.remove(index)
    } else if @bookmarks.size < 3 and @claimed(@pick) > 0 {
      @bookmarks.push(@pick)
    }
    :go_to_first => @pick = @bookmarks.get(0) else @pick
    :go_to_second => @pick = @bookmarks.get(1) else @pick
    :go_to_third => @pick = @bookmarks.get(2) else @pick
    :undo => if @earlier.pop() is some(last) {
      (@trait, @pick, @bookmarks) = (last.trait, last.pick, last.bookmarks)
    }
    :nearly_quit | :nearly_ask => {}
    :ask => if @asked.is_empty() { @asked = @bookmarks }
  }

  has_changed = @pick != before.pick or @bookmarks != before.bookmarks
  if has_changed and move is not :undo { @earlier.push(before) }
  @tried.add(@pick.choices)
}

fn Model.this_year(self, pick: Pick) -> Comparison { count(@world.this_year, pick) }

fn Model.claimed(self, pick: Pick) -> Int { lead(@this_year(pick)) else 0 }

fn Pick.has(self, person: Person) -> Bool {
  [0, 1, 2, 3, 4, 5].all(i => @choices[i] == 0 or @choices[i] == person.levels[i] + 1)
}

fn count(year: [Person], pick: Pick) -> Comparison {
  var totals = [0, 0], successes = [0, 0]
  for person in year {
    if pick.has(person) {
      group = if person.was_helped { 0 } else { 1 }
      totals[group] += 1
      if person.succeeded[pick.measure] { successes[group] += 1 }
    }
  }

  Comparison {
    helped: Rate { successes: successes[0], total: totals[0] },
    others: Rate { successes: successes[1], total: totals[1] },
  }
}

fn percent(rate: Rate) -> Int? {
  (100.0 * F64(rate.successes) / F64(rate.total)).round().to_int()
}

fn lead(results: Comparison) -> Int? {
  (try percent(results.helped)) - (try percent(results.others))
}

fn rate_text(rate: Rate) -> Text {
  "{percent(rate) else return "nobody (0/0)"}% ({rate.successes}/{rate.total})"
}

fn rates_text(results: Comparison) -> Text {
  "{rate_text(results.helped)} v {rate_text(results.others)}"
}

fn lead_text(results: Comparison) -> Text {
  points = lead(results) else return "too few"
  "{if points > 0 { "+" } else { "" }}{points} {"★".repeat(results.stars())}".trim()
}

fn Pick.slice(self) -> Slice {
  var slice = Slice {}
  for trait, choice in @choices {
    if choice > 0 { slice.levels[trait] = choice - 1 }
  }

  slice
}

// `browsing_in` starts at this charity.
const choir = Charity.choir

fn Pick.label(self) -> Text { choir.measure(@measure).label }

fn Model.boast(self, pick: Pick) -> Text {
  who = wording.describe(pick.slice())
  points = @claimed(pick).with_noun("point", "points")
  "{who} are {points} more likely to {choir.measure(pick.measure).goal}!”"
}

fn pointer(is_selected: Bool) -> Str {
  if is_selected { "▸ " } else { "" }
}

// The lines that have counts, without their bars.
fn lines_with_counts(screen: Str) -> List<Text> {
  screen.lines().filter(line => line.contains("%") or line.contains("/")).map(line => {
    line.replace("█", "").replace("·", "").words().list().join(" ")
  })
}

fn unwrapped(screen: Str) -> Text { screen.replace("\n", " ") }

// A claim's sign, as its symbol and its words.
fn Model.sign(self, pick: Pick) -> (Str, Str)? {
  if not @asked.has(pick) { return none }
  results = count(@world.sister_year, pick)
  if results.helped.total == 0 or results.others.total == 0 { return ("?", "Too few to say") }
  if @passes(@world.sister_year, pick) { ("✓", "Backed up") } else { ("✗", "Not backed up") }
}

fn Model.symbol(self, pick: Pick) -> Text { "{(@sign(pick) else return "").0} " }

fn Pick.name(self) -> Text { "{@label()}: {@slice().name()}" }

// A level that has been tried shows its best stars, on any measure.
fn Model.choice_text(self, trait: Trait, choice: Int) -> Text {
  name = if choice == 0 { "Any" } else { trait.levels[choice - 1] }
  var choices = @pick.choices
  choices[Int(trait)] = choice
  if choices == @pick.choices { return "[{name}]" }
  if not @tried.has(choices) { return name }
  stars = [0, 1, 2].map(measure => @this_year(Pick { choices, measure }).stars())
  name + "★".repeat(stars.max() else 0)
}

fn Model.expect_browsing(self, screen: Str) {
  for index, trait in Trait.all {
    choices = [0, 1, 2, 3, 4].map(choice => @choice_text(trait, choice)).join(" ")
    expect screen.lines()[2 + index] == "{pointer(index == @trait)}{trait.title} {choices}"
  }

  opinions = if @asked.is_empty() { "2 opinions" } else { "1 opinion" }
  expect screen.lines()[0].ends_with("· {opinions} left")

  current = @this_year(@pick)
  in_slice = current.helped.total + current.others.total
  expect screen.contains("This year: {in_slice.with_commas()} of 1,600 people")
  has_lead = @claimed(@pick) > 0
  expect unwrapped(screen).contains(if has_lead { @boast(@pick) } else { "Nothing to boast of" })

  var expected = List<Text>()
  for measure in 0..3 {
    pick = Pick { ..@pick, measure }
    results = @this_year(pick)
    title = pointer(pick == @pick) + pick.label()
    expected.push("{title} helped {rate_text(results.helped)} {lead_text(results)}")
    expected.push("no help {rate_text(results.others)}")
  }

  lines = lines_with_counts(screen)
  expect lines.size == 6 + @bookmarks.size and lines[..6] == expected
  for index, pick in @bookmarks {
    results = @this_year(pick)
    numbers = "{pointer(pick == @pick)}{index + 1} {lead_text(results)} {rates_text(results)}"
    row = "{numbers} {@symbol(pick)}{pick.name()}"

    // Only the slice's name may be cut short.
    shown = lines[6 + index]
    expect shown == row or (shown.ends_with("…") and row.starts_with(shown.trim_suffix("…")))
    expect shown.starts_with("{numbers} {@symbol(pick)}{pick.label()}: ")
  }
}

fn Model.expect_table(self, screen: Str) {
  in_slice = @world.this_year.filter(person => @pick.has(person))
  rows = in_slice.first_items(20).map(person => {
    traits = Trait.all.map(trait => trait.levels[person.levels[Int(trait)]])
    facts = [person.was_helped, person.succeeded[0], person.succeeded[1], person.succeeded[2]]
    (traits + facts.map(is_true => if is_true { "yes" } else { "no" })).join(" ")
  })

  expect screen.lines()[1].contains(": {in_slice.size.with_noun("person", "people")} ")
  scroll_bar = " ┃"
  expect screen.lines()[3..3 + rows.size].map(line => Text(line.trim_suffix(scroll_bar))) == rows
}

// What o shows: the round's opinion, or else the bookmarks that it would be of.
fn Model.expect_opinion(self, screen: Str) {
  if @asked.is_empty() and @bookmarks.is_empty() { return @expect_browsing(screen) }
  expect screen.contains("Get a second opinion?") == @asked.is_empty()

  picks = if @asked.is_empty() { @bookmarks } else { @asked }
  expect lines_with_counts(screen).size == picks.size + @asked.size
  for pick in picks {
    var rows = "\n{pick.name()}\nThis year {year_text(@this_year(pick))}\n"
    if @sign(pick) is not none {
      rows.add("Sister charity {year_text(count(@world.sister_year, pick))}\n{@flop_row(pick)}")
    }

    expect screen.contains(rows)
  }
}

fn browse(edit player: Player, edit model: Model, moves: [Move]) {
  model.expect_browsing(player.press(""))
  var is_undo_refused = false
  for move in moves {
    // A change of mind about quitting leaves even a refusal on the screen.
    if move is not :nearly_quit { is_undo_refused = move is :undo and model.earlier.is_empty() }
    model.make(move)
    screen = player.press(move.key)
    model.expect_browsing(screen)
    expect screen.contains("Nothing to undo.") == is_undo_refused
  }

  model.expect_table(player.press("t"))
  model.expect_browsing(player.press("t"))
  model.expect_opinion(player.press("o"))
  model.expect_browsing(player.press(escape))
}

fn Model.passes(self, year: [Person], pick: Pick) -> Bool {
  fresh = count(year, pick)
  fresh.stars() > 0 and 2 * (lead(fresh) else 0) >= @claimed(pick)
}

fn Model.holds(self, pick: Pick) -> Bool { @passes(@world.next_year, pick) }

fn Model.worth(self, pick: Pick) -> Int { min(5 * @claimed(pick), 100) }

fn Model.flop_cost(self, pick: Pick) -> Int {
  match @sign(pick)?.0 else "" {
    "✓" => 0
    "✗" => 40
    else => 20
  }
}

fn Model.flop_row(self, pick: Pick) -> Text {
  cost = if @flop_cost(pick) == 0 { "nothing" } else { "{@flop_cost(pick)} marks" }
  "{@symbol(pick)}{@sign(pick)?.1 else "Unchecked"}, so a flop costs {cost}"
}

fn Model.flops(self) -> List<Pick> { @bookmarks.filter(pick => not @holds(pick)) }

fn Model.best(self) -> Int {
  @bookmarks.filter(pick => @holds(pick)).map(pick => @worth(pick)).max() else 0
}

fn Model.cost(self) -> Int { @flops().sum(pick => @flop_cost(pick)) }

fn Model.marks_row(self) -> Text {
  total = "{max(@best() - @cost(), 0)} of 100 marks"
  if @best() == 0 or @flops().is_empty() { return total }
  flops = @flops().size.with_noun("flop", "flops")
  "{total} ({@best()} for the best claim, less {@cost()} for {flops})"
}

fn Model.expect_stakes(self, screen: Str) {
  stakes = @bookmarks.map(pick => {
    "{rates_text(@this_year(pick))} {@worth(pick)} marks if it holds"
  })

  expect lines_with_counts(screen) == stakes
  for index, pick in @bookmarks {
    expect unwrapped(screen).contains("{@boast(pick)} {stakes[index]} {@flop_row(pick)}")
  }
}

fn year_text(results: Comparison) -> Text {
  "helped {rate_text(results.helped)} no help {rate_text(results.others)} {lead_text(results)}"
}

fn Model.expect_verdicts(self, screen: Str, opened: Size) {
  for index, pick in @bookmarks {
    stamp = if @holds(pick) { "HELD" } else { "FLOPPED" }
    fresh = "{year_text(count(@world.next_year, pick))} {stamp}"
    next_year = if index < opened { fresh } else { "(sealed)" }
    expect unwrapped(screen)
      .contains("{@boast(pick)} You saw {year_text(@this_year(pick))} Next year {next_year}")
  }

  expect lines_with_counts(screen).size == @bookmarks.size + opened
  expect screen.contains("\n{@marks_row()}\n") == (opened == @bookmarks.size)
}

fn Model.planted(self) -> Pick? {
  effect = try @world.truth.effect
  var pick = Pick { measure: effect.measure }
  for trait, level in effect.slice.levels { pick.choices[trait] = (level else -1) + 1 }
  pick
}

// Whether the planted effect reached anyone in this slice of a year, on this measure.
fn Model.has_reached(self, year: [Person], pick: Pick) -> Bool {
  planted = @planted() else return false
  planted.measure == pick.measure
    and year.any(person => person.was_helped and planted.has(person) and pick.has(person))
}

fn Model.nature(self, pick: Pick) -> Str {
  if not @has_reached(@world.this_year, pick) {
    if not @holds(pick) { return "Only luck" }
    if not @has_reached(@world.next_year, pick) { return "Lucky twice" }
  }

  planted = @planted() else panic("it reached someone")
  is_wider = [0, 1, 2, 3, 4, 5].any(i => planted.choices[i] > 0 and pick.choices[i] == 0)
  if is_wider { "Partly real" } else if @holds(pick) { "Real" } else { "Real, but flopped" }
}

fn Model.expect_truth(self, screen: Str) {
  (some(effect), some(pick)) = (@world.truth.effect, @planted()) else {
    expect screen.contains("Nothing. The help made no difference")
    expect lines_with_counts(screen).is_empty()
    return
  }

  who = wording.describe(pick.slice())
  goal = choir.measure(pick.measure).goal
  expect unwrapped(screen).contains("make {who} {effect.lift} points more likely to {goal}.")

  results = @this_year(pick)
  tried = if @tried.has(pick.choices) { "tried" } else { "never tried" }
  expect lines_with_counts(screen)
    == ["You {tried} that slice: {rates_text(results)} {lead_text(results)}"]
}

fn Model.expect_recap(self, screen: Str, sent: [Pick]) {
  @expect_truth(screen)
  for pick in sent {
    expect screen.contains("\n{@nature(pick)} {@symbol(pick)}{pick.name()}\n")
  }

  unsent = @asked.filter(pick => not sent.has(pick)).map(pick => {
    "would have {if @holds(pick) { "held" } else { "flopped" }} {@symbol(pick)}{pick.name()}"
  })

  expect screen.lines().filter(line => line.starts_with("would have")).join("\n")
    == unsent.join("\n")
  expect screen.contains("but not sent") == not unsent.is_empty()

  seen = @tried.keys().flat_map(choices => [0, 1, 2].map(measure => Pick { choices, measure }))
  starred = seen.filter(pick => @this_year(pick).stars() > 0)
  flukes = starred.filter(pick => not @has_reached(@world.this_year, pick))
  real = starred.size - flukes.size
  repeats = flukes.count(pick => @holds(pick))
  expect screen.contains("You tried {@tried.size.with_noun("slice", "slices")}.")
  expect screen.contains("· {seen.size - starred.size} earned no star.")
  expect screen.contains("★ {flukes.size} looked impressive by pure luck.")
  expect screen.contains("Of those, {repeats} would have held") == not flukes.is_empty()
  expect screen.contains("● {real} looked impressive and had some") == (real > 0)
}

fn answer(edit player: Player, model: Model, sent: [Pick]) {
  if sent.is_empty() {
    marks = if model.world.truth.effect is none { 100 } else { 0 }
    expect player.press(say_nothing_works).contains("\n{marks} of 100 marks")
  } else {
    model.expect_stakes(player.press("s"))
    for opened in 0..=model.bookmarks.size { model.expect_verdicts(player.press("\r"), opened) }
  }

  reply = player.frame_after("").runs()
  model.expect_recap(player.press(to_recap), sent)

  // Enter stays on the recap, and Esc looks back at the funder's reply, as it was left.
  recap = player.frame_after("").runs()
  expect player.frame_after("\r").runs() == recap
  expect player.frame_after(escape).runs() == reply
  expect player.frame_after("\r").runs() == recap
}

fn play_round(seed: Int, moves: [Move]) {
  var rng = random.new(seed)
  var model = Model { world: World.draw(edit rng, has_effect: seed % 2 == 0) }
  var player = browsing_in(model.world)
  browse(edit player, edit model, moves)

  var denier = copy player
  answer(edit denier, model, sent: [])
  answer(edit player, model, sent: model.bookmarks)
}

test "the screens show the counts of their slice and measure" (seed: u8, moves: Moves) {
  play_round(seed, moves)
}

// Generated lists are mostly too short to fill a proposal.
test "the screens agree with the model through a long round" {
  seed = each(0..12)
  var rng = random.new(seed)
  play_round(seed, List.filled_by(100, _ => Move.all[rng.below(Move.all.size)]))
}

// Random moves seldom have more than two undos in a row.
test "the screens agree with the model for a player who undoes a long way, and plays on" {
  seed = each(0..6)
  var rng = random.new(seed), moves = List<Move>()
  for undo_count in [10, 60, 5] {
    moves += List.filled_by(40, _ => Move.all[rng.below(Move.all.size)])
    moves += List.filled(undo_count, Move.undo)
  }

  play_round(seed, moves)
}

// Random moves seldom come upon a claim that holds.
test "the screens agree with the model for a player who finds the planted effect" {
  seed = 2 * each(0..6)
  var rng = random.new(seed), moves = List<Move>()
  effect = World.draw(edit rng, has_effect: true).truth.effect else panic("one was asked for")
  for level in effect.slice.levels {
    moves += List.filled((level else -1) + 1, Move.level_on) + [Move.trait_below]
  }

  // It's bookmarked on every measure that has a lead, so there are flops too.
  for _ in 0..3 { moves += [Move.bookmark, Move.measure_on] }
  if each(false, true) { moves.push(:ask) }
  play_round(seed, moves)
}

// A narrow slice has so few people that the planted effect often reaches none of them.
test "the screens agree with the model for a player who digs into narrow slices" {
  seed = 2 * each(0..6)
  var rng = random.new(seed), moves = List<Move>()
  for _ in 0..3 { moves += [Move.level_on, Move.trait_below] }
  for _ in 0..60 {
    moves += [Move.level_on, Move.bookmark, Move.measure_on]
    moves.push(if rng.below(2) == 0 { :trait_above } else { :trait_below })
  }

  if each(false, true) { moves.push(:ask) }
  play_round(seed, moves)
}
