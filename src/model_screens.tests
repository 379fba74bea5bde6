// What each screen should show of the model in model.tests: the model's counts, beside the right
// slice and measure, and no others.
import ./charity { Charity }
import ./comparison { Comparison, Rate }
import ./model { Model, OwnSign, Pick, own_count, own_lead, own_percent }
import ./people { Trait }
import ./slices { Slice }
import ./wording

// `browsing_in` starts at this charity.
const choir = Charity.choir

fn Pick.slice(self) -> Slice {
  var slice = Slice {}
  for trait, choice in @choices {
    if choice > 0 { slice.levels[trait] = choice - 1 }
  }

  slice
}

fn Pick.label(self) -> Text { choir.measure(@measure).label }

fn Pick.name(self) -> Text { "{@label()}: {@slice().name()}" }

fn Model.boast(self, pick: Pick) -> Text {
  who = wording.describe(pick.slice())
  points = @claimed(pick).with_noun("point", "points")
  "{who} are {points} more likely to {choir.measure(pick.measure).goal}!”"
}

fn pointer(is_selected: Bool) -> Str {
  if is_selected { "▸ " } else { "" }
}

fn rate_text(rate: Rate) -> Text {
  "{own_percent(rate) else return "nobody (0/0)"}% ({rate.successes}/{rate.total})"
}

fn rates_text(results: Comparison) -> Text {
  "{rate_text(results.helped)} v {rate_text(results.others)}"
}

fn lead_text(results: Comparison) -> Text {
  points = own_lead(results) else return "too few"
  "{if points > 0 { "+" } else { "" }}{points} {"★".repeat(results.stars())}".trim()
}

fn year_text(results: Comparison) -> Text {
  "helped {rate_text(results.helped)} no help {rate_text(results.others)} {lead_text(results)}"
}

table sign_text(sign: OwnSign?) -> (Str, Str) {
  some(:backed_up)     => ("✓ ", "Backed up")
  some(:too_few)       => ("? ", "Too few to say")
  some(:not_backed_up) => ("✗ ", "Not backed up")
  none                 => ("", "Unchecked")
}

fn Model.symbol(self, pick: Pick) -> Text { sign_text(@sign(pick)).0 }

fn Model.flop_row(self, pick: Pick) -> Text {
  cost = if @flop_cost(pick) == 0 { "nothing" } else { "{@flop_cost(pick)} marks" }
  "{@symbol(pick)}{sign_text(@sign(pick)).1}, so a flop costs {cost}"
}

fn Model.marks_row(self) -> Text {
  total = "{max(@best() - @cost(), 0)} of 100 marks"
  if @best() == 0 or @flops().is_empty() { return total }
  flops = @flops().size.with_noun("flop", "flops")
  "{total} ({@best()} for the best claim, less {@cost()} for {flops})"
}

// A level that has been tried shows its best stars, on any measure.
fn Model.choice_text(self, trait: Trait, choice: Int) -> Text {
  name = if choice == 0 { "Any" } else { trait.levels[choice - 1] }
  var choices = @pick.choices
  choices[Int(trait)] = choice
  if choices == @pick.choices { return "[{name}]" }
  if not @tried.has(choices) { return name }
  stars = [0, 1, 2].map(measure => @this_year(Pick { choices, measure }).stars())
  name + "★".repeat(stars.max() else 0)
}

// The lines that have counts, without their bars.
fn lines_with_counts(screen: Str) -> List<Text> {
  screen.lines().filter(line => line.contains("%") or line.contains("/")).map(line => {
    line.replace("█", "").replace("·", "").words().list().join(" ")
  })
}

fn unwrapped(screen: Str) -> Text { screen.replace("\n", " ") }

pub fn expect_browsing(model: Model, screen: Str) {
  for index, trait in Trait.all {
    choices = [0, 1, 2, 3, 4].map(choice => model.choice_text(trait, choice)).join(" ")
    expect screen.lines()[2 + index] == "{pointer(index == model.trait)}{trait.title} {choices}"
  }

  opinions = if model.asked.is_empty() { "2 opinions" } else { "1 opinion" }
  expect screen.lines()[0].ends_with("· {opinions} left")

  current = model.this_year(model.pick)
  in_slice = current.helped.total + current.others.total
  expect screen.contains("This year: {in_slice.with_commas()} of 1,600 people")
  has_lead = model.claimed(model.pick) > 0
  expect unwrapped(screen)
    .contains(if has_lead { model.boast(model.pick) } else { "Nothing to boast of" })

  var expected = List<Text>()
  for measure in 0..3 {
    pick = Pick { ..model.pick, measure }
    results = model.this_year(pick)
    title = pointer(pick == model.pick) + pick.label()
    expected.push("{title} helped {rate_text(results.helped)} {lead_text(results)}")
    expected.push("no help {rate_text(results.others)}")
  }

  lines = lines_with_counts(screen)
  expect lines.size == 6 + model.bookmarks.size and lines[..6] == expected
  for index, pick in model.bookmarks {
    results = model.this_year(pick)
    numbers = "{pointer(pick == model.pick)}{index + 1} {lead_text(results)} {rates_text(results)}"
    row = "{numbers} {model.symbol(pick)}{pick.name()}"

    // Only the slice's name may be cut short.
    shown = lines[6 + index]
    expect shown == row or (shown.ends_with("…") and row.starts_with(shown.trim_suffix("…")))
    expect shown.starts_with("{numbers} {model.symbol(pick)}{pick.label()}: ")
  }
}

pub fn expect_table(model: Model, screen: Str) {
  in_slice = model.world.this_year.filter(person => model.pick.has(person))
  rows = in_slice.first_items(20).map(person => {
    traits = Trait.all.map(trait => trait.levels[person.levels[Int(trait)]])
    facts = [person.was_helped, person.succeeded[0], person.succeeded[1], person.succeeded[2]]
    (traits + facts.map(is_true => if is_true { "yes" } else { "no" })).join(" ")
  })

  expect screen.lines()[1].contains(": {in_slice.size.with_noun("person", "people")} ")
  scroll_bar = " ┃"
  expect screen.lines()[3..3 + rows.size].map(line => Text(line.trim_suffix(scroll_bar))) == rows
}

// What o shows: the round's opinion, or else the bookmarks that it would be of.
pub fn expect_opinion(model: Model, screen: Str) {
  if model.asked.is_empty() and model.bookmarks.is_empty() { return expect_browsing(model, screen) }
  expect screen.contains("Get a second opinion?") == model.asked.is_empty()

  picks = if model.asked.is_empty() { model.bookmarks } else { model.asked }
  expect lines_with_counts(screen).size == picks.size + model.asked.size
  for pick in picks {
    var rows = "\n{pick.name()}\nThis year {year_text(model.this_year(pick))}\n"
    if model.sign(pick) is not none {
      rows.add(
        "Sister charity {year_text(own_count(model.world.sister_year, pick))}\n{model.flop_row(pick)}"
      )
    }

    expect screen.contains(rows)
  }
}

pub fn expect_stakes(model: Model, screen: Str) {
  stakes = model.bookmarks.map(pick => {
    "{rates_text(model.this_year(pick))} {model.worth(pick)} marks if it holds"
  })

  expect lines_with_counts(screen) == stakes
  for index, pick in model.bookmarks {
    expect unwrapped(screen).contains("{model.boast(pick)} {stakes[index]} {model.flop_row(pick)}")
  }
}

pub fn expect_verdicts(model: Model, screen: Str, opened: Size) {
  for index, pick in model.bookmarks {
    stamp = if model.holds(pick) { "HELD" } else { "FLOPPED" }
    fresh = "{year_text(own_count(model.world.next_year, pick))} {stamp}"
    next_year = if index < opened { fresh } else { "(sealed)" }
    expect unwrapped(screen).contains(
      "{model.boast(pick)} You saw {year_text(model.this_year(pick))} Next year {next_year}"
    )
  }

  expect lines_with_counts(screen).size == model.bookmarks.size + opened
  expect screen.contains("\n{model.marks_row()}\n") == (opened == model.bookmarks.size)
}

fn expect_truth(model: Model, screen: Str) {
  (some(effect), some(pick)) = (model.world.truth.effect, model.planted()) else {
    expect screen.contains("Nothing. The help made no difference")
    expect lines_with_counts(screen).is_empty()
    return
  }

  who = wording.describe(pick.slice())
  goal = choir.measure(pick.measure).goal
  expect unwrapped(screen).contains("make {who} {effect.lift} points more likely to {goal}.")

  results = model.this_year(pick)
  tried = if model.tried.has(pick.choices) { "tried" } else { "never tried" }
  expect lines_with_counts(screen)
    == ["You {tried} that slice: {rates_text(results)} {lead_text(results)}"]
}

pub fn expect_recap(model: Model, screen: Str, sent: [Pick]) {
  expect_truth(model, screen)
  for pick in sent {
    expect screen.contains("\n{model.nature(pick)} {model.symbol(pick)}{pick.name()}\n")
  }

  unsent = model.asked.filter(pick => not sent.has(pick)).map(pick => {
    "would have {if model.holds(pick) { "held" } else { "flopped" }} {model.symbol(pick)}{pick.name()}"
  })

  expect screen.lines().filter(line => line.starts_with("would have")).join("\n")
    == unsent.join("\n")
  expect screen.contains("but not sent") == not unsent.is_empty()

  seen = model.tried.keys().flat_map(choices => [0, 1, 2].map(measure => Pick { choices, measure }))
  starred = seen.filter(pick => model.this_year(pick).stars() > 0)
  flukes = starred.filter(pick => not model.has_reached(model.world.this_year, pick))
  real = starred.size - flukes.size
  repeats = flukes.count(pick => model.holds(pick))
  expect screen.contains("You tried {model.tried.size.with_noun("slice", "slices")}.")
  expect screen.contains("· {seen.size - starred.size} earned no star.")
  expect screen.contains("★ {flukes.size} looked impressive by pure luck.")
  expect screen.contains("Of those, {repeats} would have held") == not flukes.is_empty()
  expect screen.contains("● {real} looked impressive and had some") == (real > 0)
}
