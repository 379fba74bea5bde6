// A plain model of a round's rules, which follows the keys and counts the people for itself.
// model_screens.tests says what each screen should show of it, and screen_model.tests plays it.
import ../test/keys { down, escape, left, right, shift_tab, up }
import ./comparison { Comparison, Rate }
import ./people { Person }
import ./world { World }

// What the player does next. Unlike a move in app.stet, it needn't change anything.
pub table Step | key: Str {
  trait_above  | up
  trait_below  | down
  level_back   | left
  level_on     | right
  measure_on   | "\t"
  measure_back | shift_tab
  clear        | "c"
  bookmark     | "b"
  space        | " "
  go_to_first  | "1"
  go_to_second | "2"
  go_to_third  | "3"
  undo         | "u"
  nearly_quit  | "qb"
  nearly_ask   | "o{escape}"
  ask          | "o\r{escape}"
}

// A slice and a measure. Each trait's choice is 0 for any level, or else from 1 to 4.
pub data Pick { choices: [Int; 6] = [0; 6], measure: Int = 0 }

pub data Snapshot { trait: Int, pick: Pick, bookmarks: List<Pick> }

pub data Model {
  world: World,
  trait: Int = 0,
  pick: Pick = Pick {},
  bookmarks: List<Pick> = [],
  asked: List<Pick> = [],
  tried: Set<[Int; 6]> = Set.of([[0; 6]]),
  earlier: List<Snapshot> = [],
}

pub fn Model.play(edit self, step: Step) {
  before = Snapshot { trait: @trait, pick: @pick, bookmarks: @bookmarks }
  match step {
    :trait_above => @trait = (@trait + 5) % 6
    :trait_below => @trait = (@trait + 1) % 6
    :level_back => @pick.choices[@trait] = (@pick.choices[@trait] + 4) % 5
    :level_on => @pick.choices[@trait] = (@pick.choices[@trait] + 1) % 5
    :measure_on => @pick.measure = (@pick.measure + 1) % 3
    :measure_back => @pick.measure = (@pick.measure + 2) % 3
    :clear => @pick.choices = [0; 6]
    :bookmark | :space => if @bookmarks.find(@pick) is some(index) {
      _ = @bookmarks.remove(index)
    } else if @bookmarks.size < 3 and @claimed(@pick) > 0 {
      @bookmarks.push(@pick)
    }
    :go_to_first => @pick = @bookmarks.get(0) else @pick
    :go_to_second => @pick = @bookmarks.get(1) else @pick
    :go_to_third => @pick = @bookmarks.get(2) else @pick
    :undo => if @earlier.pop() is some(last) {
      (@trait, @pick, @bookmarks) = (last.trait, last.pick, last.bookmarks)
    }
    :nearly_quit | :nearly_ask => {}
    :ask => if @asked.is_empty() { @asked = @bookmarks }
  }

  has_changed = @pick != before.pick or @bookmarks != before.bookmarks
  if has_changed and step is not :undo { @earlier.push(before) }
  @tried.add(@pick.choices)
}

pub fn Pick.has(self, person: Person) -> Bool {
  [0, 1, 2, 3, 4, 5].all(i => @choices[i] == 0 or @choices[i] == person.levels[i] + 1)
}

// These three are deliberately the model's own, and mustn't be merged with comparison.stet, or one
// slip would change both. Only the stars come from there, where they have claims of their own.
pub fn own_count(year: [Person], pick: Pick) -> Comparison {
  var totals = [0, 0], successes = [0, 0]
  for person in year {
    if pick.has(person) {
      group = if person.was_helped { 0 } else { 1 }
      totals[group] += 1
      if person.succeeded[pick.measure] { successes[group] += 1 }
    }
  }

  Comparison {
    helped: Rate { successes: successes[0], total: totals[0] },
    others: Rate { successes: successes[1], total: totals[1] },
  }
}

pub fn own_percent(rate: Rate) -> Int? {
  (100.0 * F64(rate.successes) / F64(rate.total)).round().to_int()
}

pub fn own_lead(results: Comparison) -> Int? {
  (try own_percent(results.helped)) - (try own_percent(results.others))
}

pub fn Model.this_year(self, pick: Pick) -> Comparison { own_count(@world.this_year, pick) }

pub fn Model.claimed(self, pick: Pick) -> Int { own_lead(@this_year(pick)) else 0 }

fn Model.passes(self, year: [Person], pick: Pick) -> Bool {
  fresh = own_count(year, pick)
  fresh.stars() > 0 and 2 * (own_lead(fresh) else 0) >= @claimed(pick)
}

pub fn Model.holds(self, pick: Pick) -> Bool { @passes(@world.next_year, pick) }

pub type OwnSign = backed_up | too_few | not_backed_up

pub fn Model.sign(self, pick: Pick) -> OwnSign? {
  if not @asked.has(pick) { return none }
  results = own_count(@world.sister_year, pick)
  if results.helped.total == 0 or results.others.total == 0 { return :too_few }
  if @passes(@world.sister_year, pick) { :backed_up } else { :not_backed_up }
}

pub fn Model.worth(self, pick: Pick) -> Int { min(5 * @claimed(pick), 100) }

pub fn Model.flop_cost(self, pick: Pick) -> Int {
  match @sign(pick) {
    some(:backed_up) => 0
    some(:not_backed_up) => 40
    some(:too_few) | none => 20
  }
}

pub fn Model.flops(self) -> List<Pick> { @bookmarks.filter(pick => not @holds(pick)) }

pub fn Model.best(self) -> Int {
  @bookmarks.filter(pick => @holds(pick)).map(pick => @worth(pick)).max() else 0
}

pub fn Model.cost(self) -> Int { @flops().sum(pick => @flop_cost(pick)) }

pub fn Model.planted(self) -> Pick? {
  effect = try @world.truth.effect
  var pick = Pick { measure: effect.measure }
  for trait, level in effect.slice.levels { pick.choices[trait] = (level else -1) + 1 }
  pick
}

// Whether the planted effect reached anyone in this slice of a year, on this measure.
pub fn Model.has_reached(self, year: [Person], pick: Pick) -> Bool {
  planted = @planted() else return false
  planted.measure == pick.measure
    and year.any(person => person.was_helped and planted.has(person) and pick.has(person))
}

pub fn Model.nature(self, pick: Pick) -> Str {
  if not @has_reached(@world.this_year, pick) {
    if not @holds(pick) { return "Only luck" }
    if not @has_reached(@world.next_year, pick) { return "Lucky twice" }
  }

  planted = @planted() else panic("it reached someone")
  is_wider = [0, 1, 2, 3, 4, 5].any(i => planted.choices[i] > 0 and pick.choices[i] == 0)
  if is_wider { "Partly real" } else if @holds(pick) { "Real" } else { "Real, but flopped" }
}
