// Puts slices and claims into a grant writer's words.
import ./charity { Charity }
import ./headline { Headline }
import ./people { Trait, level_count }
import ./slices { Slice }

table phrases(trait: Trait) -> [Str; level_count] {
  :age    => ["18-to-24s", "25-to-44s", "45-to-64s", "pensioners"]
  :town   => ["in Ashby", "in Brill", "in Crumley", "in Dimble"]
  :season => ["in spring", "in summer", "in autumn", "in winter"]
  :pet    => ["cat-owning", "dog-owning", "ferret-owning", "petless"]
  :drink  => ["tea-drinking", "coffee-drinking", "cocoa-drinking", "water-drinking"]
  :travel => ["walked", "cycled", "took the bus", "drove"]
}

fn phrase(slice: Slice, trait: Trait) -> Str? { phrases(trait)[try slice.level(trait)] }

// Such as "cat-owning pensioners in Brill who cycled to us in winter".
pub fn describe(slice: Slice) -> Text {
  var text = [Trait.pet, Trait.drink].filter_map(trait => phrase(slice, trait)).join(", ")
  if not text.is_empty() { text.add(" ") }
  text.add(phrase(slice, :age) else "people")
  if phrase(slice, :town) is some(town) { text.add(" {town}") }

  travel = phrase(slice, :travel)
  season = phrase(slice, :season)
  if travel is not none or season is not none { text.add(" who {travel else "came"} to us") }
  if season is some(when) { text.add(" {when}") }
  text
}

pub fn boast(charity: Charity, headline: Headline) -> Text {
  who = describe(headline.slice)
  goal = charity.measure(headline.measure).goal
  "“With our help, {who} are {points(headline.lead)} more likely to {goal}!”"
}

// Such as "Braver: 65+, Brill".
pub fn claim_name(charity: Charity, headline: Headline) -> Text {
  "{charity.measure(headline.measure).label}: {headline.slice.name()}"
}

pub fn marks(count: Int) -> Text { count.with_noun("mark", "marks") }

pub fn cost(count: Int) -> Text {
  if count == 0 { "nothing" } else { marks(count) }
}

pub fn points(count: Int) -> Text { count.with_noun("point", "points") }

pub fn signed(lead: Int) -> Text {
  if lead > 0 { "+{lead}" } else { "{lead}" }
}

pub fn stars(count: Size) -> Text { "★".repeat(count) }
