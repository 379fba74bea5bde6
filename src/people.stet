// The participants, and what a charity records about each of them.

pub const trait_count = 6
pub const level_count = 4
pub const measure_count = 3

// The star arithmetic grows as the fifth power of a group's size, and fits an i128 up to here.
pub const max_year_size = 1_000_000

// Which of a trait's values a person has.
pub type Level = Int where 0 <= it < level_count

// One of the things that a charity hopes its help will change.
pub type Measure = Int where 0 <= it < measure_count

pub table Trait | title: Str | levels: [Str; level_count] {
  age           | "Age"      | ["18-24", "25-44", "45-64", "65+"]
  town          | "Town"     | ["Ashby", "Brill", "Crumley", "Dimble"]
  season        | "Season"   | ["Spring", "Summer", "Autumn", "Winter"]
  pet           | "Pet"      | ["Cat", "Dog", "Ferret", "No pet"]
  drink         | "Drink"    | ["Tea", "Coffee", "Cocoa", "Water"]
  travel        | "Travel"   | ["Foot", "Bike", "Bus", "Car"]
}

pub data Person { levels: [Level; trait_count], was_helped: Bool, succeeded: [Bool; measure_count] }

pub fn Person.level(self, trait: Trait) -> Level { @levels[Int(trait)] }
