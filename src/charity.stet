// The invented charities. These are only words, and have no bearing on the numbers.
import ./people { measure_count }

// `label` heads a column, and `goal` follows "more likely to".
pub data MeasureWords { label: Str, goal: Str }

pub table Charity | title: Str           | help: Str {
  allotments      | "Second Sprout"      | "lends people a vegetable plot and a spade"
  choir           | "Voices Raised"      | "puts people in a choir, whether or not they can sing"
  llamas          | "Llamas for Life"    | "sends a llama to visit people once a week"
  repairs         | "The Mending Circle" | "teaches people to repair their own toasters"
  swimming        | "Cold Comfort"       | "takes people swimming in a very cold lake"
}

table measure_words(charity: Charity) -> [(Str, Str); measure_count] {
  :allotments => [("Ate well", "eat well"), ("Fitter", "get fitter"), ("Friends", "make friends")]
  :choir      => [("Braver", "feel braver"), ("Got a job", "get a job"), ("Slept", "sleep well")]
  :llamas     => [("Calmer", "feel calmer"), ("Went out", "go out"), ("In love", "fall in love")]
  :repairs    => [("Saved up", "save money"), ("Got a job", "get a job"), ("Proud", "feel proud")]
  :swimming   => [("Happier", "cheer up"), ("No colds", "avoid colds"), ("Up early", "rise early")]
}

pub fn Charity.measure(self, measure: people.Measure) -> MeasureWords {
  (label, goal) = measure_words(self)[measure]
  MeasureWords { label, goal }
}
