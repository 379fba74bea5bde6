import ./samples { town }
import ./slices { everyone }

// A year in which 30 of the 100 who got no help succeeded.
fn year_with_lead(lead: Int) -> List<Person> { town(0, (30 + lead, 100), (30, 100)) }

fn verdict(claimed: Int, next_year: [Person]) -> Verdict {
  headline = Headline.of(year_with_lead(claimed), everyone, 0) else panic("there's a lead")
  judge(headline, next_year)
}

fn held(claimed: Int) -> Verdict { verdict(claimed, year_with_lead(60)) }
fn flopped(claimed: Int) -> Verdict { verdict(claimed, year_with_lead(0)) }

test "a headline needs a lead" {
  expect Headline.of(year_with_lead(1), everyone, 0)?.lead == 1
  expect Headline.of(year_with_lead(each(0, -5)), everyone, 0) is none
  expect Headline.of(town(0, (3, 3), (0, 0)), everyone, 0) is none
}

test "a claim holds if next year beats luck with at least half of the lead" {
  expect verdict(40, year_with_lead(20)).finding is :held
  expect verdict(41, year_with_lead(20)).finding is :shrank
  expect verdict(10, year_with_lead(13)).finding is :held
  expect verdict(10, year_with_lead(12)).finding is :unclear
  expect verdict(10, year_with_lead(each(0, -25))).finding is :vanished
  expect verdict(10, town(0, (5, 5), (0, 0))).finding is :untested
}

test "the best claim that holds earns 5 marks a point, up to 100" {
  expect marks_for_claims([held(13)]) == 65
  expect marks_for_claims([held(each(20, 70))]) == 100
  expect marks_for_claims([held(8), held(13), held(10)]) == 65
}

test "each flop costs 20 marks, down to 0" {
  expect marks_for_claims([flopped(50), held(13)]) == 45
  expect marks_for_claims([held(30), flopped(5), flopped(50)]) == 60
  expect marks_for_claims([held(3), flopped(50)]) == 0
  expect marks_for_claims([flopped(50)]) == 0
}
