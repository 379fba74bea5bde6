import ./samples { town, year_with_lead }
import ./slices { everyone }

test "a headline needs a lead" {
  expect Headline.of(year_with_lead(1), everyone, 0)?.lead == 1
  expect Headline.of(year_with_lead(each(0, -5)), everyone, 0) is none
  expect Headline.of(town(0, (3, 3), (0, 0)), everyone, 0) is none
}
