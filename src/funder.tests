import ./samples { town, verdict, year_with_lead }

test "a claim holds if next year beats luck with at least half of the lead" {
  expect verdict(40, year_with_lead(20)).finding is :held
  expect verdict(41, year_with_lead(20)).finding is :shrank
  expect verdict(10, year_with_lead(13)).finding is :held
  expect verdict(10, year_with_lead(12)).finding is :unclear
  expect verdict(10, year_with_lead(each(0, -25))).finding is :vanished
  expect verdict(10, town(0, (5, 5), (0, 0))).finding is :untested
}
