import ./funder { judge }
import ./opinion { Check }
import ./samples { in_town, town, verdict, year_with_lead }

fn held(claimed: Int) -> Verdict { verdict(claimed, year_with_lead(60)) }
fn flopped(claimed: Int) -> Verdict { verdict(claimed, year_with_lead(0)) }

test "the best claim that holds earns 5 marks a point, up to 100" {
  expect marks_for_claims([held(13)], none) == 65
  expect marks_for_claims([held(each(20, 70))], none) == 100
  expect marks_for_claims([held(8), held(13), held(10)], none) == 65
}

test "with no opinion, each flop costs 20 marks, down to 0" {
  expect marks_for_claims([flopped(50), held(13)], none) == 45
  expect marks_for_claims([held(30), flopped(5), flopped(50)], none) == 60
  expect marks_for_claims([held(3), flopped(50)], none) == 0
  expect marks_for_claims([flopped(50)], none) == 0
}

// Marks a proposal, whose claims are each about another town. Each is its lead, whether it holds
// and its sign.
fn marks_with_signs(claims: [(Int, Bool, Sign?)]) -> Marks {
  var verdicts = List<Verdict>(), checks = List<Check>()
  for level, (lead, holds, sign) in claims {
    year = town(level, (30 + lead, 100), (30, 100))
    headline = Headline.of(year, in_town(level), 0) else panic("there's a lead")
    verdicts.push(judge(headline, if holds { year } else { town(level, (30, 100), (30, 100)) }))
    if sign is some(given) {
      checks.push(Check { headline, results: headline.seen, sign: given })
    }
  }

  marks_for_claims(verdicts, Opinion { checks })
}

test "a flop costs what its sign says, and the claim that holds is paid whatever its sign" {
  sign: Sign? = each(:backed_up, :too_few, :not_backed_up, none)
  (lead, first, second, marks): (Int, Sign?, Sign?, Int) = each(
    (22, :backed_up, :backed_up, 100),
    (22, :backed_up, :too_few, 80),
    (22, :not_backed_up, none, 40),
    (22, :not_backed_up, :not_backed_up, 20),
    (15, :not_backed_up, :not_backed_up, 0),
  )

  expect marks_with_signs([(30, false, first), (lead, true, sign), (40, false, second)]) == marks
}

test "a backed-up claim that's sent alone and flops earns nothing" {
  expect marks_with_signs([(22, false, :backed_up)]) == 0
}
