// What the player has become by the end of a game.
import ./game { Game }
import ./marking { flop_count }
import ./round { Report }

pub table Title | words: Str              | remark: Str {
  darling       | "Funder's Darling"      | "Your numbers are flattering and, disturbingly, true."
  lucky_darling | "Funder's Darling"      | "The funder adores you, though some of it was luck."
  charmed       | "Charmed Life"          | "Fine marks, but not one of your claims was real."
  trusted       | "Trusted Pair of Hands" | "You can usually tell a finding from a fluke."
  hopeful       | "Hopeful Applicant"     | "A stopped clock would have done about as well."
  cherry_picker | "Cherry Picker"         | "Such lovely numbers. Such a pity about next year."
  torturer      | "Data Torturer"         | "The data confessed to everything, and retracted it all."
  skeptic       | "Professional Skeptic"  | "You never believed a number. At least one effect was real."
  violet        | "Shrinking Violet"      | "There was more to boast of than you dared to say."
}

// What the claims that the player sent in a game turned out to be.
type Claims = none_sent | all_luck | some_luck | all_real

// The fewest marks for each rank.
const darling_marks = 450
const trusted_marks = 350
const hopeful_marks = 200
const cherry_picker_marks = 100

// This is README.md's list of titles, in the same order. The first that fits wins.
fn title_for(claims: Claims, was_timid: Bool, marks: Int) -> Title {
  if claims is :none_sent { return :skeptic }
  if marks < hopeful_marks and was_timid { return :violet }
  if marks >= trusted_marks and claims is :all_luck { return :charmed }
  if marks >= darling_marks and claims is :some_luck { return :lucky_darling }
  if marks >= darling_marks { return :darling }
  if marks >= trusted_marks { return :trusted }
  if marks >= hopeful_marks { return :hopeful }
  if marks >= cherry_picker_marks { return :cherry_picker }
  :torturer
}

// Whether the player sent a claim that its recap didn't call "Only luck" or "Lucky twice".
spec fn sent_a_real_claim(game: Game) -> Bool {
  any past in game.past {
    any outcome in past.report.sent { outcome.nature is :real | :partly_real | :real_but_flopped }
  }
}

spec fn sent_a_fluke(game: Game) -> Bool {
  any past in game.past {
    any outcome in past.report.sent { outcome.nature is :only_luck | :lucky_twice }
  }
}

pub fn title(game: Game) -> Title {
  require game.is_over()

  // Nobody is told that they can tell a finding from a fluke unless they found something, or that
  // their numbers are true unless all of them were.
  claim if result is :trusted { sent_a_real_claim(game) }
  claim if result is :darling { sent_a_real_claim(game) and not sent_a_fluke(game) }

  // Nor is anyone's success put down to luck that they didn't have.
  claim if result is :charmed { not sent_a_real_claim(game) }
  claim if result is :lucky_darling { sent_a_real_claim(game) and sent_a_fluke(game) }

  // Nobody is scolded for their numbers unless one of their claims flopped.
  claim if result is :cherry_picker | :torturer {
    any past in game.past {
      any outcome in past.report.sent { outcome.verdict.finding is not :held }
    }
  }

  // A skeptic is just someone who sent no claim. `is_over` claims that some effect was real.
  claim (result is :skeptic) == every past in game.past { past.report.sent.is_empty() }

  title_for(claims_sent(game), was_timid(game), game.marks())
}

fn claims_sent(game: Game) -> Claims {
  had_real = game.past.any(past => past.report.sent.any(outcome => not outcome.nature.is_luck()))
  had_luck = game.past.any(past => past.report.sent.any(outcome => outcome.nature.is_luck()))
  match (had_real, had_luck) {
    (false, false) => :none_sent
    (false, true) => :all_luck
    (true, true) => :some_luck
    (true, false) => :all_real
  }
}

fn was_timid(game: Game) -> Bool {
  misses = game.past.count(past => is_miss(past.report))
  rounds_with_a_flop = game.past.count(past => flop_count(past.report.verdicts()) > 0)
  rounds_with_a_flop == 0 or misses > rounds_with_a_flop
}

fn is_miss(report: Report) -> Bool {
  report.said_nothing_works() and report.truth.effect is not none
}
