// What the player has become by the end of a game.
import ./game { Game }
import ./marking { flop_count }
import ./round { Report }

// It takes this many marks for a timid player not to be a Shrinking Violet.
const respectable_marks = 200

pub table Title | words: Str              | remark: Str {
  darling       | "Funder's Darling"      | "Your numbers are flattering and, disturbingly, true."
  lucky_darling | "Funder's Darling"      | "The funder adores you, though some of it was luck."
  charmed       | "Charmed Life"          | "Fine marks, but not one of your claims was real."
  trusted       | "Trusted Pair of Hands" | "You can usually tell a finding from a fluke."
  hopeful       | "Hopeful Applicant"     | "A stopped clock would have done about as well."
  cherry_picker | "Cherry Picker"         | "Such lovely numbers. Such a pity about next year."
  torturer      | "Data Torturer"         | "The data confessed to everything, and retracted it all."
  skeptic       | "Professional Skeptic"  | "You never believed a number. At least one effect was real."
  violet        | "Shrinking Violet"      | "There was more to boast of than you dared to say."
}

table title_for_marks(marks: Int) -> Title {
  450..=500 => :darling
  350..=449 => :trusted
  200..=349 => :hopeful
  100..=199 => :cherry_picker
  else      => :torturer
}

// Whether the player sent a claim that its recap didn't call "Only luck" or "Lucky twice".
spec fn sent_a_real_claim(game: Game) -> Bool {
  any past in game.past {
    any outcome in past.report.sent { outcome.nature is :real | :partly_real | :real_but_flopped }
  }
}

spec fn sent_a_fluke(game: Game) -> Bool {
  any past in game.past {
    any outcome in past.report.sent { outcome.nature is :only_luck | :lucky_twice }
  }
}

pub fn title(game: Game) -> Title {
  require game.is_over()

  // Nobody is told that they can tell a finding from a fluke unless they found something, or that
  // their numbers are true unless all of them were.
  claim if result is :trusted { sent_a_real_claim(game) }
  claim if result is :darling { sent_a_real_claim(game) and not sent_a_fluke(game) }

  // Nor is anyone's success put down to luck that they didn't have.
  claim if result is :charmed { not sent_a_real_claim(game) }
  claim if result is :lucky_darling { sent_a_real_claim(game) and sent_a_fluke(game) }

  // Nobody is scolded for their numbers unless one of their claims flopped.
  claim if result is :cherry_picker | :torturer {
    any past in game.past {
      any outcome in past.report.sent { outcome.verdict.finding is not :held }
    }
  }

  // A skeptic is just someone who sent no claim. `is_over` claims that some effect was real.
  claim (result is :skeptic) == every past in game.past { past.report.sent.is_empty() }

  if game.past.all(past => past.report.said_nothing_works()) { return :skeptic }

  misses = game.past.count(past => is_miss(past.report))
  rounds_with_a_flop = game.past.count(past => flop_count(past.report.verdicts()) > 0)
  was_timid = rounds_with_a_flop == 0 or misses > rounds_with_a_flop
  if was_timid and game.marks() < respectable_marks { return :violet }

  was_all_luck = game.past.all(past => past.report.sent.all(outcome => outcome.nature.is_luck()))
  had_luck = game.past.any(past => past.report.sent.any(outcome => outcome.nature.is_luck()))
  match title_for_marks(game.marks()) {
    :darling | :trusted if was_all_luck => :charmed
    :darling if had_luck => :lucky_darling
    earned => earned
  }
}

fn is_miss(report: Report) -> Bool {
  report.said_nothing_works() and report.truth.effect is not none
}
