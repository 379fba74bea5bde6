// What the player has become by the end of a game.
import ./game { Game }

pub table Title | words: Str              | remark: Str {
  darling       | "Funder's Darling"      | "Your numbers are flattering and, disturbingly, true."
  trusted       | "Trusted Pair of Hands" | "You can usually tell a finding from a fluke."
  hopeful       | "Hopeful Applicant"     | "A stopped clock would have done about as well."
  cherry_picker | "Cherry Picker"         | "Such lovely numbers. Such a pity about next year."
  torturer      | "Data Torturer"         | "The data confessed to everything, and retracted it all."
  skeptic       | "Professional Skeptic"  | "You never believed a number. At least one effect was real."
  violet        | "Shrinking Violet"      | "There was more to boast of than you dared to say."
}

table title_for_marks(marks: Int) -> Title {
  450..=500 => :darling
  350..=449 => :trusted
  200..=349 => :hopeful
  100..=199 => :cherry_picker
  else      => :torturer
}

pub fn title(game: Game) -> Title {
  require game.is_over()

  // Nobody is scolded for their numbers unless one of their claims flopped.
  claim if result is :cherry_picker | :torturer {
    any past in game.past {
      any verdict in past.report.verdicts { verdict.finding is not :held }
    }
  }

  // The skeptic's remark is true, and nobody who sent no claims gets a title for their claims.
  claim (result is :skeptic) == every past in game.past { past.report.verdicts.is_empty() }
  claim if result is :skeptic { game.past.any(past => past.report.truth.effect is not none) }

  title_for_marks(game.marks())
}
