// What the player has become by the end of a game.
import ./game { Game }

pub table Title | words: Str              | remark: Str {
  darling       | "Funder's Darling"      | "Your numbers are flattering and, disturbingly, true."
  trusted       | "Trusted Pair of Hands" | "You can usually tell a finding from a fluke."
  hopeful       | "Hopeful Applicant"     | "A stopped clock would have done about as well."
  cherry_picker | "Cherry Picker"         | "Such lovely numbers. Such a pity about next year."
  torturer      | "Data Torturer"         | "The data confessed to everything, and retracted it all."
}

table title_for_marks(marks: Int) -> Title {
  450..=500 => :darling
  350..=449 => :trusted
  200..=349 => :hopeful
  100..=199 => :cherry_picker
  else      => :torturer
}

pub fn title(game: Game) -> Title { title_for_marks(game.marks()) }
