// Chooses the screen to show. Each screen handles its own keys.
import extra/term_ui as ui
import ./app { App }
import ./briefing_screen
import ./browse_screen
import ./career_screen
import ./funder_screen
import ./game { Game, round_count }
import ./look
import ./people_screen
import ./recap_screen

// This runs again after every key, so change the state only inside a handler.
pub fn show(edit app: App) {
  title_bar(app.game)
  match app.screen {
    :briefing => briefing_screen.show(edit app)
    :browse => browse_screen.show(edit app)
    :people(selected_row) => people_screen.show(edit app, selected_row)
    :confirm(answer) => {
      browse_screen.show(edit app)
      funder_screen.confirm(edit app, answer)
    }
    :verdicts(opened) => funder_screen.show(edit app, opened)
    :recap => recap_screen.show(edit app)
    :career => career_screen.show(app)
  }

  if ui.is_pressed(:char('q')) { ui.quit() }
}

fn title_bar(game: Game) {
  if game.is_over() { return look.title_bar("Find a Flattering Number", "") }
  look.title_bar(
    game.charity().title,
    "Round {game.index + 1} of {round_count} · {game.marks()} marks so far",
  )
}
