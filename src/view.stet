// Chooses the screen to show. Each screen handles its own keys.
import extra/term_ui as ui
import ./app { App }
import ./briefing_screen
import ./browse_screen
import ./career_screen
import ./funder_screen
import ./game { Game, round_count }
import ./help_screen
import ./look
import ./people_screen
import ./quit_screen
import ./recap_screen

// In a smaller window, a percentage could be cut off from its counts.
const min_columns = 80
const min_rows = 24

// This runs again after every key, so change the state only inside a handler.
pub fn show(edit app: App) {
  // No screen swaps the game or its round for another, or rewinds it, until the game is over.
  claim if not (old app.game).is_over() { app.game.continues(old app.game) }

  ui.with_size((columns, rows) => {
    if columns >= min_columns and rows >= min_rows {
      show_game(edit app)
    } else {
      ui.text("Please make this window at least {min_columns} by {min_rows}, or press q to quit.")
      if ui.is_pressed(:char('q')) { ui.quit() }
    }
  })
}

fn show_game(edit app: App) {
  if app.quitting is :no {
    if app.screen is not :career { quit_screen.offer(edit app.quitting) }
  } else {
    quit_screen.show(edit app.quitting)
  }

  // It's drawn even beneath the question, or the table would forget how far it had scrolled.
  show_screen(edit app)
}

fn show_screen(edit app: App) {
  claim if not (old app.game).is_over() { app.game.continues(old app.game) }

  title_bar(app.game)
  match app.screen {
    :briefing => briefing_screen.show(edit app)
    :browse => browse_screen.show(edit app)
    :people(selected_row) => people_screen.show(edit app, selected_row)
    :help => help_screen.show(edit app)
    :confirm(answer) => funder_screen.confirm(edit app, answer)
    :verdicts(opened) => funder_screen.show(edit app, opened)
    :recap => recap_screen.show(edit app)
    :career => career_screen.show(edit app)
  }
}

fn title_bar(game: Game) {
  if game.is_over() { return look.title_bar("Find a Flattering Number", "") }
  look.title_bar(
    game.charity().title,
    "Round {game.index + 1} of {round_count} · {game.marks()} marks so far",
  )
}
