// Chooses the screen to show. Each screen handles its own keys, apart from those that
// shared_keys.stet describes.
import extra/term_ui as ui
import ./app { App }
import ./briefing_screen
import ./browse_screen
import ./career_screen
import ./funder_screen
import ./game { Game, round_count }
import ./help_screen
import ./look
import ./opinion_screen
import ./people_screen
import ./quit_screen
import ./recap_screen
import ./shared_keys

// In a smaller window, a percentage could be cut off from its counts.
const min_columns = 80
const min_rows = 24

// This runs again after every key, so change the state only inside a handler.
pub fn show(edit app: App) {
  // No screen swaps the game or its round for another, or rewinds it, until the game is over.
  claim if not (old app.game).is_over() { app.game.continues(old app.game) }

  // An opinion is only ever spent from the screen that offers it.
  claim if old app.game.round.opinion is none and app.game.round.opinion is not none {
    old app.screen is :confirm_opinion
  }

  // Once a round has been answered, the game stays just as it is until Space is pressed on the
  // recap.
  claim if old app.screen is :verdicts(_) | :recap and not identical(app.game, old app.game) {
    old app.screen is :recap and ui.is_pressed(:char(' ')) returned true
  }

  // Opening the question that q asks, leaving it open and answering it change nothing else.
  claim if old app.quitting is not :no or app.quitting is not :no {
    identical(app, App { ..old app, quitting: app.quitting })
  }

  ui.with_size((columns, rows) => {
    if columns >= min_columns and rows >= min_rows {
      show_game(edit app)
    } else {
      ui.text("Please make this window at least {min_columns} by {min_rows}, or press q to quit.")
      if ui.is_pressed(:char('q')) { ui.quit() }
    }
  })
}

fn show_game(edit app: App) {
  // Only the career screen quits without having asked.
  claim if ui.quit called {
    old app.screen is :career or (old app.quitting is not :no and app.quitting is :confirmed)
  }

  if app.quitting is not :no {
    show_question(edit app)
  } else if app.screen is not :career and shared_keys.intercept() {
    app.quitting = :asking
  } else {
    show_screen(edit app)
  }
}

fn show_question(edit app: App) {
  quit_screen.show(edit app.quitting)

  // The screen is drawn even beneath the question, or the table would forget how far it had
  // scrolled. It only gets a copy, so it can't change the game.
  var beneath = copy app
  show_screen(edit beneath)
}

fn show_screen(edit app: App) {
  claim if not (old app.game).is_over() { app.game.continues(old app.game) }

  title_bar(app.game)
  match app.screen {
    :briefing => briefing_screen.show(edit app)
    :browse => browse_screen.show(edit app)
    :people(selected_row) => people_screen.show(edit app, selected_row)
    :help => help_screen.show(edit app)
    :confirm_opinion => opinion_screen.confirm(edit app)
    :opinion => opinion_screen.show(edit app)
    :confirm(answer) => funder_screen.confirm(edit app, answer)
    :verdicts(opened) => funder_screen.show(edit app, opened)
    :recap => recap_screen.show(edit app)
    :career => career_screen.show(edit app)
  }
}

fn title_bar(game: Game) {
  if game.is_over() { return look.title_bar("Find a Flattering Number", "") }
  opinions = game.opinions_left().with_noun("opinion", "opinions")
  look.title_bar(
    game.charity().title,
    "Round {game.index + 1} of {round_count} · {game.marks()} marks so far · {opinions} left",
  )
}
