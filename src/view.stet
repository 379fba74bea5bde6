// Chooses the screen to show. Each screen handles its own keys.
import extra/term_ui as ui
import ./app { App }
import ./browse_screen
import ./funder_screen
import ./look
import ./people_screen
import ./recap_screen

// This runs again after every key, so change the state only inside a handler.
pub fn show(edit app: App) {
  look.title_bar(app.charity.title, "Proposal due tomorrow")
  match app.screen {
    :browse => browse_screen.show(edit app)
    :people(selected_row) => people_screen.show(edit app, selected_row)
    :confirm(answer) => {
      browse_screen.show(edit app)
      funder_screen.confirm(edit app, answer)
    }
    :verdicts(opened) => funder_screen.show(edit app, opened)
    :recap => recap_screen.show(edit app)
  }

  if ui.is_pressed(:char('q')) { ui.quit() }
}
