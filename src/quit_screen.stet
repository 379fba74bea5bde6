// Asks before a game that isn't over is given up.
import extra/term_ui as ui
import ./app { Quitting }
import ./look { strong }

// This fills the window, since a dialog could cover a percentage's counts and leave the percentage
// showing. It leaves out the seed, which would let the player peek and then carry on.
pub fn show(edit quitting: Quitting) {
  ui.overlay(:top_left, width: :fill, height: :fill, () => {
    look.title_bar("Find a Flattering Number", "")
    look.heading("Quit this game?")
    ui.column(padding: (1, 1), () => ui.label("Nothing is saved.", style: strong))
    ui.spacer()
    look.key_hints([("y", "quit"), ("Any other key", "go back")])
  })

  ui.intercept_keys(event => {
    match event {
      :key(:char('c'), :ctrl) => return false
      :key(:char('y'), :plain) => {
        quitting = :confirmed
        ui.quit()
      }
      else => quitting = :no
    }

    true
  })
}
