// Types into the view, with no terminal, and reads the screen.
import extra/term_ui as ui
import extra/tui { Frame }
import ./app { App }
import ./game { game_in }
import ./samples { sample_world }
import ./view
import ./world { World }

pub const up = "\x1b[A"
pub const down = "\x1b[B"
pub const right = "\x1b[C"
pub const left = "\x1b[D"
pub const escape = "\x1b"

// This game starts at the choir.
const choir_seed = 1

pub data Player { app: App, session: ui.Session }

pub fn Player.new(take app: App) -> Player { Player { app, session: ui.Session.new((80, 24)) } }

// Starts on the browsing screen of the hand-made world.
pub fn browsing(has_effect: Bool = true) -> Player { browsing_in(sample_world(has_effect)) }

pub fn browsing_in(take world: World) -> Player {
  Player.new(App { game: game_in(world, choir_seed), screen: :browse })
}

// Returns the screen after these keys, with each run of spaces cut to one.
pub fn Player.press(edit self, keys: Str) -> Text {
  @frame_after(keys).text().lines().map(line => line.words().list().join(" ")).join("\n")
}

// The same, but exactly as it's drawn, colors and all.
pub fn Player.frame_after(edit self, keys: Str) -> Frame {
  @session.send_keys(keys, uses_alt: false)
  @session.render((edit provider) => with ui.View = edit provider { view.show(edit @app) })
}
