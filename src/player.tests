// Types into the view, with no terminal, and reads the screen.
import extra/term_ui as ui
import extra/tui { Frame }
import ./app { App }
import ./game { game_in }
import ./samples { sample_world }
import ./view
import ./world { World }

pub const up = "\x1b[A"
pub const down = "\x1b[B"
pub const right = "\x1b[C"
pub const left = "\x1b[D"
pub const page_down = "\x1b[6~"
pub const escape = "\x1b"
const ctrl_c = 3

// Every key but Ctrl-C.
pub const every_key: List<Text> = List
    .filled_by(128, code => u8(code))
    .filter(code => code != ctrl_c)
    .map(code => "{Char(code)}")
  + [up, down, left, right, page_down]
  + ["Z", "H", "F", "2~", "3~", "5~", "15~"].map(ending => "\x1b[{ending}")

// The ways from the briefing to each screen before the career, and to what a screen may hold.
pub const places: List<Text> = [
  "",
  "\r",
  "\rs",  // a refusal
  "\r{down}{right.repeat(3)}b",
  "\rt",
  "\rt{page_down}{page_down}{up}{up}",  // The table has scrolled past the selected row.
  "\r?",
  "\rn",
  "\rn\r",
  "\r{down}{right.repeat(3)}bo",
  "\r{down}{right.repeat(3)}bo\r",
  "\r{down}{right.repeat(3)}bs",
  "\r{down}{right.repeat(3)}bs\r",
  "\r{down}{right.repeat(3)}bs\r\r",
  "\r{down}{right.repeat(3)}bs\r\r\r",
  "\rn\r\r ".repeat(4) + "\rn\r\r",  // the last recap
]

// This game starts at the choir.
const choir_seed = 1

pub data Player { app: App, session: ui.Session }

pub fn Player.new(take app: App) -> Player { Player { app, session: ui.Session.new((80, 24)) } }

// Starts on the browsing screen of the hand-made world.
pub fn browsing(has_effect: Bool = true) -> Player { browsing_in(sample_world(has_effect)) }

pub fn browsing_in(take world: World) -> Player {
  Player.new(App { game: game_in(world, choir_seed), screen: :browse })
}

// Returns the screen after these keys, with each run of spaces cut to one.
pub fn Player.press(edit self, keys: Str) -> Text {
  @frame_after(keys).text().lines().map(line => line.words().list().join(" ")).join("\n")
}

// The same, but exactly as it's drawn, colors and all.
pub fn Player.frame_after(edit self, keys: Str) -> Frame {
  @session.send_keys(keys, uses_alt: false)  // As if there were a pause after each Esc.
  @session.render((edit provider) => with ui.View = edit provider { view.show(edit @app) })
}
