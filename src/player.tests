// Types into the view, with no terminal, and reads the screen.
import extra/term_ui as ui
import extra/tui { Frame }
import ../test/keys {
  bookmark_crumley, ctrl_c, deny_round, down, end, escape, left, page_down, right,
  say_nothing_works, send, send_and_open, shift_tab, to_recap, up,
}
import ./app { App }
import ./game { game_in }
import ./samples { sample_world }
import ./view
import ./world { World }

// Every key but Ctrl-C.
pub const every_key: List<Text> = List
    .filled_by(128, code => "{Char(u8(code))}")
    .filter(key => key != ctrl_c)
  + [up, down, left, right, page_down, end, shift_tab]
  + ["H", "2~", "3~", "5~", "15~"].map(ending => "\x1b[{ending}")

// The keys to press at random. Bookmarks and Enter come up more often, so that a short run reaches
// the funder.
pub const game_keys: List<Text> = [up, down, left, right, right, page_down, escape]
  + "\tbbbct?123uoossnq\r\r\r\r\r  ".char_list().map(key => "{key}")

// Turns a generated number into one of these keys.
pub fn pick_key(number: u8, choices: [Text] = game_keys) -> Text { choices[number % choices.size] }

// The ways from the briefing to each screen before the career, and to what a screen may hold.
pub const places: List<Text> = [
  "",
  "\r",
  "\rs",  // a refusal
  bookmark_crumley,
  "\rt",
  "\rt{page_down}{page_down}{up}{up}",  // The table has scrolled past the selected row.
  "\r?",
  "\rn",
  "\r{say_nothing_works}",
  "{bookmark_crumley}o",
  "{bookmark_crumley}o\r",
  "{bookmark_crumley}s",
  "{bookmark_crumley}{send}",
  "{bookmark_crumley}{send_and_open(1)}",
  "{bookmark_crumley}{send_and_open(1)}{to_recap}",
  deny_round.repeat(4) + "\r{say_nothing_works}{to_recap}",  // the last recap
]

// This game starts at the choir.
const choir_seed = 1

pub data Player { app: App, session: ui.Session }

pub fn Player.new(take app: App) -> Player { Player { app, session: ui.Session.new((80, 24)) } }

// Starts `--seed 5`, and presses these keys.
pub fn seed_5_after(keys: Str) -> Player {
  var player = Player.new(App.new(5))
  _ = player.press(keys)
  player
}

// Starts on the browsing screen of the hand-made world.
pub fn browsing(has_effect: Bool = true) -> Player { browsing_in(sample_world(has_effect)) }

pub fn browsing_in(take world: World) -> Player {
  Player.new(App { game: game_in(world, choir_seed), screen: :browse })
}

// Returns the screen after these keys, with each run of spaces cut to one.
pub fn Player.press(edit self, keys: Str) -> Text {
  @frame_after(keys).text().lines().map(line => line.words().list().join(" ")).join("\n")
}

// The same, but exactly as it's drawn, colors and all.
pub fn Player.frame_after(edit self, keys: Str) -> Frame {
  @session.send_keys(keys, uses_alt: false)  // As if there were a pause after each Esc.
  @session.render((edit provider) => with ui.View = edit provider { view.show(edit @app) })
}
