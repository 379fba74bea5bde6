// The keys that cut across screens. Every other key belongs to the screen that's showing.
//
// Ctrl-C quits at once, anywhere. That's term_ui's doing, so nothing may intercept it.
//
// q opens the question in quit_screen.stet, and the screen beneath never sees it. The career screen
// and a window that's too small are the exceptions: they handle q themselves, and quit at once.
//
// A key pressed with Alt does nothing, except that it answers that question with no, like any key
// but y. A terminal sends it as Esc and then the key, so ignoring it takes three steps:
// 1. `ui_options` has term_ui read those as one key with Alt, or Alt-b would be Esc and b.
// 2. `AltEscape` does the same for Alt-Esc, which term_ui would still read as two keys.
// 3. `intercept` takes the key, or it would dismiss a refusal. The two exceptions don't need this,
//    since they only use `ui.is_pressed`, which doesn't match a key with Alt.
import screen_io { ScreenIo }
import extra/term_ui as ui

// The game has no use for the mouse.
pub const ui_options = ui.Options { uses_mouse: false, uses_alt: true }

const two_escapes = "\x1b\x1b"
const kitty_alt_escape = "\x1b[27;3u"

// Passes Alt-Esc on in a form that can't be mistaken. Provide it inside the terminal's provider.
pub data AltEscape {}

pub AltEscape is ScreenIo {
  forward size, palette, is_full_screen, hold, release, draw, write, wait_for_resize, suspend

  fn read(self, max_bytes: Size) -> ScreenIo.read {
    match ScreenIo.read(max_bytes) {
      :bytes(typed) if typed == two_escapes.bytes => :bytes(copy kitty_alt_escape.bytes)
      other => other
    }
  }
}

// Takes q and any key with Alt, and returns true when it took q. Call this before a screen's own
// handlers. It's one handler for both, since each costs another pass over the screen at every key.
pub fn intercept() -> Bool {
  var is_q = false
  ui.intercept_keys(event => {
    is_q = event is :key(:char('q'), :plain)
    is_q or (event is :key(_, mods) and mods.has_alt)
  })

  is_q
}
