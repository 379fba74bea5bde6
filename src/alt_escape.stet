// A terminal sends Alt-Esc as Esc twice. term_ui reads that as two keys, though it reads Esc and
// any other key as Alt, so this passes it on in a form that can't be mistaken.
import screen_io { ScreenIo }

const two_escapes = "\x1b\x1b"
const kitty_alt_escape = "\x1b[27;3u"

// Provide this inside the terminal's own provider.
pub data AltEscape {}

pub AltEscape is ScreenIo {
  forward size, palette, is_full_screen, hold, release, draw, write, wait_for_resize, suspend

  fn read(self, max_bytes: Size) -> ScreenIo.read {
    match ScreenIo.read(max_bytes) {
      :bytes(typed) if typed == two_escapes.bytes => :bytes(copy kitty_alt_escape.bytes)
      other => other
    }
  }
}
