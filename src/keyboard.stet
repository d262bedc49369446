// A terminal sends Alt-Esc as two Escs together. The terminal library would take those for two
// presses of Esc, and so close the line, though it reads Esc with any other key as Alt.
import screen_io { ScreenIo }

// How a terminal that numbers its keys sends Alt-Esc, which the library does understand.
const alt_escape = "\x1b[27;3u"

// Passes on what the terminal sends, with Alt-Esc as one key.
pub data Keyboard {}

pub Keyboard is ScreenIo {
  forward size, palette, is_full_screen, hold, release, draw, write, wait_for_resize, suspend

  fn read(self, max_bytes: Size) -> ScreenIo.read {
    match ScreenIo.read(max_bytes) {
      // Two Escs with more behind them may be Alt and an arrow.
      :bytes(keys) if keys.ends_with("\x1b\x1b") =>
        :bytes(concat([keys[..keys.size - 2], alt_escape]))
      other => other
    }
  }
}
