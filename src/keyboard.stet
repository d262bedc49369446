// A terminal sends Alt-Esc as two Escs together. The terminal library would take those for two
// presses of Esc, and so close the line, though it reads Esc with any other key as Alt.
import screen_io { ScreenIo }

// How a terminal that numbers its keys sends Alt-Esc, which the library does understand.
const alt_escape = "\x1b[27;3u"

// Passes on what the terminal sends, with Alt-Esc as one key.
pub data Keyboard {}

pub Keyboard is ScreenIo {
  forward size, palette, is_full_screen, hold, release, draw, write, wait_for_resize, suspend

  fn read(self, max_bytes: Size) -> ScreenIo.read {
    match ScreenIo.read(max_bytes) {
      :bytes(keys) => :bytes(with_alt_escapes(keys))
      other => other
    }
  }
}

// If a key follows two Escs, the second stays with it, since it may be Alt with a command's letter.
fn with_alt_escapes(keys: [u8]) -> List<u8> {
  var passed = List<u8>()
  for at, byte in keys {
    match keys[at..] {
      ['\x1b', '\x1b', '[' | 'O', ..] => passed.push(byte)  // This may be Alt and an arrow.
      ['\x1b', '\x1b', ..] => passed.extend(alt_escape)
      ['\x1b'] if keys.ends_with("\x1b\x1b") => {}
      else => passed.push(byte)
    }
  }

  passed
}
