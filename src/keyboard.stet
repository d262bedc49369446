// A terminal sends Alt-Esc as two Escs together. The terminal library would take those for two
// presses of Esc, and so close the line, though it reads Esc with any other key as Alt.
import screen_io { ScreenIo }

// How a terminal that numbers its keys sends Alt-Esc, which the library does understand.
const alt_escape = "\x1b[27;3u"

// Passes on what the terminal sends, with Alt-Esc as one key.
pub data Keyboard {}

pub Keyboard is ScreenIo {
  forward size, palette, is_full_screen, hold, release, draw, write, wait_for_resize, suspend

  fn read(self, max_bytes: Size) -> ScreenIo.read {
    match ScreenIo.read(max_bytes) {
      :bytes(keys) => :bytes(with_alt_escapes(keys))
      other => other
    }
  }
}

// Rewrites a burst of keys so that no Esc in a run of them is read as a press of Esc alone:
//
//     Esc Esc        becomes  Alt-Esc
//     Esc Esc Esc    becomes  Alt-Esc, Alt-Esc
//     Esc Esc q      becomes  Alt-Esc, Esc q (which is Alt-Q)
//
// Alt-Esc does nothing, so one too many does no harm.
fn with_alt_escapes(keys: [u8]) -> List<u8> {
  var passed = List<u8>()
  for at, byte in keys {
    match keys[at..] {
      // The second Esc begins a key such as an arrow, and the library reads the first as its Alt.
      ['\x1b', '\x1b', '[' | 'O', ..] => passed.push(byte)

      // These two end the burst, so Alt-Esc replaces both. The second alone would close the line.
      ['\x1b', '\x1b'] => return passed + alt_escape.bytes

      // Alt-Esc replaces only the first. The second may be the next key's Alt, and without it a q
      // or a d could be taken for a command.
      ['\x1b', '\x1b', _, ..] => passed.extend(alt_escape)
      else => passed.push(byte)
    }
  }

  passed
}
