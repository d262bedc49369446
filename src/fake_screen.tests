// A Session runs the view with no terminal.
import extra/term_ui as ui
import extra/tui
import ./app { App }
import ./view

pub const up = "\x1b[A"
pub const down = "\x1b[B"
pub const right = "\x1b[C"
pub const left = "\x1b[D"
pub const home = "\x1b[H"
pub const end = "\x1b[F"
pub const escape = "\x1b"
pub const erase_line = "\x15"

// What a terminal sends when this text is pasted.
pub fn paste(text: Str) -> Text { "\x1b[200~{text}\x1b[201~" }

pub data Screen { app: App = App {}, session: ui.Session = ui.Session.new((80, 24)) }

pub fn Screen.frame(edit self) -> tui.Frame {
  @session.render((edit provider) => with ui.View = edit provider { view.show(edit @app) })
}

// The spaces that keep an equation on one line count as ordinary ones.
pub fn Screen.text(edit self) -> Text { @frame().text().replace("\u{a0}", " ") }

// Returns the text on the screen after these keys. Esc has to come last, or it means Alt.
pub fn Screen.press(edit self, keys: Str) -> Text {
  @session.send_keys(keys)
  @text()
}

pub fn Screen.wait(edit self, seconds: Int) -> Text {
  for _ in 0..seconds {
    @session.advance(1s)
    _ = @frame()
  }

  @text()
}

// What a new program shows after these keys.
pub fn screen_after(keys: Str) -> Text {
  var screen = Screen {}
  screen.press(keys)
}

// Leaves one space between words, and none at the ends.
pub fn squeezed(text: Str) -> Text { text.words().list().join(" ") }

// The rows that aren't blank in the panel that has this title, without its scroll bar.
pub fn panel_rows(screen: Str, title: Str) -> List<Text> {
  inside = (screen.cut_text("╭ {title}").1 else panic("there's no {title}")).cut_text("╰").0
  inside.lines()[1..]
    .map(line => squeezed(line.replace("│", "").replace("┃", "")))
    .filter(row => not row.is_empty())
}

// What can be seen of the list of habits.
pub fn suggestion_rows(screen: Str) -> List<Text> { panel_rows(screen, "Habits") }

pub fn has_row(screen: Str, words: Str) -> Bool {
  screen.lines().any(line => squeezed(line).contains(words))
}

// A replay's line with the step number, above one line of help for the keys.
pub fn status_of(screen: Str) -> Text { squeezed(screen.lines().last_items(2)[0]) }

pub fn part_of_line(line: Str, from: Size, count: Size) -> Text {
  var text = ""
  for letter in line.char_list()[from..from + count] { text.push_char(letter) }
  text.trim_end()
}
