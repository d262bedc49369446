// These tests run the real main on a fake terminal. Time is simulated, so waiting takes no time.
import sockets { FakeSignals }
import system { FakeEnv, FakeLog, FakeStdin, FakeStdout }
import unix { FakeTerminal }
import extra/tui
import ./fake_screen { escape, home, left, panel_rows }

with Env = FakeEnv.new(),
  Log = FakeLog.new(),
  Signals = FakeSignals.new(),
  Stdin = FakeStdin { input: [], stays_open: true },
  Stdout, Console = FakeStdout.new(),
  Terminal = FakeTerminal.new()

test "q quits, and the terminal is put back" {
  // If the q were lost, the program would rightly keep running.
  run_as_written()
  Stdin.after(1s, "s")
  Stdin.after(2s, "q")
  expect main() == 0 and Terminal.mode is :normal
  expect Stdout.out.contains("explains")
}

test "Ctrl-C isn't a success" {
  run_as_written()
  Stdin.after(1s, "\x03")
  expect main() == 130
}

test "the terminal is put back after SIGTERM" {
  run_as_written()  // If the signal were lost, the program would rightly keep running.
  Signals.after(1s, :term)
  _ = main()
  expect Terminal.mode is :normal and Signals.exit_signal == :term
}

test "it says so if there's no terminal" {
  Terminal.attached = false
  expect main() == 1 and Log.lines.any(line => line.contains("can't use the terminal"))
}

// Runs the program on an empty list, and returns what it shows after these bursts of keys, which
// come `gap` apart. It has to be still running a second after the last.
fn terminal_after(bursts: [Text], gap: Duration = 1s) -> Text {
  run_as_written()
  Stdout.out.clear()
  start = Clock.monotonic()
  for index, keys in bursts { Stdin.after(gap * index, keys) }
  running_time = gap * (bursts.size - 1) + 1s
  Stdin.after(running_time, "\x03")
  expect main() == 130 and Clock.monotonic() - start >= running_time

  var terminal = tui.Pane.new(80, 24, 0)
  _ = terminal.push(Stdout.out.cut_bytes(leave_full_screen).0)
  terminal.frame(0).text()
}

const leave_full_screen = "\x1b[?1049l"

fn alt(key: Str) -> Text { "{escape}{key}" }

fn problem_rows(screen: Str) -> List<Text> { copy panel_rows(screen, "Homework")[1..] }

const two_problems = "503 - 278 = 375\r52 - 38 = 26\r"
const first_row = "1 503 − 278 375 225 ✗ 1 habit fits"
const second_row = "2 52 − 38 26 14 ✗ 1 habit fits"

test "s does nothing once there's a problem, and of the list's keys only q works in a replay" {
  (listing, replaying) = ("52 - 38 = 26\r\r", "52 - 38 = 26\r\r\r")
  expect terminal_after([listing, "s"]) == terminal_after([listing])
  for key in ["d", "e", "a", "s", "7"] {
    expect (key, terminal_after([replaying, key])) == (key, terminal_after([replaying]))
  }

  Stdout.out.clear()
  Stdin.after(1s, replaying)
  Stdin.after(2s, "q")
  expect main() == 0 and Stdout.out.contains("Step 1 of")
}

test "Alt-D deletes the next word of the line, and no problem" {
  expect problem_rows(terminal_after(["{two_problems}47 x 36 = 14", home, alt("d"), "48\r"]))
    == [first_row, second_row, "3 48 × 36 14 1728 ✗ no habit fits"]
}

test "Alt-Q leaves the line open, and Alt-Backspace deletes its previous word" {
  typing = "{two_problems}47 x 36 = 14"
  expect terminal_after([typing, alt("q")]) == terminal_after([typing])
  expect problem_rows(terminal_after([typing, alt("q"), alt("\x7f"), "1692\r"]))
    == [first_row, second_row, "3 47 × 36 1692 1692 ✓ right"]
}

test "Alt-D and Alt-Q do nothing in the list or a replay, which Esc alone still leaves" {
  (listing, replaying) = ("{two_problems}\r", "{two_problems}\r\r")
  for keys in [listing, replaying] {
    expect terminal_after([keys, alt(each("d", "q"))]) == terminal_after([keys])
  }

  expect terminal_after([replaying, escape]) == terminal_after([listing])
}

test "Alt-B and Alt-F move by a word in a problem that's being changed" {
  changing = "{two_problems}\re"
  expect problem_rows(terminal_after([changing, alt("b"), alt("d"), "14\r"]))
    == [first_row, "2 52 − 38 14 14 ✓ right"]
  expect problem_rows(terminal_after([changing, home, alt("f"), alt("f"), "\x7f\x7f26\r"]))
    == [first_row, "2 52 − 26 26 26 ✓ right"]
}

test "a word is a run of letters and digits" {
  (keys, line) = each(
    (alt("\x7f"), "12x3 = 1,"),
    ("{home}{alt("d")}", "= 1,036"),
    ("{alt(left)}{alt(left)}{alt("d")}", "12x3 = ,036"),
  )
  expect panel_rows(terminal_after(["12x3 = 1,036", keys]), "Add") == [line]
}

test "Esc is taken as Alt only if the next key comes within 50 ms" {
  bursts: List<Text> = ["{two_problems}47", escape, "a"]
  expect panel_rows(terminal_after(bursts, gap: 49ms), "Add") == ["47"]
  expect panel_rows(terminal_after(bursts, gap: 51ms), "Add") == ["problem = your child's answer"]
}

// The keys that lead to each place where a key can be pressed.
const open_lines: List<Text> = ["{two_problems}47 x 36 = 14", "{two_problems}\re{left}"]

const other_places: List<Text> = [
  "",
  "{two_problems}\r",
  "{two_problems}\r\t",    // The habits have the focus.
  "{two_problems}\r\r\r",  // A replay, at its parting.
]

test "Alt with any character does nothing, apart from the line's keys for words" {
  set_time_limit(120s)
  keys = each(open_lines + other_places)
  unchanged = terminal_after([keys])

  // These take in Enter, Tab, Backspace, Esc and each letter with Ctrl.
  for key in List.filled_by(128, code => "{Char(u8(code))}") + ["é", "×"] {
    if open_lines.has(keys) and key is "b" | "d" | "f" | "\x7f" { continue }
    expect (key, terminal_after([keys, alt(key)])) == (key, unchanged)
  }
}

test "no other key with Alt closes the line, changes a problem or quits" {
  keys = each(open_lines + other_places[1..3])
  rows = problem_rows(terminal_after([keys]))

  // A terminal may put Esc before a key's sequence, or else say Alt inside it.
  sequences = ["A", "B", "C", "D", "H", "F", "2~", "3~", "5~", "6~"].flat_map(code => {
    inside = if code.ends_with("~") { code.replace("~", ";3~") } else { "1;3{code}" }
    [alt("\x1b[{code}"), "\x1b[{inside}"]
  })

  for key in sequences + ["b", "d", "f", "\x7f"].map(letter => alt(letter)) {
    screen = terminal_after([keys, key])
    expect (key, problem_rows(screen)) == (key, rows)
    expect (key, screen.contains("back to the list")) == (key, open_lines.has(keys))
  }
}

test "Alt-Esc does no harm when another key is already waiting behind it" {
  keys = each(open_lines + other_places)
  waiting = each("q", alt("q"), alt(escape))
  expect terminal_after([keys, alt(escape) + waiting]) == terminal_after([keys])
}
