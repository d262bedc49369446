// Types into the built program, PROGRAM, on a terminal of its own, and checks what it draws.
import exec
import net
import settings
import tasks
import extra/tui

// Plays the program's output on `screen`, which is a terminal emulator, until that shows `text`.
fn wait_for(terminal: net.Conn, edit screen: tui.Pane, text: Str) {
  while not screen.frame(0).text().contains(text) {
    output = tasks.limit_waits(10s, () => terminal.next()) catch _ { none }
    _ = screen.push(output else panic("it didn't show {text}, but {screen.frame(0).text()}"))
  }
}

fn expect_within_a_second(terminal: net.Conn, edit screen: tui.Pane, keys: Str, text: Str) {
  start = Clock.monotonic()
  terminal.add(keys.bytes)
  wait_for(terminal, edit screen, text)
  if Clock.monotonic() - start > 1s { panic("it took more than a second to show {text}") }
}

fn main() {
  program = settings.program("PROGRAM") else panic("PROGRAM isn't set")
  options = exec.Start {
    input: :terminal,
    output: :terminal,
    rows: 24,
    columns: 80,
    input_permit: exec.any_input(),
  }

  // To pass arguments, write "{program} ARG" in place of `program`.
  :started(child) = exec.start(program, options) else panic("it didn't start")
  terminal = Exec.stream(child, :input) else panic("it has no terminal")
  var screen = tui.Pane.new(80, 24, 0)
  wait_for(terminal, edit screen, "Just start typing")
  terminal.add("503-278=375\r\r".bytes)
  wait_for(terminal, edit screen, "explains 1 of 1 problem")
  terminal.add("\r\x1b[F".bytes)
  wait_for(terminal, edit screen, "Step 3 of 8. The workings part here.")
  terminal.add("\x1b".bytes)
  wait_for(terminal, edit screen, "Child wrote")

  // Alt-Q and Alt-Esc do nothing, and Alt-Backspace deletes a word.
  terminal.add("6x7=41\x1bq\x1b\x7f40\x1b\x1b".bytes)
  wait_for(terminal, edit screen, "6x7=40")
  _ = tasks.sleep(200ms)  // By now, Esc alone would have closed the line.
  terminal.add("\x1b\x7f42\r\r".bytes)
  wait_for(terminal, edit screen, "✓ right")
  terminal.add("d".bytes)

  // There's no limit on a number's length, so try some very long ones.
  nines = "9".repeat(300)
  square = "9".repeat(299) + "8" + "0".repeat(299) + "1"
  for (line, last_step) in [
    ("{nines} x {nines} = {square}", "Step 90903 of 90903."),
    ("{square} / {nines} = {nines}", "Step 1501 of 1501."),
    ("1{"0".repeat(300)} - 1 = {nines}", "Step 604 of 604."),
  ] {
    terminal.add("\x1b[200~{line}\x1b[201~\r\r\r\x1b[F".bytes)
    wait_for(terminal, edit screen, last_step)
    wait_for(terminal, edit screen, "That's right.")
    terminal.add("\x1b".bytes)
    wait_for(terminal, edit screen, "Child wrote")
  }

  // Every pair is tried on an answer that nothing explains, and no later key has to wait for that.
  terminal.add("\x1b[200~{"9876543210".repeat(10)} x {"1234567809".repeat(10)} = 5\x1b[201~".bytes)
  wait_for(terminal, edit screen, "809 = 5")
  expect_within_a_second(terminal, edit screen, "\r", "no habit fits")
  expect_within_a_second(terminal, edit screen, "{"1\x7f".repeat(20)}6x7=42\r\r", "6 × 7")

  // A habit's or a pair's answer may be twice as long as the problem, or begin with any number of
  // zeros.
  for (line, parting, last, last_alone, words) in [
    ("1{"0".repeat(300)}3 - 5 = {"10".repeat(300)}8", 4, 606, 606, "gives 101010"),
    ("{"1".repeat(300)}6 / 2 = {"0".repeat(300)}3", 2, 1202, 1202, "gives 3."),
    ("{"1".repeat(300)}6 / 2 = 3{"0".repeat(300)}", 2, 1202, 1202, "gives 3000"),
    ("{nines} x {nines} = 24{"3".repeat(300)}00", 4, 90903, 90903, "gives 2433"),
  ] {
    terminal.add("\x1b[200~{line}\x1b[201~\r\r\r\x1b[F".bytes)
    wait_for(terminal, edit screen, "Step {parting} of {last}. The workings part here.")
    terminal.add("c\x1b[F".bytes)
    wait_for(terminal, edit screen, "Step {last} of {last}. They parted at step {parting}.")
    wait_for(terminal, edit screen, words)

    // Both sides scroll, until the next step.
    terminal.add("<>\x1b[A\x1b[B\x1b[D".bytes)
    wait_for(terminal, edit screen, "Step {last - 1} of {last}.")
    terminal.add("\x1b[F".bytes)

    // Tab stays at the end for the right way alone, and then comes round to the parting.
    terminal.add("\t".bytes)
    wait_for(terminal, edit screen, "This is the right way by itself.")
    wait_for(terminal, edit screen, "Step {last_alone} of {last_alone}.")
    terminal.add("\t".bytes)
    wait_for(terminal, edit screen, "Step {parting} of {last}. The workings part here.")
    terminal.add("\x1b".bytes)
    wait_for(terminal, edit screen, "Child wrote")
  }

  terminal.add("q".bytes)

  // Read to the end, since it can't end while the terminal's buffer is full.
  while tasks.limit_waits(10s, () => terminal.next()) is not none {}
  if not exec.wait_for_end(child) is :exited(0) { panic("it didn't end cleanly") }
}
