// Types into the built program, PROGRAM, on a terminal of its own, and checks what it draws.
import exec
import net
import settings
import tasks
import extra/tui

const up = "\x1b[A"
const down = "\x1b[B"
const left = "\x1b[D"
const end = "\x1b[F"
const escape = "\x1b"
const backspace = "\x7f"

// There's no limit on a number's length, so several scenes try very long ones.
const nines: Text = "9".repeat(300)

// `screen` is a terminal emulator, on which the program's output is played.
type Terminal { connection: net.ConnId, screen: tui.Pane }

fn main() {
  program = settings.program("PROGRAM") else panic("PROGRAM isn't set")
  options = exec.Start {
    input: :terminal,
    output: :terminal,
    rows: 24,
    columns: 80,
    input_permit: exec.any_input(),
  }

  :started(child) = exec.start(program, options) else panic("it didn't start")
  connection = Exec.stream(child, :input) else panic("it has no terminal")
  var terminal = Terminal { connection, screen: tui.Pane.new(80, 24, 0) }
  terminal.wait_for("Just start typing")

  // Each scene starts and ends in the list, and may leave its problems there.
  replay_a_first_problem(edit terminal)
  type_with_alt(edit terminal)
  replay_long_right_answers(edit terminal)
  mark_a_long_answer_quickly(edit terminal)
  replay_long_wrong_answers(edit terminal)

  terminal.press("q")
  terminal.read_to_end()
  if not exec.wait_for_end(child) is :exited(0) { panic("it didn't end cleanly") }
}

fn replay_a_first_problem(edit terminal: Terminal) {
  terminal.press("503-278=375\r\r")
  terminal.wait_for("explains 1 of 1 problem")
  terminal.press("\r{end}")
  terminal.wait_for("Step 3 of 8. The workings part here.")
  terminal.leave_replay()
}

// Alt-Q and Alt-Esc do nothing, and Alt-Backspace deletes a word.
fn type_with_alt(edit terminal: Terminal) {
  terminal.press("6x7=41{alt("q")}{alt(backspace)}40{alt(escape)}")
  terminal.wait_for("6x7=40")
  _ = tasks.sleep(200ms)  // By now, Esc alone would have closed the line.
  terminal.press("{alt(backspace)}42\r\r")
  terminal.wait_for("✓ right")
  terminal.press("d")
}

fn replay_long_right_answers(edit terminal: Terminal) {
  square = "9".repeat(299) + "8" + "0".repeat(299) + "1"
  for (line, last_step) in [
    ("{nines} x {nines} = {square}", "Step 90903 of 90903."),
    ("{square} / {nines} = {nines}", "Step 1501 of 1501."),
    ("1{"0".repeat(300)} - 1 = {nines}", "Step 604 of 604."),
  ] {
    terminal.add_and_replay(line)
    terminal.wait_for(last_step)
    terminal.wait_for("That's right.")
    terminal.leave_replay()
  }
}

// Every pair is tried on an answer that nothing explains, and no later key has to wait for that.
fn mark_a_long_answer_quickly(edit terminal: Terminal) {
  terminal.press(paste("{"9876543210".repeat(10)} x {"1234567809".repeat(10)} = 5"))
  terminal.wait_for("809 = 5")
  terminal.expect_within_a_second("\r", "no habit fits")
  terminal.expect_within_a_second("{"1{backspace}".repeat(20)}6x7=42\r\r", "6 × 7")
}

// A habit's or a pair's answer may be twice as long as the problem, or begin with any number of
// zeros.
fn replay_long_wrong_answers(edit terminal: Terminal) {
  for (line, parting, last, last_alone, words) in [
    ("1{"0".repeat(300)}3 - 5 = {"10".repeat(300)}8", 4, 606, 606, "gives 101010"),
    ("{"1".repeat(300)}6 / 2 = {"0".repeat(300)}3", 2, 1202, 1202, "gives 3."),
    ("{"1".repeat(300)}6 / 2 = 3{"0".repeat(300)}", 2, 1202, 1202, "gives 3000"),
    ("{nines} x {nines} = 24{"3".repeat(300)}00", 4, 90903, 90903, "gives 2433"),
  ] {
    terminal.add_and_replay(line)
    terminal.wait_for("Step {parting} of {last}. The workings part here.")
    terminal.press("c{end}")
    terminal.wait_for("Step {last} of {last}. They parted at step {parting}.")
    terminal.wait_for(words)

    // Both sides scroll, until the next step.
    terminal.press("<>{up}{down}{left}")
    terminal.wait_for("Step {last - 1} of {last}.")
    terminal.press(end)

    // Tab stays at the end for the right way alone, and then comes round to the parting.
    terminal.press("\t")
    terminal.wait_for("This is the right way by itself.")
    terminal.wait_for("Step {last_alone} of {last_alone}.")
    terminal.press("\t")
    terminal.wait_for("Step {parting} of {last}. The workings part here.")
    terminal.leave_replay()
  }
}

fn alt(key: Str) -> Text { "{escape}{key}" }

fn paste(text: Str) -> Text { "\x1b[200~{text}\x1b[201~" }

fn Terminal.press(self, keys: Str) { @connection.add(keys.bytes) }

fn Terminal.wait_for(edit self, text: Str) {
  while not @screen.frame(0).text().contains(text) {
    output = tasks.limit_waits(10s, () => @connection.next()) catch _ { none }
    _ = @screen.push(output else panic("it didn't show {text}, but {@screen.frame(0).text()}"))
  }
}

fn Terminal.expect_within_a_second(edit self, keys: Str, text: Str) {
  start = Clock.monotonic()
  @press(keys)
  @wait_for(text)
  if Clock.monotonic() - start > 1s { panic("it took more than a second to show {text}") }
}

// Enters the line, ends the typing, opens the problem's replay and goes as far on as End does.
fn Terminal.add_and_replay(self, line: Str) { @press("{paste(line)}\r\r\r{end}") }

fn Terminal.leave_replay(edit self) {
  @press(escape)
  @wait_for("Child wrote")
}

// The program can't end while the terminal's buffer is full.
fn Terminal.read_to_end(self) {
  while tasks.limit_waits(10s, () => @connection.next()) is not none {}
}
