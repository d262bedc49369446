// What's in sight of a working that doesn't fit.
import extra/term_ui as ui
import /src/fake_screen {
  Screen, down, end, has_row, left, part_of_line, right, screen_after, squeezed, up,
}

// The first row under the problem, on each side of a division's replay at 80 by 24.
fn rows_under_problem(screen: Str) -> List<Text> {
  [2, 42].map(from => squeezed(part_of_line(screen.lines()[6], from, 36)))
}

test "a tall working scrolls to its latest step, below the problem" {
  var screen = Screen {}
  expect screen.press("98765432/7=14109347\r\r\r").contains("↓")
  parted = screen.press(end)
  expect has_row(parted, "7 │ 9 8 7 6 5 4 3 2") and has_row(parted, "− 4 9")
  expect parted.contains("↑") and not parted.contains("↓")
  expect parted.contains("the remainder is 3.")

  // Scrolling stops at the top, so one press of Down moves it again.
  expect not screen.press(up.repeat(50)).contains("↑")
  expect screen.press(down).contains("↑")
  expect has_row(screen.press(left), "− 4 9")
}

test "a wide working scrolls sideways" {
  var screen = Screen {}
  start = screen.press("9{"0".repeat(40)}7-5=1\r\r\r")
  expect has_row(start, "0 0 7 │") and start.contains("│<")
  scrolled = screen.press("<<")
  expect has_row(scrolled, "│ 9 0 0") and has_row(scrolled, ">│")
  expect screen.press(">>") == start
}

test "each side scrolls from where it stands, and stops at its own edge" {
  var screen = Screen {}
  start = screen.press("987654 / 7 = 111000\r\r\r{end}c{end}{left}")
  expect start.contains("Step 23 of 24.") and rows_under_problem(start) == ["− 2 8", "− 7"]
  expect screen.press(">") == start
  expect rows_under_problem(screen.press(up)) == ["2 8", "− 7"]
  expect rows_under_problem(screen.press(down)) == ["− 2 8", "──"]
  expect rows_under_problem(screen.press(down)) == ["− 2 8", "2 8"]
  expect screen.frame().runs()[6].any(run => run.style.strike and run.text == "2")
}

test "the digit that a step writes is in sight" {
  var screen = Screen {}
  line = each("70000000000000003-29=1", "987654321987654321987654321987654321x98765432198=1")
  screen.session.resize((40, 24))
  _ = screen.press("{line}\r\r\r")
  while screen.app.viewing is some(viewing) and viewing.replay.can_advance() {
    writes = viewing.replay.right[viewing.replay.at + 1].marks.any(mark => mark.ink == :plain)
    _ = screen.press(right)
    expect not writes or not ui.highlighted_text(screen.frame()).is_blank()
  }
}

test "the last step shows the whole answer, if there's room for it" {
  (line, answer) = each(
    ("697127x90256=217191606412", "6 2 9 1 9 8 9 4 5 1 2"),
    ("89750001/33097=2711", "2 7 1 1 r 2 4 0 3 4"),
  )
  expect has_row(screen_after("{line}\r\r\r{end}c{end}"), answer)
}

test "the digit of the quotient at which the workings part is in sight on a short screen" {
  var screen = Screen { session: ui.Session.new((60, 14)) }
  expect has_row(screen.press("7502/3=25r2\r\r\r{end}"), "│ 2 5 0 ││")
}

test "a step's words fit at 8 digits times 8, and may be cut at 9 times 9" {
  (line, first_cut) = each(
    ("99999999 x 99999999 = 8765432145678901", none),
    ("999999999 x 999999999 = 876543210345678901", some(98)),
  )
  var screen = Screen {}, cut = List<Int>()
  expect screen.press("{line}\r\r\r").contains("With")
  while screen.app.viewing is some(viewing) and viewing.replay.at < viewing.replay.last() {
    (step, key) = (viewing.replay.at + 2, if viewing.replay.is_at_parting() { "c" } else { right })
    if screen.press(key).cut_text("╭").1?.contains("…") == true { cut.push(step) }
  }

  expect cut.first() == first_cut
}
