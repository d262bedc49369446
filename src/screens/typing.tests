// Typing, pasting, changing and deleting problems.
import /src/fake_screen {
  Screen, down, erase_line, escape, has_row, panel_rows, paste, screen_after,
}

test "the first screen says what to type" { expect screen_after("").contains("503 - 278 = 375") }

test "a refused line stays, with its reason, until it's corrected" {
  var screen = Screen {}
  expect screen.press("12-3\r").contains("Add = and the answer")
  expect not screen.press("=").contains("Add = and the answer")
  expect has_row(screen.press("9\r"), "1 12 − 3 9 9 ✓ right")
}

test "letters are typed while a line is open, and are commands after it" {
  var screen = Screen {}
  _ = screen.press("6x7=42\rqd")
  expect screen.app.entries.size == 1 and not screen.session.has_quit()
  _ = screen.press(each(escape, "{erase_line}\r"))
  _ = screen.press("dq")
  expect screen.app.entries.is_empty() and screen.session.has_quit()
}

test "a line with nothing but spaces ends the typing" {
  expect not screen_after("a{each(" ", "\u{a0}")}\r").contains("Add a problem")
}

test "a paste starts a new problem, and its letters aren't commands" {
  var screen = Screen {}
  expect screen.press("s" + paste("17 / 5 = 3 r 2 dq\n")).contains("17 / 5 = 3 r 2 dq")
  expect screen.app.entries.size == 8 and not screen.session.has_quit()
}

test "a paste of two problems is joined into one line, and refused until one is deleted" {
  var screen = Screen {}
  refused = screen.press(paste("52 - 38 = 26\n47 x 36 = 1452") + "\r")
  expect panel_rows(refused, "Add") == [
    "52 - 38 = 26 47 x 36 = 1452",
    "Use whole numbers only: two for the problem, and one for the answer.",
  ]
  expect screen.app.entries.is_empty()
  expect panel_rows(screen.press("{"\x7f".repeat(15)}\r"), "Homework")[1..]
    == ["1 52 − 38 26 14 ✗ 1 habit fits"]
}

test "a problem can be changed, and the habits follow" {
  screen = screen_after("s{down}e\x7f\x7f\x7f465\r")
  expect has_row(screen, "2 857 − 392 465 465 ✓ right")
  expect screen.contains("explains 2 of 8 problems: #1 #3, but would have spoiled #2")
}

test "a change that's given up leaves the problem alone" {
  expect has_row(screen_after("se99{escape}"), "1 52 − 38 26 14")
}

test "deleting the last problem selects the one above" {
  var screen = Screen {}
  _ = screen.press("1x1=1\r2x2=4\r3x3=9\r\rdd")
  expect screen.app.entries.map(entry => "{entry.problem}") == ["1 × 1"]
}
