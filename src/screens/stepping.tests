// Stepping through a replay, by hand or by playing it.
import /src/fake_screen { Screen, down, end, has_row, home, left, right, screen_after }

test "the workings step side by side, and stop where they part" {
  screen = screen_after("s{down}\r{right.repeat(10)}")
  expect screen.contains("#2  857 − 392    Your child wrote 545.")
  expect screen.contains("Takes the smaller digit from the larger: explains 3 of 8 problems")
  expect has_row(screen, "│ 7 15 ││ │")
  expect has_row(screen, "│ 5 ││ 4 5 │")
  expect has_row(screen, "Borrow from the hundreds: 8 becomes ││ Tens: turn it around instead")
  expect screen.contains("Step 4 of 7. The workings part here.")
}

test "only c goes past the parting, to the child's answer" {
  var screen = Screen {}
  expect screen.press("s{down}\rc").contains("Step 1 of 7.")
  expect screen.press("{end}{end}{right}\r").contains("Step 4 of 7.")
  last = screen.press("c{end}")
  expect has_row(last, "So 857 − 392 = 465. ││ That gives 545.")
  expect last.contains("They parted at step 4.")
  expect screen.press(left).contains("Step 6 of 7.")
  expect screen.press(home).contains("Step 1 of 7.")
}

test "dividing each digit parts at the 0 over a first digit that's too small" {
  var screen = Screen {}
  parted = screen.press("176/2={each("33", "033")}\r\r\r{end}")
  expect parted.contains("Divides each digit, ignoring all that's left: explains 1 of 1 problem")
  expect parted.contains("Step 2 of 10. The workings part here.")
  expect has_row(parted, "│ ││ 0 │")

  last = screen.press("c{end}")
  expect has_row(last, "│ 8 8 ││ 0 3 3 │") and last.contains("gives 33.")
}

test "leaving a 0 as 10 parts at the borrow that leaves it, and then writes it whole" {
  var screen = Screen {}
  parted = screen.press("503-7=4106\r\r\r{end}")
  expect parted.contains("Leaves 0s as 10s when borrowing across them: explains 1 of 1 problem")
  expect parted.contains("Step 4 of 8. The workings part here.")
  expect has_row(parted, "│ 4 9 13 ││ 4 10 13 │")

  last = screen.press("c{end}")
  expect has_row(last, "│ 4 9 6 ││ 4 1 0 6 │") and last.contains("That gives 4106.")
}

test "an answer that no habit explains gets the right working alone" {
  (line, verdict) = each(("6x7=42", "That's right."), ("6x7=41", "no known habit"))
  screen = screen_after("{line}\r\r\r\t{end}")
  expect screen.contains(verdict) and screen.contains("So 6 × 7 = 42.")
  expect not screen.contains("With the habit")
}

test "Space plays a step every two seconds, as far as the parting" {
  var screen = Screen {}
  expect screen.press("s{down}\r ").contains("Step 2 of 7.")
  expect screen.wait(1).contains("Step 2 of 7.")
  expect screen.wait(1).contains("Step 3 of 7.")
  expect screen.wait(60).contains("Step 4 of 7. The workings part here.")
  expect screen.press("  ").contains("Step 4 of 7.")

  _ = screen.press("c ")
  expect screen.wait(60).contains("Step 7 of 7.")
}

test "Space or a step by hand pauses the playing" {
  (key, position) = each((" ", "Step 2 of"), (left, "Step 1 of"), (right, "Step 3 of"))
  var screen = Screen {}
  _ = screen.press("s{down}\r {key}")
  expect screen.wait(60).contains(position)
}
