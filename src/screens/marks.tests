// The list's marks, and the habits that it suggests.
import /src/fake_screen { Screen, has_row, panel_rows, screen_after, suggestion_rows }

test "problems are typed one after another, and marked" {
  screen = screen_after("52-38=26\r17/5=3r2\r6x7=41\r70-19=69\r")
  expect has_row(screen, "1 52 − 38 26 14 ✗ 1 habit fits")
  expect has_row(screen, "2 17 ÷ 5 3 r 2 3 r 2 ✓ right")
  expect has_row(screen, "3 6 × 7 41 42 ✗ no habit fits")
  expect has_row(screen, "4 70 − 19 69 51 ✗ 2 habits fit")
}

test "the screen says how many problems each habit explains" {
  screen = screen_after("s")
  expect screen.contains("Takes the smaller digit from the larger")
  expect screen.contains("explains 3 of 8 problems: #1 #2 #3")
  expect screen.contains("explains 2 of 8 problems: #5 #6")
  expect screen.contains("explains 1 of 8 problems: #7")
}

test "a right answer that speaks against a habit is named" {
  expect screen_after("52-38=26\r61-47=14\r")
    .contains("explains 1 of 2 problems: #1, but would have spoiled #2")
}

test "it says so when there's no habit to suggest" {
  expect screen_after("6x7=42\r").contains("Every answer is right.")
  expect screen_after("6x7=41\r").contains("None that this program knows.")
}

test "a 0 that the child wrote isn't blamed on a habit that leaves it out" {
  screen = screen_after("80/4=02\r17/5=3r0\r")
  expect has_row(screen, "1 80 ÷ 4 02 20 ✗ 1 habit fits")
  expect has_row(screen, "2 17 ÷ 5 3 r 0 3 r 2 ✗ no habit fits")
  expect screen.contains("Writes the quotient from right to left") and not screen.contains("Leaves")
}

test "zeros at the front of a remainder are shown, and don't change its mark" {
  screen = screen_after("619 / 6 = 13 r 01\r17 / 5 = 3 r 02\r17 / 5 = 3 r 00\r")
  expect panel_rows(screen, "Homework")[1..] == [
    "1 619 ÷ 6 13 r 01 103 r 1 ✗ 1 habit fits",
    "2 17 ÷ 5 3 r 02 3 r 2 ✓ right",
    "3 17 ÷ 5 3 r 00 3 r 2 ✗ no habit fits",
  ]
  expect suggestion_rows(screen)
    == ["Leaves 0s out of the quotient", "explains 1 of 3 problems: #1"]
}

test "a child's answer is cut short after 15 characters, but is marked and replayed whole" {
  var screen = Screen {}
  _ = screen.press("99999999 x 9999999 = 999999890000001\r")
  _ = screen.press("99999999 x 99999999 = 9999999800000001\r")
  list = screen.press("99999999 x 99999999 = 9999999800000002\r")
  expect panel_rows(list, "Homework")[1..] == [
    "1 99999999 × 9999999 999999890000001 999999890000001 ✓ right",
    "2 99999999 × 99999999 99999998000000… 9999999800000001 ✓ right",
    "3 99999999 × 99999999 99999998000000… 9999999800000001 ✗ no habit fits",
  ]
  expect screen.press("\r\r").contains("Your child wrote 9999999800000002.")
}

test "a right answer is cut short after 16 characters" {
  expect has_row(screen_after("999999999 x 99999999 = 1\r"), " 1 999999989000000… ✗")
}
