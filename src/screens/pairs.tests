// Pairs of habits, in the list and in a replay.
import /src/fake_screen {
  Screen, down, end, escape, has_row, panel_rows, right, screen_after, squeezed, suggestion_rows,
  up,
}
import /src/habit { Habit }
import /src/helpers { entry_of }

const carry_title = "Forgets to add the carry"
const rows_title = "Doesn't move later rows to the left"

test "a pair is one item, and its replay has one paper on which both habits act" {
  var screen = Screen {}
  list = screen.press("47 x 36 = 363\r")
  expect has_row(list, "1 47 × 36 363 1692 ✗ 1 pair fits")
  expect suggestion_rows(list) == [carry_title, "+ {rows_title}", "explains 1 of 1 problem: #1"]

  parted = screen.press("\r\r{end}{right}")
  expect parted.lines()[1..3].map(line => squeezed(line))
    == [carry_title, "+ {rows_title}: explains 1 of 1 problem"]
  expect parted.contains("╭ With both habits ─")
  expect parted.contains("Step 4 of 13. The workings part here.")
  expect has_row(parted, "││ 6 × 4 = 24, and the carried 4 is")

  last = screen.press("c{end}")
  expect has_row(last, "││ 2 4 2 │") and has_row(last, "││ + 1 2 1 │")
  expect has_row(last, "││ 3 6 3 │") and last.contains("That gives 363.")
}

test "a pair takes in what single habits explain too, until it's no longer needed" {
  var screen = Screen {}
  list = screen.press("47x6=242\r21x34=147\r47x36=363\r58x7=406\r\r")
  expect panel_rows(list, "Homework")[1..] == [
    "1 47 × 6 242 282 ✗ 1 habit fits",
    "2 21 × 34 147 714 ✗ 1 habit fits",
    "3 47 × 36 363 1692 ✗ 1 pair fits",
    "4 58 × 7 406 406 ✓ right",
  ]
  expect suggestion_rows(list) == [
    carry_title,
    "+ {rows_title}",
    "explains 3 of 4 problems: #1 #2 #3, but would have spoiled #4",
    rows_title,
    "explains 1 of 4 problems: #2",
    carry_title,
    "explains 1 of 4 problems: #1, but would have spoiled #4",
  ]

  expect screen.press("{up.repeat(3)}\r").contains("With both habits (1 of 2 that fit)")
  second = screen.press("\t")
  expect second.contains("{carry_title}: explains 1 of 4")
    and second.contains("With the habit (2 of")
  expect screen.press("\t").contains("This is the right way by itself.")

  _ = screen.press(escape)
  expect suggestion_rows(screen.press("{down}{down}d")) == [
    rows_title,
    "explains 1 of 3 problems: #2",
    carry_title,
    "explains 1 of 3 problems: #1, but would have spoiled #3",
  ]
  for key in [up, up] {
    expect screen.press("{key}\r").contains("╭ With the habit ─")
    expect screen.press("\t").contains("This is the right way by itself.")
    _ = screen.press(escape)
  }
}

test "a habit comes before a pair that explains as much" {
  expect suggestion_rows(screen_after("47x36=363\r503-278=375\r")) == [
    "Takes the smaller digit from the larger",
    "explains 1 of 2 problems: #2",
    carry_title,
    "+ {rows_title}",
    "explains 1 of 2 problems: #1",
  ]
}

test "two pairs may fit one answer" {
  screen = screen_after("5203-1768=4445\r")
  expect has_row(screen, "1 5203 − 1768 4445 3435 ✗ 2 pairs fit")
  expect suggestion_rows(screen) == [
    "Borrows without reducing the next column",
    "+ Leaves 0s as 10s when borrowing across them",
    "explains 1 of 1 problem: #1",
    "Borrows without reducing the next column",
    "+ Jumps over 0s to borrow, leaving them as 0",
    "explains 1 of 1 problem: #1",
  ]
}

test "an answer that neither a habit nor a pair explains is marked as fitting no habit" {
  expect screen_after("{each("177/2=83r0", "98x9=997")}\r").contains("✗ no habit fits")
}

test "the longest titles and a long count can be read whole at 80 by 24" {
  var screen = Screen {}
  expect Habit.all.all(habit => habit.title.size <= Habit.divides_each_digit.title.size)
  screen.app.entries = List.filled(100, entry_of("1416 / 2 = 23"))
  titles = "Leaves 0s out of the quotient + Divides each digit, ignoring all that's left"
  expect suggestion_rows(screen.text())
    .join(" ")
    .starts_with("{titles} explains 100 of 100 problems")
  expect squeezed(screen.press("\r")).contains("{titles}: explains 100 of 100 problems")
}
