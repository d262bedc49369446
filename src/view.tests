import ./fake_screen {
  Screen, down, end, erase_line, escape, home, left, panel_rows, paste, right, squeezed, up,
}
import ./habit { Habit }
import ./helpers { entry_of }

fn screen_after(keys: Str) -> Text {
  var screen = Screen {}
  screen.press(keys)
}

fn has_row(screen: Str, words: Str) -> Bool {
  screen.lines().any(line => squeezed(line).contains(words))
}

// A replay's line with the step number, above the help for the keys.
fn status_of(screen: Str) -> Text { squeezed(screen.lines().last_items(2)[0]) }

test "the first screen says what to type" { expect screen_after("").contains("503 - 278 = 375") }

test "problems are typed one after another, and marked" {
  screen = screen_after("52-38=26\r17/5=3r2\r6x7=41\r70-19=69\r")
  expect has_row(screen, "1 52 − 38 26 14 ✗ 1 habit fits")
  expect has_row(screen, "2 17 ÷ 5 3 r 2 3 r 2 ✓ right")
  expect has_row(screen, "3 6 × 7 41 42 ✗ no habit fits")
  expect has_row(screen, "4 70 − 19 69 51 ✗ 2 habits fit")
}

test "the screen says how many problems each habit explains" {
  screen = screen_after("s")
  expect screen.contains("Takes the smaller digit from the larger")
  expect screen.contains("explains 3 of 8 problems: #1 #2 #3")
  expect screen.contains("explains 2 of 8 problems: #5 #6")
  expect screen.contains("explains 1 of 8 problems: #7")
}

test "a right answer that speaks against a habit is named" {
  expect screen_after("52-38=26\r61-47=14\r")
    .contains("explains 1 of 2 problems: #1, but would have spoiled #2")
}

test "a 0 that the child wrote isn't blamed on a habit that leaves it out" {
  screen = screen_after("80/4=02\r17/5=3r0\r")
  expect has_row(screen, "1 80 ÷ 4 02 20 ✗ 1 habit fits")
  expect has_row(screen, "2 17 ÷ 5 3 r 0 3 r 2 ✗ no habit fits")
  expect screen.contains("Writes the quotient from right to left") and not screen.contains("Leaves")
}

test "zeros at the front of a remainder are shown, and don't change its mark" {
  screen = screen_after("619 / 6 = 13 r 01\r17 / 5 = 3 r 02\r17 / 5 = 3 r 00\r")
  expect panel_rows(screen, "Homework")[1..] == [
    "1 619 ÷ 6 13 r 01 103 r 1 ✗ 1 habit fits",
    "2 17 ÷ 5 3 r 02 3 r 2 ✓ right",
    "3 17 ÷ 5 3 r 00 3 r 2 ✗ no habit fits",
  ]
  expect suggestion_rows(screen)
    == ["Leaves 0s out of the quotient", "explains 1 of 3 problems: #1"]
}

test "a child's answer is cut short after 15 characters, but is marked and replayed whole" {
  var screen = Screen {}
  _ = screen.press("99999999 x 9999999 = 999999890000001\r")
  _ = screen.press("99999999 x 99999999 = 9999999800000001\r")
  list = screen.press("99999999 x 99999999 = 9999999800000002\r")
  expect panel_rows(list, "Homework")[1..] == [
    "1 99999999 × 9999999 999999890000001 999999890000001 ✓ right",
    "2 99999999 × 99999999 99999998000000… 9999999800000001 ✓ right",
    "3 99999999 × 99999999 99999998000000… 9999999800000001 ✗ no habit fits",
  ]
  expect screen.press("\r\r").contains("Your child wrote 9999999800000002.")
}

test "a right answer is cut short after 16 characters" {
  expect has_row(screen_after("999999999 x 99999999 = 1\r"), " 1 999999989000000… ✗")
}

test "it says so when there's no habit to suggest" {
  expect screen_after("6x7=42\r").contains("Every answer is right.")
  expect screen_after("6x7=41\r").contains("None that this program knows.")
}

test "a refused line stays, with its reason, until it's corrected" {
  var screen = Screen {}
  expect screen.press("12-3\r").contains("Add = and the answer")
  expect not screen.press("=").contains("Add = and the answer")
  expect has_row(screen.press("9\r"), "1 12 − 3 9 9 ✓ right")
}

test "letters are typed while a line is open, and are commands after it" {
  var screen = Screen {}
  _ = screen.press("6x7=42\rqd")
  expect screen.app.entries.size == 1 and not screen.session.has_quit()
  _ = screen.press(each(escape, "{erase_line}\r"))
  _ = screen.press("dq")
  expect screen.app.entries.is_empty() and screen.session.has_quit()
}

test "a line with nothing but spaces ends the typing" {
  expect not screen_after("a{each(" ", "\u{a0}")}\r").contains("Add a problem")
}

test "a problem can be changed, and the habits follow" {
  screen = screen_after("s{down}e\x7f\x7f\x7f465\r")
  expect has_row(screen, "2 857 − 392 465 465 ✓ right")
  expect screen.contains("explains 2 of 8 problems: #1 #3, but would have spoiled #2")
}

test "a change that's given up leaves the problem alone" {
  expect has_row(screen_after("se99{escape}"), "1 52 − 38 26 14")
}

test "deleting the last problem selects the one above" {
  var screen = Screen {}
  _ = screen.press("1x1=1\r2x2=4\r3x3=9\r\rdd")
  expect screen.app.entries.map(entry => "{entry.problem}") == ["1 × 1"]
}

test "the workings step side by side, and stop where they part" {
  screen = screen_after("s{down}\r{right.repeat(10)}")
  expect screen.contains("#2  857 − 392    Your child wrote 545.")
  expect screen.contains("Takes the smaller digit from the larger: explains 3 of 8 problems")
  expect has_row(screen, "│ 7 15 ││ │")
  expect has_row(screen, "│ 5 ││ 4 5 │")
  expect has_row(screen, "Borrow from the hundreds: 8 becomes ││ Tens: turn it around instead")
  expect screen.contains("Step 4 of 7. The workings part here.")
}

test "only c goes past the parting, to the child's answer" {
  var screen = Screen {}
  expect screen.press("s{down}\rc").contains("Step 1 of 7.")
  expect screen.press("{end}{end}{right}\r").contains("Step 4 of 7.")
  last = screen.press("c{end}")
  expect has_row(last, "So 857 − 392 = 465. ││ That gives 545.")
  expect last.contains("They parted at step 4.")
  expect screen.press(left).contains("Step 6 of 7.")
  expect screen.press(home).contains("Step 1 of 7.")
}

test "dividing each digit parts at the 0 over a first digit that's too small" {
  var screen = Screen {}
  parted = screen.press("176/2={each("33", "033")}\r\r\r{end}")
  expect parted.contains("Divides each digit, ignoring all that's left: explains 1 of 1 problem")
  expect parted.contains("Step 2 of 10. The workings part here.")
  expect has_row(parted, "│ ││ 0 │")

  last = screen.press("c{end}")
  expect has_row(last, "│ 8 8 ││ 0 3 3 │") and last.contains("gives 33.")
}

test "leaving a 0 as 10 parts at the borrow that leaves it, and then writes it whole" {
  var screen = Screen {}
  parted = screen.press("503-7=4106\r\r\r{end}")
  expect parted.contains("Leaves 0s as 10s when borrowing across them: explains 1 of 1 problem")
  expect parted.contains("Step 4 of 8. The workings part here.")
  expect has_row(parted, "│ 4 9 13 ││ 4 10 13 │")

  last = screen.press("c{end}")
  expect has_row(last, "│ 4 9 6 ││ 4 1 0 6 │") and last.contains("That gives 4106.")
}

test "Tab goes through the habits that fit, and then the right way alone" {
  var screen = Screen {}
  expect screen.press("70-19=69\r\r\r").contains("Takes the smaller digit from the larger")
  second = screen.press("\t")
  expect second.contains("Copies the bottom digit") and second.contains("(2 of 2 that fit)")
  alone = screen.press("\t{end}")
  expect alone.contains("So 70 − 19 = 51.") and not alone.contains("With the habit")
  expect screen.press("\t").contains("(1 of 2 that fit)")
}

test "Tab keeps the step, but a replay that's opened again starts afresh" {
  var screen = Screen {}
  first = screen.press("1003 - 5 = 1008\r\r\r{end}")
  expect first.contains("Borrows without reducing the next column")
  expect first.contains("Step 3 of 10. The workings part here.")

  second = screen.press("\t")
  expect second.contains("Borrows from a 0 and changes nothing")
  expect second.contains("Step 3 of 10. The workings part here.") and has_row(second, "││ 13 │")

  alone = screen.press("\t")
  expect alone.contains("the right way by itself") and status_of(alone) == "Step 3 of 10."

  _ = screen.press(escape)
  reopened = screen.press("\r")
  expect reopened.contains("Borrows without reducing the next column")
  expect status_of(reopened) == "Step 1 of 10."
}

test "stepping goes on from the step that Tab kept" {
  var screen = Screen {}
  second = screen.press("80 / 4 = 2\r\r\r{right.repeat(4)}\t")
  expect second.contains("Leaves off a 0 at the end of the quotient")
  expect status_of(second) == "Step 5 of 7."
  expect status_of(screen.press(left)) == "Step 4 of 7."
}

test "Tab keeps the step all the way round the pairs" {
  var screen = Screen {}
  first = screen.press("5203 - 1768 = 4445\r\r\r{right}")
  expect first.contains("(1 of 2 that fit)") and status_of(first) == "Step 2 of 11."
  second = screen.press("\t")
  expect second.contains("(2 of 2 that fit)") and status_of(second) == "Step 2 of 12."
  alone = screen.press("\t")
  expect alone.contains("the right way by itself") and status_of(alone) == "Step 2 of 11."
  expect screen.press("\t") == first
}

test "Tab shows the last step of a replay that has too few" {
  var screen = Screen {}
  expect screen.press("503 - 278 = 335\r\r\r{end}c{end}").contains("Step 9 of 9.")
  alone = screen.press("\t")
  expect alone.contains("the right way by itself") and alone.contains("So 503 − 278 = 225.")
  expect status_of(alone) == "Step 8 of 8."
  expect status_of(screen.press(left)) == "Step 7 of 8."
}

test "Tab stops at an earlier parting, and doesn't remember the step that it came from" {
  var screen = Screen {}
  third = screen.press("80 / 4 = 2\r\r\r{right.repeat(4)}\t\t")
  expect third.contains("Writes the quotient from right to left")
  expect status_of(third) == "Step 2 of 7. The workings part here."
  expect status_of(screen.press("\t")) == "Step 2 of 7."
  expect status_of(screen.press("\t")) == "Step 2 of 7."
}

test "Tab passes no parting, even after c for another habit, or from the right way alone" {
  keys = each("{end}c\t", "\t\t{end}\t")
  expect status_of(screen_after("1003 - 5 = 1008\r\r\r{keys}"))
    == "Step 3 of 10. The workings part here."
}

test "Tab pauses the playing" {
  var screen = Screen {}
  alone = screen.press("47 x 36 = 363\r\r\r \t")
  expect alone.contains("the right way by itself") and status_of(alone) == "Step 2 of 13."
  expect screen.wait(5) == alone
}

test "Tab drops scrolling by hand, and draws what stepping there would, highlights and all" {
  opening = "9{"0".repeat(40)}52-38=9{"0".repeat(40)}26\r\r\r"
  var tabbed = Screen {}, stepped = Screen {}
  unscrolled = tabbed.press("{opening}{right}{right}")
  expect tabbed.press("<") != unscrolled

  _ = tabbed.press("\t")
  _ = stepped.press("{opening}\t{right}{right}")
  expect tabbed.frame().runs() == stepped.frame().runs()
}

test "Tab does nothing if no habit or pair fits" {
  var screen = Screen {}
  shown = screen.press("68 - 25 = 43\r\r\r{right}")
  expect status_of(shown) == "Step 2 of 4." and screen.press("\t") == shown
}

const carry_title = "Forgets to add the carry"
const rows_title = "Doesn't move later rows to the left"

// What can be seen of the list of habits.
fn suggestion_rows(screen: Str) -> List<Text> { panel_rows(screen, "Habits") }

test "a pair is one item, and its replay has one paper on which both habits act" {
  var screen = Screen {}
  list = screen.press("47 x 36 = 363\r")
  expect has_row(list, "1 47 × 36 363 1692 ✗ 1 pair fits")
  expect suggestion_rows(list) == [carry_title, "+ {rows_title}", "explains 1 of 1 problem: #1"]

  parted = screen.press("\r\r{end}{right}")
  expect parted.lines()[1..3].map(line => squeezed(line))
    == [carry_title, "+ {rows_title}: explains 1 of 1 problem"]
  expect parted.contains("╭ With both habits ─")
  expect parted.contains("Step 4 of 13. The workings part here.")
  expect has_row(parted, "││ 6 × 4 = 24, and the carried 4 is")

  last = screen.press("c{end}")
  expect has_row(last, "││ 2 4 2 │") and has_row(last, "││ + 1 2 1 │")
  expect has_row(last, "││ 3 6 3 │") and last.contains("That gives 363.")
}

test "a pair takes in what single habits explain too, until it's no longer needed" {
  var screen = Screen {}
  list = screen.press("47x6=242\r21x34=147\r47x36=363\r58x7=406\r\r")
  expect panel_rows(list, "Homework")[1..] == [
    "1 47 × 6 242 282 ✗ 1 habit fits",
    "2 21 × 34 147 714 ✗ 1 habit fits",
    "3 47 × 36 363 1692 ✗ 1 pair fits",
    "4 58 × 7 406 406 ✓ right",
  ]
  expect suggestion_rows(list) == [
    carry_title,
    "+ {rows_title}",
    "explains 3 of 4 problems: #1 #2 #3, but would have spoiled #4",
    rows_title,
    "explains 1 of 4 problems: #2",
    carry_title,
    "explains 1 of 4 problems: #1, but would have spoiled #4",
  ]

  expect screen.press("{up.repeat(3)}\r").contains("With both habits (1 of 2 that fit)")
  second = screen.press("\t")
  expect second.contains("{carry_title}: explains 1 of 4")
    and second.contains("With the habit (2 of")
  expect screen.press("\t").contains("This is the right way by itself.")

  _ = screen.press(escape)
  expect suggestion_rows(screen.press("{down}{down}d")) == [
    rows_title,
    "explains 1 of 3 problems: #2",
    carry_title,
    "explains 1 of 3 problems: #1, but would have spoiled #3",
  ]
  for key in [up, up] {
    expect screen.press("{key}\r").contains("╭ With the habit ─")
    expect screen.press("\t").contains("This is the right way by itself.")
    _ = screen.press(escape)
  }
}

test "a habit comes before a pair that explains as much" {
  expect suggestion_rows(screen_after("47x36=363\r503-278=375\r")) == [
    "Takes the smaller digit from the larger",
    "explains 1 of 2 problems: #2",
    carry_title,
    "+ {rows_title}",
    "explains 1 of 2 problems: #1",
  ]
}

test "two pairs may fit one answer" {
  screen = screen_after("5203-1768=4445\r")
  expect has_row(screen, "1 5203 − 1768 4445 3435 ✗ 2 pairs fit")
  expect suggestion_rows(screen) == [
    "Borrows without reducing the next column",
    "+ Leaves 0s as 10s when borrowing across them",
    "explains 1 of 1 problem: #1",
    "Borrows without reducing the next column",
    "+ Jumps over 0s to borrow, leaving them as 0",
    "explains 1 of 1 problem: #1",
  ]
}

test "an answer that no pair explains either is marked as before" {
  expect screen_after("{each("177/2=83r0", "98x9=997")}\r").contains("✗ no habit fits")
}

test "the longest titles and a long count can be read whole at 80 by 24" {
  var screen = Screen {}
  expect Habit.all.all(habit => habit.title.size <= Habit.divides_each_digit.title.size)
  screen.app.entries = List.filled(100, entry_of("1416 / 2 = 23"))
  titles = "Leaves 0s out of the quotient + Divides each digit, ignoring all that's left"
  expect suggestion_rows(screen.text())
    .join(" ")
    .starts_with("{titles} explains 100 of 100 problems")
  expect squeezed(screen.press("\r")).contains("{titles}: explains 100 of 100 problems")
}

const smaller_title = "Takes the smaller digit from the larger"

test "adding a problem shows the habits from the likeliest" {
  var screen = Screen {}
  _ = screen.press("1003 - 5 = 1008\r80 / 4 = 2\r\r\t{end}")
  for keys in ["52 - 38 = 26\r857 - 392 = 545\r", each("\r", escape)] {
    expect suggestion_rows(screen.press(keys))[..2]
      == [smaller_title, "explains 2 of 4 problems: #3 #4"]
  }
}

test "changing or deleting a problem shows the habits from the likeliest" {
  var screen = Screen {}
  _ = screen.press("1003 - 5 = 1008\r80 / 4 = 2\r68 - 25 = 43\r\r\t{end}")
  expect suggestion_rows(screen.press("e{erase_line}52 - 38 = 26\r"))[0] == smaller_title
  expect suggestion_rows(screen.press(end))[0] != smaller_title
  expect suggestion_rows(screen.press("d"))[..2]
    == ["Borrows without reducing the next column", "explains 1 of 2 problems: #1"]
  expect screen.session.focused_name() == "habits"
}

test "a change that leaves the problem the same still shows the habits from the likeliest" {
  var screen = Screen {}
  scrolled = screen.press("1003 - 5 = 1008\r80 / 4 = 2\r\r\t{end}")
  expect suggestion_rows(scrolled)[0] == "Borrows from a 0 and changes nothing"
  changed = screen.press("e\r")
  expect panel_rows(changed, "Homework") == panel_rows(scrolled, "Homework")
  expect suggestion_rows(changed)[0] == "Borrows without reducing the next column"
}

test "a line that's refused leaves the habits where they were scrolled to" {
  var screen = Screen {}
  _ = screen.press("1003 - 5 = 1008\r80 / 4 = 2\r\r\t{end}")
  expect screen.press("5 / 0 = 1\r").contains("Nothing can be divided by 0.")
  expect suggestion_rows(screen.press(escape))[0] == "Borrows from a 0 and changes nothing"
}

test "an answer that no habit explains gets the right working alone" {
  (line, verdict) = each(("6x7=42", "That's right."), ("6x7=41", "no known habit"))
  screen = screen_after("{line}\r\r\r\t{end}")
  expect screen.contains(verdict) and screen.contains("So 6 × 7 = 42.")
  expect not screen.contains("With the habit")
}

test "Esc goes back to the list, where the same problem is selected" {
  var screen = Screen {}
  _ = screen.press("s{down}\r{escape}")
  _ = screen.press(down)
  expect ui.highlighted_text(screen.frame()).contains("503 − 278")
}

test "Space plays a step every two seconds, as far as the parting" {
  var screen = Screen {}
  expect screen.press("s{down}\r ").contains("Step 2 of 7.")
  expect screen.wait(1).contains("Step 2 of 7.")
  expect screen.wait(1).contains("Step 3 of 7.")
  expect screen.wait(60).contains("Step 4 of 7. The workings part here.")
  expect screen.press("  ").contains("Step 4 of 7.")

  _ = screen.press("c ")
  expect screen.wait(60).contains("Step 7 of 7.")
}

test "Space or a step by hand pauses the playing" {
  (key, position) = each((" ", "Step 2 of"), (left, "Step 1 of"), (right, "Step 3 of"))
  var screen = Screen {}
  _ = screen.press("s{down}\r {key}")
  expect screen.wait(60).contains(position)
}

test "a tall working scrolls to its latest step, below the problem" {
  var screen = Screen {}
  expect screen.press("98765432/7=14109347\r\r\r").contains("↓")
  parted = screen.press(end)
  expect has_row(parted, "7 │ 9 8 7 6 5 4 3 2") and has_row(parted, "− 4 9")
  expect parted.contains("↑") and not parted.contains("↓")
  expect parted.contains("the remainder is 3.")

  // Scrolling stops at the top, so one press of Down moves it again.
  expect not screen.press(up.repeat(50)).contains("↑")
  expect screen.press(down).contains("↑")
  expect has_row(screen.press(left), "− 4 9")
}

test "a wide working scrolls sideways" {
  var screen = Screen {}
  start = screen.press("9{"0".repeat(40)}7-5=1\r\r\r")
  expect has_row(start, "0 0 7 │") and start.contains("│<")
  scrolled = screen.press("<<")
  expect has_row(scrolled, "│ 9 0 0") and has_row(scrolled, ">│")
  expect screen.press(">>") == start
}

test "a step's words fit at 8 digits times 8, and may be cut at 9 times 9" {
  (line, first_cut) = each(
    ("99999999 x 99999999 = 8765432145678901", none),
    ("999999999 x 999999999 = 876543210345678901", some(98)),
  )
  var screen = Screen {}, cut = List<Int>()
  expect screen.press("{line}\r\r\r").contains("With")
  while screen.app.viewing is some(viewing) and viewing.replay.at < viewing.replay.last() {
    (step, key) = (viewing.replay.at + 2, if viewing.replay.is_at_parting() { "c" } else { right })
    if screen.press(key).cut_text("╭").1?.contains("…") == true { cut.push(step) }
  }

  expect cut.first() == first_cut
}

test "the digit that a step writes is in sight" {
  var screen = Screen {}
  line = each("70000000000000003-29=1", "987654321987654321987654321987654321x98765432198=1")
  screen.session.resize((40, 24))
  _ = screen.press("{line}\r\r\r")
  while screen.app.viewing is some(viewing) and viewing.replay.can_advance() {
    writes = viewing.replay.right[viewing.replay.at + 1].marks.any(mark => mark.ink == :plain)
    _ = screen.press(right)
    expect not writes or not ui.highlighted_text(screen.frame()).is_blank()
  }
}

test "the last step shows the whole answer, if there's room for it" {
  (line, answer) = each(
    ("697127x90256=217191606412", "6 2 9 1 9 8 9 4 5 1 2"),
    ("89750001/33097=2711", "2 7 1 1 r 2 4 0 3 4"),
  )
  expect has_row(screen_after("{line}\r\r\r{end}c{end}"), answer)
}

test "the digit of the quotient at which the workings part is in sight on a short screen" {
  var screen = Screen { session: ui.Session.new((60, 14)) }
  expect has_row(screen.press("7502/3=25r2\r\r\r{end}"), "│ 2 5 0 ││")
}

test "a replay keeps its place while the terminal shrinks and grows again" {
  var screen = Screen {}
  _ = screen.press("857 - 392 = 545\r\r\r{end}")
  parted = screen.frame().runs()
  screen.session.resize((40, 12))
  expect has_row(screen.text(), "Step 4 of 7. The workings part here.")
  screen.session.resize((80, 24))
  expect screen.frame().runs() == parted
}

test "a screen of any size can be drawn" (columns: u8, rows: u8) {
  var screen = Screen { session: ui.Session.new((columns % 100, rows % 30)) }
  for keys in ["", "s", "1\r", escape, "\r", end, "{down}>"] { _ = screen.press(keys) }
  expect screen.app.viewing is not none
}

test "no keys or clicks lose the selection" (choices: List<u8>) {
  var screen = Screen {}
  _ = screen.press("s")
  for choice in choices.first_items(40) {
    events = screen.session.active_events()
    screen.session.send_event(events[choice % events.size])
    _ = screen.frame()
    expect screen.app.selected < max(screen.app.entries.size, 1)
  }
}

test "a paste starts a new problem, and its letters aren't commands" {
  var screen = Screen {}
  expect screen.press("s" + paste("17 / 5 = 3 r 2 dq\n")).contains("17 / 5 = 3 r 2 dq")
  expect screen.app.entries.size == 8 and not screen.session.has_quit()
}

test "a paste of two problems is joined into one line, and refused until one is deleted" {
  var screen = Screen {}
  refused = screen.press(paste("52 - 38 = 26\n47 x 36 = 1452") + "\r")
  expect panel_rows(refused, "Add") == [
    "52 - 38 = 26 47 x 36 = 1452",
    "Use whole numbers only: two for the problem, and one for the answer.",
  ]
  expect screen.app.entries.is_empty()
  expect panel_rows(screen.press("{"\x7f".repeat(15)}\r"), "Homework")[1..]
    == ["1 52 − 38 26 14 ✗ 1 habit fits"]
}
