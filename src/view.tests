// What spans both screens. The examples for each subject are in screens/.
import ./fake_screen {
  Screen, down, end, escape, has_row, panel_rows, right, status_of, suggestion_rows, up,
}

test "the example in README.md goes from its typed lines to the parting" {
  var screen = Screen {}
  list = screen.press("503 - 278 = 375\r52 - 38 = 26\r47 x 36 = 363\r\r")
  expect panel_rows(list, "Homework")[1..] == [
    "1 503 − 278 375 225 ✗ 1 habit fits",
    "2 52 − 38 26 14 ✗ 1 habit fits",
    "3 47 × 36 363 1692 ✗ 1 pair fits",
  ]
  expect suggestion_rows(list) == [
    "Takes the smaller digit from the larger",
    "explains 2 of 3 problems: #1 #2",
    "Forgets to add the carry",
    "+ Doesn't move later rows to the left",
    "explains 1 of 3 problems: #3",
  ]

  parted = screen.press("{up}{up}\r{right}{right}")
  expect has_row(parted, "Borrow from the hundreds: 5 becomes ││ Ones: turn it around instead,")
  expect status_of(parted) == "Step 3 of 8. The workings part here."
  expect screen.press("c{end}").contains("That gives 375.")
}

test "Esc goes back to the list, where the same problem is selected" {
  var screen = Screen {}
  _ = screen.press("s{down}\r{escape}")
  _ = screen.press(down)
  expect ui.highlighted_text(screen.frame()).contains("503 − 278")
}

test "a replay keeps its place while the terminal shrinks and grows again" {
  var screen = Screen {}
  _ = screen.press("857 - 392 = 545\r\r\r{end}")
  parted = screen.frame().runs()
  screen.session.resize((40, 12))
  expect has_row(screen.text(), "Step 4 of 7. The workings part here.")
  screen.session.resize((80, 24))
  expect screen.frame().runs() == parted
}

test "a screen of any size can be drawn" (columns: u8, rows: u8) {
  var screen = Screen { session: ui.Session.new((columns % 100, rows % 30)) }
  for keys in ["", "s", "1\r", escape, "\r", end, "{down}>"] { _ = screen.press(keys) }
  expect screen.app.viewing is not none
}

test "no keys or clicks lose the selection" (choices: List<u8>) {
  var screen = Screen {}
  _ = screen.press("s")
  for choice in choices.first_items(40) {
    events = screen.session.active_events()
    screen.session.send_event(events[choice % events.size])
    _ = screen.frame()
    expect screen.app.selected < max(screen.app.entries.size, 1)
  }
}
