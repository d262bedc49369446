// When the list of habits goes back to its top.
import /src/fake_screen { Screen, end, erase_line, escape, panel_rows, suggestion_rows }

const smaller_title = "Takes the smaller digit from the larger"

test "adding a problem shows the habits from the likeliest" {
  var screen = Screen {}
  _ = screen.press("1003 - 5 = 1008\r80 / 4 = 2\r\r\t{end}")
  for keys in ["52 - 38 = 26\r857 - 392 = 545\r", each("\r", escape)] {
    expect suggestion_rows(screen.press(keys))[..2]
      == [smaller_title, "explains 2 of 4 problems: #3 #4"]
  }
}

test "changing or deleting a problem shows the habits from the likeliest" {
  var screen = Screen {}
  _ = screen.press("1003 - 5 = 1008\r80 / 4 = 2\r68 - 25 = 43\r\r\t{end}")
  expect suggestion_rows(screen.press("e{erase_line}52 - 38 = 26\r"))[0] == smaller_title
  expect suggestion_rows(screen.press(end))[0] != smaller_title
  expect suggestion_rows(screen.press("d"))[..2]
    == ["Borrows without reducing the next column", "explains 1 of 2 problems: #1"]
  expect screen.session.focused_name() == "habits"
}

test "a change that leaves the problem the same still shows the habits from the likeliest" {
  var screen = Screen {}
  scrolled = screen.press("1003 - 5 = 1008\r80 / 4 = 2\r\r\t{end}")
  expect suggestion_rows(scrolled)[0] == "Borrows from a 0 and changes nothing"
  changed = screen.press("e\r")
  expect panel_rows(changed, "Homework") == panel_rows(scrolled, "Homework")
  expect suggestion_rows(changed)[0] == "Borrows without reducing the next column"
}

test "a line that's refused leaves the habits where they were scrolled to" {
  var screen = Screen {}
  _ = screen.press("1003 - 5 = 1008\r80 / 4 = 2\r\r\t{end}")
  expect screen.press("5 / 0 = 1\r").contains("Nothing can be divided by 0.")
  expect suggestion_rows(screen.press(escape))[0] == "Borrows from a 0 and changes nothing"
}
