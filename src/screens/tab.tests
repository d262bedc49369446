// Tab in a replay, which changes the habit or pair beside the right way.
import /src/fake_screen { Screen, end, escape, has_row, left, right, screen_after, status_of }

test "Tab goes through the habits that fit, and then the right way alone" {
  var screen = Screen {}
  expect screen.press("70-19=69\r\r\r").contains("Takes the smaller digit from the larger")
  second = screen.press("\t")
  expect second.contains("Copies the bottom digit") and second.contains("(2 of 2 that fit)")
  alone = screen.press("\t{end}")
  expect alone.contains("So 70 − 19 = 51.") and not alone.contains("With the habit")
  expect screen.press("\t").contains("(1 of 2 that fit)")
}

test "Tab keeps the step, but a replay that's opened again starts afresh" {
  var screen = Screen {}
  first = screen.press("1003 - 5 = 1008\r\r\r{end}")
  expect first.contains("Borrows without reducing the next column")
  expect first.contains("Step 3 of 10. The workings part here.")

  second = screen.press("\t")
  expect second.contains("Borrows from a 0 and changes nothing")
  expect second.contains("Step 3 of 10. The workings part here.") and has_row(second, "││ 13 │")

  alone = screen.press("\t")
  expect alone.contains("the right way by itself") and status_of(alone) == "Step 3 of 10."

  _ = screen.press(escape)
  reopened = screen.press("\r")
  expect reopened.contains("Borrows without reducing the next column")
  expect status_of(reopened) == "Step 1 of 10."
}

test "stepping goes on from the step that Tab kept" {
  var screen = Screen {}
  second = screen.press("80 / 4 = 2\r\r\r{right.repeat(4)}\t")
  expect second.contains("Leaves off a 0 at the end of the quotient")
  expect status_of(second) == "Step 5 of 7."
  expect status_of(screen.press(left)) == "Step 4 of 7."
}

test "Tab keeps the step all the way round the pairs" {
  var screen = Screen {}
  first = screen.press("5203 - 1768 = 4445\r\r\r{right}")
  expect first.contains("(1 of 2 that fit)") and status_of(first) == "Step 2 of 11."
  second = screen.press("\t")
  expect second.contains("(2 of 2 that fit)") and status_of(second) == "Step 2 of 12."
  alone = screen.press("\t")
  expect alone.contains("the right way by itself") and status_of(alone) == "Step 2 of 11."
  expect screen.press("\t") == first
}

test "Tab shows the last step of a replay that has too few" {
  var screen = Screen {}
  expect screen.press("503 - 278 = 335\r\r\r{end}c{end}").contains("Step 9 of 9.")
  alone = screen.press("\t")
  expect alone.contains("the right way by itself") and alone.contains("So 503 − 278 = 225.")
  expect status_of(alone) == "Step 8 of 8."
  expect status_of(screen.press(left)) == "Step 7 of 8."
}

test "Tab stops at an earlier parting, and doesn't remember the step that it came from" {
  var screen = Screen {}
  third = screen.press("80 / 4 = 2\r\r\r{right.repeat(4)}\t\t")
  expect third.contains("Writes the quotient from right to left")
  expect status_of(third) == "Step 2 of 7. The workings part here."
  expect status_of(screen.press("\t")) == "Step 2 of 7."
  expect status_of(screen.press("\t")) == "Step 2 of 7."
}

test "Tab passes no parting, even after c for another habit, or from the right way alone" {
  keys = each("{end}c\t", "\t\t{end}\t")
  expect status_of(screen_after("1003 - 5 = 1008\r\r\r{keys}"))
    == "Step 3 of 10. The workings part here."
}

test "Tab pauses the playing" {
  var screen = Screen {}
  alone = screen.press("47 x 36 = 363\r\r\r \t")
  expect alone.contains("the right way by itself") and status_of(alone) == "Step 2 of 13."
  expect screen.wait(5) == alone
}

test "Tab drops scrolling by hand, and draws what stepping there would, highlights and all" {
  opening = "9{"0".repeat(40)}52-38=9{"0".repeat(40)}26\r\r\r"
  var tabbed = Screen {}, stepped = Screen {}
  unscrolled = tabbed.press("{opening}{right}{right}")
  expect tabbed.press("<") != unscrolled

  _ = tabbed.press("\t")
  _ = stepped.press("{opening}\t{right}{right}")
  expect tabbed.frame().runs() == stepped.frame().runs()
}

test "Tab does nothing if no habit or pair fits" {
  var screen = Screen {}
  shown = screen.press("68 - 25 = 43\r\r\r{right}")
  expect status_of(shown) == "Step 2 of 4." and screen.press("\t") == shown
}
