fn reread(line: Str) -> Text {
  (problem, answer) = read(line)
  "{problem} = {answer}"
}

test "each operation can be typed in several ways" {
  expect reread(each("503-278=375", " 503 − 278 = 375 ", "503 – 278 = 375")) == "503 − 278 = 375"
  expect reread("1,047 {each("x", "X", "*", "×")} 36 = 1,452") == "1047 × 36 = 1452"
  expect reread("17 {each("/", ":", "÷")} 5 = 3{each("r2", " R 2")}") == "17 ÷ 5 = 3 r 2"
}

test "zeros that don't change the answer are kept, but not those in the problem" {
  expect reread("0503 - 278 = 0375") == "503 − 278 = 0375"
  expect read("503 - 278 = 0375").1.answer() == read("503 - 278 = 375").1.answer()
  expect reread("15/5=3 r 0") == "15 ÷ 5 = 3 r 0"
  expect read("15/5=3 r 0").1.answer() == read("15/5=3").1.answer()
}

test "any kind of space may stand around a number" {
  space = each("\u{a0}", "\u{2009}", "\u{202f}")
  expect reread("17 ÷ 5 = 3 r 2 ".replace(" ", space)) == "17 ÷ 5 = 3 r 2"
  expect read("17 ÷ 5 ={space}") fails :no_answer
}

test "a line that can't be worked is refused, with the reason" {
  expect read(each("", "12", "12 + 3 = 15", "12 = 3 - 1")) fails :no_operator
  expect read(each("12 - 3", "12 - 3 = ")) fails :no_answer
  expect read(each("-12 - 3 = 1", "9 - 3 - 1 = 5", "9 x = 1", "9 / 2 = 4.5")) fails :not_a_number
  expect read(each("9 - 3 = -6", "9 / 2 = 4 r", "9 / 2 = r 1", "9 - 3 = 6 = 6")) fails :not_a_number
  expect read(each("9 - 3 = 6 r 1", "9 x 3 = 27 r 0")) fails :stray_remainder
  expect read(each("3 - 9 = 6", "99 - 100 = 1")) fails :below_zero
  expect read("9 / 00 = 0") fails :by_zero
}

test "the answers of the right methods read back" (a: u32, b: u16, operator: Operator) {
  (problem, _) = read("{Int(a) + b + 1} {operator.sign} {Int(b) + 1} = 0")
  right = problem.answer(:right) else panic("it got stuck")
  (same, written) = read("{problem} = {right}")
  expect (same, written.answer(), "{written}") == (problem, right, "{right}")
}

test "no line panics" (line: Str) {
  _ = read(line) catch _ { return }
}
