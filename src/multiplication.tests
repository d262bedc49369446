import ./helpers { number_of }

fn answer(top: Int, bottom: Int, habit: Habit?) -> Text {
  "{work(number_of(top), number_of(bottom), habit).product}"
}

test "the right method gives the product" (top: u32, bottom: u32) {
  expect answer(top, bottom, none) == "{i128(top) * i128(bottom)}"
}

test "a column of many rows can carry more than 9" {
  nines = Number(List.filled(30, 9))
  expect "{work(nines, nines, none).product}" == "9".repeat(29) + "8" + "0".repeat(29) + "1"
}

// These answers were worked by hand.
test "each habit goes wrong in its own way" {
  expect answer(47, 36, none) == "1692"                  // 282 + 1410
  expect answer(47, 36, :forgets_carry) == "1452"        // 242 + 1210
  expect answer(47, 36, :adds_carry_first) == "2292"     // 482 + 1810
  expect answer(47, 36, :never_carries) == "14652"       // 2442 + 12210
  expect answer(47, 36, :carries_wrong_digit) == "1584"  // 264 + 1320
  expect answer(47, 36, :no_placeholder) == "423"        // 282 + 141
  expect answer(47, 36, :column_by_column) == "162"
  expect answer(47, 36, :ones_digit_only) == "282"
  expect answer(68, 47, :adds_without_carry) == "2196"  // 476 + 2720
  expect answer(302, 3, :times_zero_is_n) == "936"
  expect answer(23, 10, :times_zero_is_n) == "253"
}

test "column by column, the shorter number's first digit is used again" {
  expect answer(524, 34, :column_by_column) == "1576"
  expect answer(34, 524, :column_by_column) == "1576"
}

test "no habit panics" (top: u64, bottom: u64, habit: Habit) {
  _ = work(number_of(top), number_of(bottom), habit)
}
