import ./habit { Habit }
import ./helpers { all_methods, drawn_operands, method_of, number_of }
import ./plain_model

fn answer(top: Int, bottom: Int, habit: Habit?, other: Habit? = none) -> Text {
  "{work(number_of(top), number_of(bottom), method_of(habit, other)).product}"
}

test "the right method gives the product" (top: u32, bottom: u32) {
  expect answer(top, bottom, none) == "{i128(top) * i128(bottom)}"
}

test "a column of many rows can carry more than 9" {
  nines = Number(List.filled(30, 9))
  expect "{work(nines, nines, :right).product}" == "9".repeat(29) + "8" + "0".repeat(29) + "1"
}

// These answers were worked by hand.
test "each habit goes wrong in its own way" {
  expect answer(47, 36, none) == "1692"                  // 282 + 1410
  expect answer(47, 36, :forgets_carry) == "1452"        // 242 + 1210
  expect answer(47, 36, :adds_carry_first) == "2292"     // 482 + 1810
  expect answer(47, 36, :never_carries) == "14652"       // 2442 + 12210
  expect answer(47, 36, :carries_wrong_digit) == "1584"  // 264 + 1320
  expect answer(47, 36, :no_placeholder) == "423"        // 282 + 141
  expect answer(47, 36, :column_by_column) == "162"
  expect answer(47, 36, :ones_digit_only) == "282"
  expect answer(68, 47, :adds_without_carry) == "2196"  // 476 + 2720
  expect answer(302, 3, :times_zero_is_n) == "936"
  expect answer(23, 10, :times_zero_is_n) == "253"
}

test "each habit meets a 0 in its own way" {
  expect answer(508, 307, none) == "155956"                  // 3556 + 0 + 152400
  expect answer(508, 307, :forgets_carry) == "153906"        // 3506 + 0 + 150400
  expect answer(508, 307, :adds_carry_first) == "162056"     // 5656 + 0 + 156400
  expect answer(508, 307, :never_carries) == "1537456"       // 35056 + 0 + 1502400
  expect answer(508, 307, :carries_wrong_digit) == "157765"  // 3565 + 0 + 154200
  expect answer(508, 307, :times_zero_is_n) == "164106"      // 3626 + 5080 + 155400
  expect answer(508, 307, :no_placeholder) == "5080"         // 3556 + 0 + 1524
  expect answer(508, 307, :column_by_column) == "1556"
  expect answer(508, 370, :ones_digit_only) == "0"
  expect answer(508, 370, :adds_without_carry) == "187960"  // 0 + 35560 + 152400, with no carries
}

test "a child who forgets to carry when adding still writes all of the last column" {
  expect answer(99, 19, :adds_without_carry) == "1781"  // 891 + 990
}

test "column by column, the shorter number's first digit is used again" {
  expect answer(524, 34, :column_by_column) == "1576"
  expect answer(34, 524, :column_by_column) == "1576"
}

test "each habit of a pair is followed wherever it applies" {
  expect answer(47, 36, :forgets_carry, :no_placeholder) == "363"       // 242 + 121
  expect answer(47, 36, :no_placeholder, :adds_without_carry) == "323"  // 282 + 141
  expect answer(99, 19, :never_carries, :adds_without_carry) == "8071"  // 8181 + 990
  expect answer(47, 36, :forgets_carry, :ones_digit_only) == "242"
  expect answer(47, 36, :never_carries, :column_by_column) == "1242"
  expect answer(47, 36, :carries_wrong_digit, :column_by_column) == "144"
  expect answer(308, 3, :forgets_carry, :times_zero_is_n) == "934"
}

test "a 0 that the carry has been added to is no longer a 0" {
  expect answer(10107, 3, :adds_carry_first, :times_zero_is_n) == "33361"
  expect answer(58, 107, :adds_carry_first, :times_zero_is_n) == "7086"  // 706 + 580 + 5800
}

test "no habit panics" (top: u64, bottom: u64, habit: Habit) {
  _ = work(number_of(top), number_of(bottom), method_of(habit))
}

test "each method gives the plain model's product" (seed: u64) {
  for (top, bottom) in drawn_operands(seed, 10) {
    for method in all_methods(:times) {
      given = "{work(number_of(top), number_of(bottom), method).product}"
      expected = "{plain_model.product(top, bottom, plain_model.habits_of(method))}"
      expect (top, bottom, method, given) == (top, bottom, method, expected)
    }
  }
}
