import ./habit { Habit }
import ./helpers { all_methods, drawn_divisions, method_of, number_of }
import ./plain_model

fn answer(dividend: i128, divisor: i128, habit: Habit?, other: Habit? = none) -> Text {
  done = work(number_of(dividend), number_of(divisor), method_of(habit, other))
  "{done.quotient} r {done.remainder}"
}

test "the right method gives the quotient and the remainder" (dividend: u64, less_one: u32) {
  divisor = i128(less_one) + 1
  expect answer(dividend, divisor, none) == "{dividend / divisor} r {dividend % divisor}"
}

test "a dividend may be smaller than its divisor, or 0" {
  expect answer(17, 250, none) == "0 r 17"
  expect answer(0, 7, none) == "0 r 0"
}

// These answers were worked by hand.
test "each habit goes wrong in its own way" {
  expect answer(7211, 3, none) == "2403 r 2"
  expect answer(7211, 3, :skips_zeros) == "243 r 2"
  expect answer(7211, 3, :drops_remainder) == "2403 r 0"
  expect answer(7211, 3, :forgets_leftovers) == "2000 r 1"
  expect answer(7211, 3, :divides_each_digit) == "2000 r 0"
  expect answer(7211, 3, :writes_backwards) == "3042 r 2"
  expect answer(8042, 4, :skips_last_zero) == "201 r 2"
  expect answer(8042, 4, :skips_zeros) == "21 r 2"
}

test "each habit meets a 0 in its own way" {
  expect answer(61205, 12, none) == "5100 r 5"
  expect answer(61205, 12, :skips_zeros) == "51 r 5"
  expect answer(61205, 12, :skips_last_zero) == "510 r 5"
  expect answer(61205, 12, :drops_remainder) == "5100 r 0"
  expect answer(61205, 12, :forgets_leftovers) == "5000 r 5"
  expect answer(61205, 12, :divides_each_digit) == "5000 r 0"
  expect answer(61205, 12, :writes_backwards) == "15 r 5"
}

test "a child who forgets leftovers still starts with enough digits" {
  expect answer(176, 2, :forgets_leftovers) == "83 r 0"
}

test "a quotient that's only 0 is written by any habit" {
  expect answer(3, 7, each(:skips_zeros, :skips_last_zero)) == "0 r 3"
}

test "each habit of a pair is followed wherever it applies" {
  expect answer(619, 6, :skips_zeros, :drops_remainder) == "13 r 0"
  expect answer(177, 2, :drops_remainder, :forgets_leftovers) == "83 r 0"
  expect answer(7211, 3, :skips_last_zero, :forgets_leftovers) == "200 r 1"
  expect answer(1416, 2, :skips_zeros, :divides_each_digit) == "23 r 0"
}

test "a quotient that's written backwards has just the other habit's digits, even a first 0" {
  expect answer(176, 2, :divides_each_digit, :writes_backwards) == "330 r 0"
  expect answer(176, 2, :forgets_leftovers, :writes_backwards) == "38 r 0"
  expect answer(8042, 4, :skips_zeros, :writes_backwards) == "12 r 2"
  expect answer(8042, 4, :skips_last_zero, :writes_backwards) == "102 r 2"
}

test "no habit panics" (dividend: u64, less_one: u16, habit: Habit) {
  _ = answer(dividend, i128(less_one) + 1, habit)
}

test "each method gives the plain model's quotient and remainder" (seed: u64) {
  for (a, b) in drawn_divisions(seed, 8) {
    for method in all_methods(:divided_by) {
      done = work(number_of(a), number_of(b), method)
      (quotient, left) = plain_model.quotient_and_remainder(a, b, plain_model.habits_of(method))
      expect (a, b, method, "{done.quotient} r {done.remainder}")
        == (a, b, method, "{quotient} r {left}")
    }
  }
}
