import ./helpers { number_of }

fn answer(top: Int, bottom: Int, habit: Habit?) -> Text? {
  work(number_of(top), number_of(bottom), habit).map(done => "{done.difference}")
}

test "the right method gives the difference, if there is one" (top: u32, bottom: u32) {
  gap = Int(top) - Int(bottom)
  expect answer(top, bottom, none) == if gap >= 0 { "{gap}" } else { none }
}

test "a borrow is handed down across a zero" {
  done = work(number_of(503), number_of(8), none) else panic("it got stuck")
  expect done.moves[..4] == [
    :too_small(Column { place: 0, top: 3, bottom: 8 }),
    :borrow(Rewrite { place: 2, was: 5, now: 4 }, Rewrite { place: 1, was: 0, now: 10 }),
    :borrow(Rewrite { place: 1, was: 10, now: 9 }, Rewrite { place: 0, was: 3, now: 13 }),
    :take_away(Column { place: 0, top: 13, bottom: 8 }, 5),
  ]
}

// These answers were worked by hand.
test "each habit goes wrong in its own way" {
  expect answer(7003, 2478, none) == "4525"
  expect answer(7003, 2478, :smaller_from_larger) == "5475"
  expect answer(7003, 2478, :borrows_for_free) == "5635"
  expect answer(7003, 2478, :zero_if_too_small) == "5000"
  expect answer(7003, 2478, :zeros_to_nines) == "5525"
  expect answer(7003, 2478, :zeros_to_tens) == "4635"
  expect answer(7003, 2478, :jumps_over_zeros) == "2635"
  expect answer(7003, 2478, :stops_at_zero) == "4635"
  expect answer(730, 256, :zero_minus_n_is_n) == "486"
  expect answer(730, 256, :zero_minus_n_is_zero) == "480"
}

test "a habit about zeros does no harm where there are none" {
  habit: Habit = each(
    :zero_minus_n_is_n, :zero_minus_n_is_zero, :zeros_to_nines, :zeros_to_tens, :jumps_over_zeros,
    :stops_at_zero,
  )
  expect answer(642, 357, habit) == "285"
}

test "no habit matters if nothing has to be borrowed" {
  expect answer(9075, 2031, each(Habit.all)) == "7044"
}

test "a habit can get stuck" {
  expect answer(1000, 999, :jumps_over_zeros) is none  // The 1 can lend only once.
  expect answer(503, 7, :zeros_to_tens) is none        // 10 - 0 isn't a digit.
}
