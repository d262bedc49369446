import ./habit { Habit }
import ./helpers { all_methods, drawn_operands, method_of, number_of }
import ./plain_model

fn answer(top: Int, bottom: Int, habit: Habit?, other: Habit? = none) -> Text? {
  work(number_of(top), number_of(bottom), method_of(habit, other)).map(done => "{done.difference}")
}

test "the right method gives the difference, if there is one" (top: u32, bottom: u32) {
  gap = Int(top) - Int(bottom)
  expect answer(top, bottom, none) == if gap >= 0 { "{gap}" } else { none }
}

test "a borrow is handed down across a zero" {
  done = work(number_of(503), number_of(8), :right) else panic("it got stuck")
  expect done.moves[..4] == [
    :too_small(Column { place: 0, top: 3, bottom: 8 }),
    :borrow(Rewrite { place: 2, was: 5, now: 4 }, Rewrite { place: 1, was: 0, now: 10 }),
    :borrow(Rewrite { place: 1, was: 10, now: 9 }, Rewrite { place: 0, was: 3, now: 13 }),
    :take_away(Column { place: 0, top: 13, bottom: 8 }, 5),
  ]
}

// These answers were worked by hand.
test "each habit goes wrong in its own way" {
  expect answer(7003, 2478, none) == "4525"
  expect answer(7003, 2478, :smaller_from_larger) == "5475"
  expect answer(7003, 2478, :borrows_for_free) == "5635"
  expect answer(7003, 2478, :zero_if_too_small) == "5000"
  expect answer(7003, 2478, :zeros_to_nines) == "5525"
  expect answer(7003, 2478, :zeros_to_tens) == "4635"
  expect answer(7003, 2478, :jumps_over_zeros) == "2635"
  expect answer(7003, 2478, :stops_at_zero) == "4635"
  expect answer(730, 256, :zero_minus_n_is_n) == "486"
  expect answer(730, 256, :zero_minus_n_is_zero) == "480"
}

// These were worked by hand too. Leaving a 0 as 10 and stopping at it come to the same answer,
// unless there's a 0 or nothing below it, so the second and third problems tell those two apart.
test "each habit about zeros has its own answers" {
  (habit, expected) = each(
    (Habit.zero_minus_n_is_n, "185 295 5997 478 4156"),
    (:zero_minus_n_is_zero, "185 295 5997 400 4150"),
    (:zeros_to_nines, "285 395 6997 422 5144"),
    (:zeros_to_tens, "195 2105 510107 332 4244"),
    (:jumps_over_zeros, "95 205 5007 232 3244"),
    (:stops_at_zero, "195 305 6007 332 4244"),
  )
  problems = [(403, 218), (503, 208), (6004, 7), (500, 178), (6010, 1866)]
  expect problems.map(((a, b)) => answer(a, b, habit) else "stuck").join(" ") == expected
}

test "a habit about zeros does no harm where there are none" {
  habit: Habit = each(
    :zero_minus_n_is_n, :zero_minus_n_is_zero, :zeros_to_nines, :zeros_to_tens, :jumps_over_zeros,
    :stops_at_zero,
  )
  expect answer(642, 357, habit) == "285"
}

test "a 1 that has lent counts as a 0 on top" {
  expect answer(512, 138, :zero_minus_n_is_n) == "434"
  expect answer(512, 138, :zero_minus_n_is_zero) == "404"
}

test "no habit matters if nothing has to be borrowed" {
  expect answer(9075, 2031, each(Habit.all)) == "7044"
}

test "a habit can get stuck" {
  expect answer(1000, 999, :jumps_over_zeros) is none  // The 1 can lend only once.
}

// The pairs' answers were worked by hand too.
test "a habit about a 0 on top goes before one that avoids borrowing" {
  expect answer(702, 368, :smaller_from_larger, :zero_minus_n_is_zero) == "406"
  expect answer(702, 368, :zero_if_too_small, :zero_minus_n_is_n) == "460"
}

test "there's only a borrow if neither of those applies" {
  expect answer(702, 368, :smaller_from_larger, :borrows_for_free) == "466"
  expect answer(702, 368, :borrows_for_free, :zero_minus_n_is_n) == "464"
  expect answer(702, 368, :zero_minus_n_is_zero, :jumps_over_zeros) == "304"
}

test "at a 0, a habit about borrowing from it goes before borrowing without reducing" {
  expect answer(5203, 1768, :borrows_for_free, :zeros_to_nines) == "4535"
  expect answer(5203, 1768, :borrows_for_free, each(:zeros_to_tens, :jumps_over_zeros)) == "4445"
  expect answer(5203, 1768, :borrows_for_free, :stops_at_zero) == "4545"
}

test "a pair can get stuck, but borrowing without reducing needs no column to lend" {
  expect answer(1000, 999, :borrows_for_free, :jumps_over_zeros) is none
  expect answer(3000, 2099, :borrows_for_free, :jumps_over_zeros) == "9011"
}

fn check_against_model(top: Int, bottom: Int, methods: [Method]) {
  for method in methods {
    given = work(number_of(top), number_of(bottom), method).map(done => "{done.difference}")
    expected = plain_model.difference(top, bottom, plain_model.habits_of(method)).map(n => "{n}")
    expect (top, bottom, method, given) == (top, bottom, method, expected)
  }
}

test "each method gives the plain model's difference" (seed: u64) {
  methods = all_methods(:minus)
  for (a, b) in drawn_operands(seed, 20) { check_against_model(max(a, b), min(a, b), methods) }
}

test "each method gives the plain model's difference, for any four digits from 0, 1 and 7" {
  numbers = List.filled_by(7778, n => n).filter(n => "{n}".bytes.all(digit => "017".has(digit)))
  methods = all_methods(:minus)
  for at, top in numbers {
    for bottom in numbers[..at + 1] { check_against_model(top, bottom, methods) }
  }
}

test "a method only gets stuck if it can use up the columns that could lend" (seed: u64) {
  methods = all_methods(:minus)
  for (a, b) in drawn_operands(seed, 20) {
    (top, bottom) = (number_of(max(a, b)), number_of(min(a, b)))
    stuck = methods.filter(method => work(top, bottom, method) is none)
    expect (a, b, stuck.filter(method => not method.has(:jumps_over_zeros))) == (a, b, [])
  }
}

test "unless a 10 is written whole, leaving 0s as 10s and stopping at a 0 agree" (seed: u64) {
  for (a, b) in drawn_operands(seed, 50) {
    (top, bottom) = (max(a, b), min(a, b))
    done =
      work(number_of(top), number_of(bottom), :single(:zeros_to_tens)) else panic("it got stuck")
    if done.moves.any(move => move is :write_ten(_)) { continue }

    expect answer(top, bottom, :stops_at_zero) == "{done.difference}"
  }
}
