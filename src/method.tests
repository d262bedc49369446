import ./plain_model

test "two habits of one operation make a pair, in their usual order" {
  expect Pair(:forgets_carry, :no_placeholder) is not none
  expect Pair(:no_placeholder, :forgets_carry) is none
  expect Pair(:forgets_carry, :forgets_carry) is none
  expect Pair(:stops_at_zero, :forgets_carry) is none
}

test "rivals never make a pair" {
  (first, second) = each(
    (Habit.smaller_from_larger, Habit.zero_if_too_small),
    (:zero_minus_n_is_n, :zero_minus_n_is_zero),
    (:zeros_to_nines, :stops_at_zero),
    (:adds_carry_first, :carries_wrong_digit),
    (:column_by_column, :ones_digit_only),
  )
  expect Pair(first, second) is none
}

test "the methods are the plain model's, in its order" {
  expect Method.all() == plain_model.methods()
  expect Method.all().count(method => method is :pair(_)) == (36 - 8) + (36 - 7) + 15
}
