// The mistaken methods that the program knows. Each is carried out in its operation's module, and
// follows the right method except where its title says. That may be at several points of a working.
import ./problem { Operator }

pub table Habit        | title: Str {
  smaller_from_larger  | "Takes the smaller digit from the larger"
  borrows_for_free     | "Borrows without reducing the next column"
  zero_if_too_small    | "Writes 0 instead of borrowing"
  zero_minus_n_is_n    | "Copies the bottom digit when the top is 0"
  zero_minus_n_is_zero | "Writes 0 when the top digit is 0"
  zeros_to_nines       | "Turns 0s into 9s, but borrows from nowhere"
  zeros_to_tens        | "Leaves 0s as 10s when borrowing across them"
  jumps_over_zeros     | "Jumps over 0s to borrow, leaving them as 0"
  stops_at_zero        | "Borrows from a 0 and changes nothing"

  forgets_carry        | "Forgets to add the carry"
  adds_carry_first     | "Adds the carry before multiplying"
  never_carries        | "Writes each product whole, with no carrying"
  carries_wrong_digit  | "Writes the tens and carries the ones"
  times_zero_is_n      | "Thinks that multiplying by 0 changes nothing"
  no_placeholder       | "Doesn't move later rows to the left"
  column_by_column     | "Multiplies column by column, as if adding"
  ones_digit_only      | "Multiplies by the ones digit only"
  adds_without_carry   | "Forgets to carry when adding the rows"

  skips_zeros          | "Leaves 0s out of the quotient"
  skips_last_zero      | "Leaves off a 0 at the end of the quotient"
  drops_remainder      | "Leaves off the remainder"
  forgets_leftovers    | "Forgets what's left when bringing down"
  divides_each_digit   | "Divides each digit, ignoring all that's left"
  writes_backwards     | "Writes the quotient from right to left"
}

pub fn Habit.operator(self) -> Operator {
  match self {
    :smaller_from_larger | :borrows_for_free | :zero_if_too_small | :zero_minus_n_is_n
      | :zero_minus_n_is_zero | :zeros_to_nines | :zeros_to_tens | :jumps_over_zeros
      | :stops_at_zero => :minus
    :forgets_carry | :adds_carry_first | :never_carries | :carries_wrong_digit | :times_zero_is_n
      | :no_placeholder | :column_by_column | :ones_digit_only | :adds_without_carry => :times
    :skips_zeros | :skips_last_zero | :drops_remainder | :forgets_leftovers | :divides_each_digit
      | :writes_backwards => :divided_by
  }
}

// A choice that several habits make differently, so that a child can't have two of them.
type Rivalry = avoiding_a_borrow | zero_on_top | borrowing_from_zero | carrying | single_row

table rivalry(habit: Habit) -> Rivalry? {
  :smaller_from_larger or :zero_if_too_small  => :avoiding_a_borrow
  :zero_minus_n_is_n or :zero_minus_n_is_zero => :zero_on_top
  :zeros_to_nines or :zeros_to_tens or :jumps_over_zeros or :stops_at_zero => :borrowing_from_zero
  :forgets_carry or :adds_carry_first or :never_carries or :carries_wrong_digit => :carrying
  :column_by_column or :ones_digit_only       => :single_row
  else                                        => none
}

pub fn Habit.rivals(self, other: Habit) -> Bool {
  rivalry(self) is some(choice) and rivalry(other) == choice
}
