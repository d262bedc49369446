// The mistaken methods that the program knows. Each is carried out in its operation's module, where
// it changes one thing about the right method.

pub table Habit        | title: Str {
  smaller_from_larger  | "Takes the smaller digit from the larger"
  borrows_for_free     | "Borrows without reducing the next column"
  zero_if_too_small    | "Writes 0 instead of borrowing"
  zero_minus_n_is_n    | "Copies the bottom digit when the top is 0"
  zero_minus_n_is_zero | "Writes 0 when the top digit is 0"
  zeros_to_nines       | "Turns 0s into 9s, but borrows from nowhere"
  zeros_to_tens        | "Leaves 0s as 10s when borrowing across them"
  jumps_over_zeros     | "Jumps over 0s to borrow, leaving them as 0"
  stops_at_zero        | "Borrows from a 0 and changes nothing"

  forgets_carry        | "Forgets to add the carry"
  adds_carry_first     | "Adds the carry before multiplying"
  never_carries        | "Writes each product whole, with no carrying"
  carries_wrong_digit  | "Writes the tens and carries the ones"
  times_zero_is_n      | "Thinks that multiplying by 0 changes nothing"
  no_placeholder       | "Doesn't move later rows to the left"
  column_by_column     | "Multiplies column by column, as if adding"
  ones_digit_only      | "Multiplies by the ones digit only"
  adds_without_carry   | "Forgets to carry when adding the rows"

  skips_zeros          | "Leaves 0s out of the quotient"
  skips_last_zero      | "Leaves off a 0 at the end of the quotient"
  drops_remainder      | "Leaves off the remainder"
  forgets_leftovers    | "Forgets what's left when bringing down"
  divides_each_digit   | "Divides each digit, ignoring all that's left"
  writes_backwards     | "Writes the quotient from right to left"
}
