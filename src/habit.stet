// The mistaken methods that the program knows. Each is carried out in its operation's module, where
// it changes one thing about the right method.

pub table Habit        | title: Str {
  smaller_from_larger  | "Takes the smaller digit from the larger"
  borrows_for_free     | "Borrows without reducing the next column"
  zero_if_too_small    | "Writes 0 instead of borrowing"
  zero_minus_n_is_n    | "Copies the bottom digit when the top is 0"
  zero_minus_n_is_zero | "Writes 0 when the top digit is 0"
  zeros_to_nines       | "Turns 0s into 9s, but borrows from nowhere"
  zeros_to_tens        | "Leaves 0s as 10s when borrowing across them"
  jumps_over_zeros     | "Jumps over 0s to borrow, leaving them as 0"
  stops_at_zero        | "Borrows from a 0 and changes nothing"
}
