// What each method answers, worked out on plain integers, with no moves or paper. It shares only
// the habits' names with the program, so that one slip can't change both.
import ./habit { Habit }

// What a 1 in this place stands for.
pub fn worth(place: Int) -> i128 {
  if place <= 0 { 1 } else { 10 * worth(place - 1) }
}

pub fn length(n: i128) -> Size { "{n}".size }

pub fn digit(n: i128, place: Int) -> Int { Int(n / worth(place) % 10) }

// The program looks ahead for a lender and rewrites the top number. This never looks ahead: a
// column that needs ten just takes it, and leaves a debt for the columns to its left.
pub fn difference(top: Int, bottom: Int, habit: Habit?) -> i128? {
  require top >= bottom

  var total: i128 = 0, debt = 0
  for place in 0..length(top) {
    (above, unpaid) = pay(digit(top, place), debt, digit(top, place + 1), habit)
    below = digit(bottom, place)
    (written, borrowed) = if above >= below {
      (above - below, 0)
    } else {
      match habit {
        :smaller_from_larger => (below - above, 0)
        :zero_if_too_small => (0, 0)
        :zero_minus_n_is_n if above == 0 => (below, 0)
        :zero_minus_n_is_zero if above == 0 => (0, 0)
        :borrows_for_free => (above + 10 - below, 0)
        else => (above + 10 - below, 1)
      }
    }

    if written > 9 { return none }
    total += written * worth(place)
    debt = unpaid + borrowed
  }

  if debt == 0 { total } else { none }
}

// What a top digit becomes when a debt reaches it, and how much of the debt goes on to the next.
fn pay(own: Int, debt: Int, next: Int, habit: Habit?) -> (Int, Int) {
  if own >= debt { return (own - debt, 0) }
  match habit {
    :zeros_to_nines => (9, if next == 0 { 1 } else { 0 })
    :zeros_to_tens => (10, 1)
    :jumps_over_zeros => (0, debt - own)
    :stops_at_zero => (0, 0)
    else => (9, 1)
  }
}
