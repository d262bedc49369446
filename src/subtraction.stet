// Column subtraction, in which a column that's too small borrows from the top number's next one.
import ./method { Method }
import ./number { Digit, Number, digit_at, unit, value, value_below }

// `top` is what the column holds now, after any borrowing.
pub data Column { place: Size, top: Int, bottom: Digit }

// A column of the top number that has been crossed out and rewritten.
pub data Rewrite { place: Size, was: Int, now: Int }

pub type Move =
  | too_small(Column)
  | borrow(lender: Rewrite, borrower: Rewrite)
  | take_away(Column, Digit)
  // Only habits make the rest.
  | rewrite_for_free(Rewrite)
  | take_upside_down(Column, Digit)
  | give_up(Column)
  | write_ten(Column)  // Nothing is taken from a 10, which is written whole.

// `front_zeros` is how many zeros are written in front of the difference.
pub data Work { moves: List<Move>, front_zeros: Size, difference: Number }

// How many digits these moves write below the line.
pub spec fn answer_width(moves: [Move]) -> Int {
  moves.sum(move => match move {
    :take_away(_, _) | :take_upside_down(_, _) | :give_up(_) => 1
    :write_ten(_) => 2
    :too_small(_) | :borrow(_, _) | :rewrite_for_free(_) => 0
  })
}

// Returns none if the method gets stuck, as when there's nothing left to borrow from.
pub fn work(top: Number, bottom: Number, method: Method) -> Work? {
  claim terminates
  claim never panics
  claim if method is :right { (result is none) == (top.value() < bottom.value()) }
  claim if method is :right and result is some(done) {
    done.difference.value() == top.value() - bottom.value()
  }

  claim if result is some(done) {
    done.front_zeros + done.difference.digits.size == answer_width(done.moves)
  }

  width = max(top.digits.size, bottom.digits.size)
  var tops: List<Int> = List.filled_by(width, place => Int(digit_at(top.digits, place)))
  var moves = List<Move>(), digits = List<Digit>()
  proof number.nothing_further_left(top.digits, width)

  for place in 0..width {
    invariant place <= digits.size == answer_width(moves)
    invariant tops.size == width and if method is :right { digits.size == place }
    invariant if method is :right {
      every i in place..width { 0 <= tops[i] <= 9 }
    }

    invariant if method is :right { value(tops) == top.value() }
    invariant if method is :right {
      value(digits) == value_below(tops, place) - value_below(bottom.digits, place)
    }

    var column = Column { place, top: tops[place], bottom: digit_at(bottom.digits, place) }
    if column.top < column.bottom {
      moves.push(:too_small(column))
      if instead_of_borrowing(column, method) is some((move, digit)) {
        moves.push(move)
        digits.push(digit)
        continue
      }

      spec before = tops
      if not borrow(edit tops, place, method, edit moves) {
        proof number.below_one_unit(digits, place)
        proof number.grows_leftward(bottom.digits, place + 1, width)
        prove if method is :right { value(tops) == value_below(tops, place + 1) } by {
          number.only_zeros_between(tops, place + 1, width)
        }

        return none
      }

      // A borrow leaves alone the columns that have already been worked.
      prove if method is :right { value_below(tops, place) == value_below(before, place) }

      column.top = tops[place]
    }

    if column.top - column.bottom == 10 {
      moves.push(:write_ten(column))
      digits.append([0, 1])
      continue
    }

    digit = Digit(column.top - column.bottom)
    moves.push(:take_away(column, digit))
    proof number.write_on_the_left(digits, digit)
    digits.push(digit)
  }

  Work { moves, front_zeros: number.front_zeros(digits), difference: Number(digits) }
}

// What a habit writes under a column that's too small, if it doesn't borrow there.
fn instead_of_borrowing(column: Column, method: Method) -> (Move, Digit)? {
  require 0 <= column.top < column.bottom

  gap = Digit(column.bottom - column.top)
  upside_down: (Move, Digit) = (:take_upside_down(column, gap), gap)
  zero: (Move, Digit) = (:give_up(column), 0)

  // In a pair, a habit about a 0 on top goes first.
  if column.top == 0 and method.has(:zero_minus_n_is_n) { return upside_down }
  if column.top == 0 and method.has(:zero_minus_n_is_zero) { return zero }
  if method.has(:smaller_from_larger) { return upside_down }
  if method.has(:zero_if_too_small) { return zero }
  none
}

// Adds ten to the column at `place`. Returns false if no column can lend.
fn borrow(edit tops: List<Int>, place: Size, method: Method, edit moves: List<Move>) -> Bool {
  proved require place < tops.size and every i in place..tops.size { 0 <= tops[i] <= 10 }
  claim tops.size == (old tops).size
  claim answer_width(moves) == answer_width(old moves)
  claim 0 <= tops[place] <= 20 and every i in place + 1..tops.size { 0 <= tops[i] <= 10 }
  claim if result { tops[place] == (old tops)[place] + 10 }
  claim if method is :right and not result {
    tops == old tops and every i in place + 1..tops.size { tops[i] == 0 }
  }

  claim if method is :right and result {
    value(tops) == value(old tops) and every i in 0..place { tops[i] == (old tops)[i] }
  }

  claim if method is :right and (every i in place..tops.size { 0 <= (old tops)[i] <= 9 }) {
    every i in place + 1..tops.size { 0 <= tops[i] <= 9 }
  }

  next = place + 1
  if is_free(method, is_next_zero: tops.get(next) == 0) {
    moves.push(:rewrite_for_free(add(edit tops, place, 10)))
    return true
  }

  lender = next + (tops[next..].find_where(top => top != 0) else return false)
  if method.has(:jumps_over_zeros) {
    moves.push(:borrow(add(edit tops, lender, -1), add(edit tops, place, 10)))
    return true
  }

  if method.has(:zeros_to_nines) and lender > next {
    for zero in reverse next..lender { moves.push(:rewrite_for_free(add(edit tops, zero, 9))) }

    moves.push(:rewrite_for_free(add(edit tops, place, 10)))
    return true
  }

  // The ten is handed down one column at a time.
  for to in reverse place..lender {
    invariant every i in 0..to { tops[i] == (old tops)[i] }
    invariant 1 <= tops[to] <= 20 and every i in place + 1..tops.size { 0 <= tops[i] <= 10 }
    invariant if method is :right {
      every i in 0..tops.size {
        tops[i]
          == (old tops)[i]
            + (if to <= i < lender { 10 } else { 0 })
            - (if to < i <= lender { 1 } else { 0 })
      }
    }

    if method.has(:zeros_to_tens) and to + 1 < lender {
      moves.push(:rewrite_for_free(add(edit tops, to, 10)))
    } else {
      moves.push(:borrow(add(edit tops, to + 1, -1), add(edit tops, to, 10)))
    }
  }

  true
}

// Whether a column gets its ten from nowhere. In a pair, a habit about borrowing from or across 0s
// goes before borrowing without reducing.
fn is_free(method: Method, is_next_zero: Bool) -> Bool {
  crosses_zeros =
    method.has(:zeros_to_nines) or method.has(:zeros_to_tens) or method.has(:jumps_over_zeros)
  if is_next_zero and method.has(:stops_at_zero) { return true }
  if is_next_zero and crosses_zeros { return false }
  method.has(:borrows_for_free)
}

fn add(edit tops: List<Int>, place: Size, amount: Int) -> Rewrite {
  require place < tops.size
  claim tops == (old tops).with_item_at(place, (old tops)[place] + amount)
  claim value(tops) == value(old tops) + amount * unit(place)

  proof number.change_one_column(tops, place, amount, tops.size)
  was = tops[place]
  tops[place] += amount
  Rewrite { place, was, now: tops[place] }
}
