// Facts about place value, which the proofs of the three methods share.
part of number

pub proof fn nothing_further_left(columns: [Int], place: Int) {
  require place >= columns.size
  claim value_below(columns, place) == value(columns)

  if place > columns.size { nothing_further_left(columns, place - 1) }
}

pub proof fn write_on_the_left(columns: [Int], digit: Int) {
  claim value(columns + [digit]) == value(columns) + digit * unit(columns.size)
}

pub proof fn below_one_unit(digits: [Digit], place: Int) {
  claim 0 <= value_below(digits, place) < unit(place)

  if place > 0 { below_one_unit(digits, place - 1) }
}

pub proof fn grows_leftward(digits: [Digit], from: Int, to: Int) {
  require from <= to
  decreases to - from
  claim value_below(digits, from) <= value_below(digits, to)

  if from < to { grows_leftward(digits, from, to - 1) }
}

pub proof fn only_zeros_between(columns: [Int], from: Int, to: Int) {
  require 0 <= from <= to <= columns.size, every i in from..to { columns[i] == 0 }
  claim value_below(columns, to) == value_below(columns, from)

  if from < to { only_zeros_between(columns, from, to - 1) }
}

pub proof fn change_one_column(columns: [Int], at: Int, amount: Int, place: Int) {
  require 0 <= at < columns.size
  claim value_below(columns.with_item_at(at, columns[at] + amount), place)
    == value_below(columns, place) + if at < place { amount * unit(at) } else { 0 }

  if place > 0 { change_one_column(columns, at, amount, place - 1) }
}

pub proof fn units_multiply(a: Int, b: Int) {
  require a >= 0, b >= 0
  claim unit(a + b) == unit(a) * unit(b)

  if b > 0 { units_multiply(a, b - 1) }
}

pub proof fn write_on_the_right(columns: [Int], digit: Int) {
  claim value([digit] + columns) == digit + 10 * value(columns)

  shifted_below(columns, digit, columns.size)
}

proof fn shifted_below(columns: [Int], digit: Int, place: Int) {
  require place >= 0
  claim value_below([digit] + columns, place + 1) == digit + 10 * value_below(columns, place)

  if place > 0 { shifted_below(columns, digit, place - 1) }
}

pub proof fn one_way_to_write(a: Number, b: Number) {
  claim if a.value() == b.value() { a == b }

  width = max(a.digits.size, b.digits.size)
  nothing_further_left(a.digits, width)
  same_digits(a.digits, b.digits, width)
}

proof fn same_digits(a: [Digit], b: [Digit], place: Int) {
  claim if value_below(a, place) == value_below(b, place) {
    every i in 0..place { (a.get(i) else 0) == (b.get(i) else 0) }
  }

  if place > 0 {
    below_one_unit(a, place - 1)
    same_digits(a, b, place - 1)
  }
}
