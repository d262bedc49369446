// Long multiplication: a row for each digit of the bottom number, and then the sum of the rows.
import ./method { Method }
import ./number { Digit, Number, digit_at, unit, value, value_below }

// A digit of the problem, and the column that it's in.
pub data Factor { place: Size, digit: Digit }

// What became of a column's total. The digits are written leftward from `place`.
pub data Written { total: Size, place: Size, digits: List<Digit>, carry: Size }

pub data Product { row: Size, top: Factor, by: Factor, carry: Size, written: Written }
pub data Sum { addends: List<Digit>, carry: Size, written: Written }

pub type Move =
  | start_row(by: Factor, zeros: Size)
  | multiply(Product)
  | start_adding(width: Size)
  | add(Sum)

// `front_zeros` is how many zeros are written in front of the product.
pub data Work { moves: List<Move>, front_zeros: Size, product: Number }

// A row's digits, with the zeros that hold it in place.
type Row = List<Digit>

// How many digits these moves write in their last row, which is the answer.
pub spec fn answer_width(moves: [Move]) -> Int {
  match moves.last() {
    some(:multiply(product)) => product.written.place + product.written.digits.size
    some(:add(sum)) => sum.written.place + sum.written.digits.size
    else => 0
  }
}

pub fn work(top: Number, bottom: Number, method: Method) -> Work {
  claim terminates
  claim never panics
  claim if method is :right { result.product.value() == top.value() * bottom.value() }
  claim result.front_zeros + result.product.digits.size == answer_width(result.moves)

  has_one_row = method.has(:column_by_column) or method.has(:ones_digit_only)
  row_count = if has_one_row { 1 } else { bottom.digits.size }
  var moves = List<Move>(), rows = List<Row>()
  for row in 0..row_count {
    invariant if method is :right {
      rows.sum(each => value(each)) == top.value() * value_below(bottom.digits, row)
    }

    rows.push(multiply_row(top, bottom, row, method, edit moves))
  }

  digits = if rows is [only] { only } else { add_rows(rows, method, edit moves) }
  Work { moves, front_zeros: number.front_zeros(digits), product: Number(digits) }
}

fn multiply_row(
  top: Number,
  bottom: Number,
  row: Size,
  method: Method,
  edit moves: List<Move>,
) -> Row {
  require row < bottom.digits.size
  claim 1 <= result.size == answer_width(moves)
  claim if method is :right {
    value(result) == top.value() * bottom.digits[row] * unit(row)
  }

  zeros = if method.has(:no_placeholder) { 0 } else { row }
  if bottom.digits.size > 1 { moves.push(:start_row(factor(bottom, row), zeros)) }

  is_by_column = method.has(:column_by_column)
  width = if is_by_column { max(top.digits.size, bottom.digits.size) } else { top.digits.size }
  var digits: Row = List.filled(zeros, 0), carry: Size = 0
  for place in 0..width {
    invariant if method is :right and place < width { digits.size == row + place }
    invariant if place == width { carry == 0 }
    invariant if method is :right {
      value(digits) + carry * unit(row + place)
        == value_below(top.digits, place) * bottom.digits[row] * unit(row)
    }

    // Going column by column, the shorter number's first digit is used again and again.
    above = factor(top, min(place, top.digits.size - 1))
    by = factor(bottom, if is_by_column { min(place, bottom.digits.size - 1) } else { row })
    total = column_product(above.digit, by.digit, carry, method)
    proof number.units_multiply(row, place)
    written = if place == width - 1 or method.has(:never_carries) {
      write_whole(edit digits, total)
    } else if method.has(:carries_wrong_digit) and total >= 10 {
      write(edit digits, total, Digit(total / 10), total % 10)
    } else {
      write(edit digits, total, total % 10, total / 10)
    }

    moves.push(:multiply(Product { row, top: above, by, carry, written }))
    carry = written.carry
  }

  digits
}

fn factor(of: Number, place: Size) -> Factor { Factor { place, digit: of.digits[place] } }

fn column_product(top: Digit, by: Digit, carry: Size, method: Method) -> Size {
  if method.has(:adds_carry_first) { return times(top + carry, by, method) }
  times(top, by, method) + if method.has(:forgets_carry) { 0 } else { carry }
}

fn times(top: Size, by: Digit, method: Method) -> Size {
  if method.has(:times_zero_is_n) and (top == 0 or by == 0) { max(top, by) } else { top * by }
}

fn add_rows(rows: [Row], method: Method, edit moves: List<Move>) -> List<Digit> {
  claim if method is :right { value(result) == rows.sum(row => value(row)) }
  claim if rows.any(row => row.size >= 1) { 1 <= result.size == answer_width(moves) }

  width = rows.map(row => row.size).max() else 0
  moves.push(:start_adding(width))
  var digits = List<Digit>(), carry: Size = 0
  for place in 0..width {
    invariant if place < width { digits.size == place } else { carry == 0 }
    invariant if place > 0 { 1 <= digits.size == answer_width(moves) }
    invariant if method is :right {
      value(digits) + carry * unit(place) == rows.sum(row => value_below(row, place))
    }

    addends = rows.filter_map(row => row.get(place))
    total = rows.sum(row => Int(digit_at(row, place)))
      + if method.has(:adds_without_carry) { 0 } else { carry }
    proof one_more_column(rows, place)
    written = if place == width - 1 {
      write_whole(edit digits, total)
    } else {
      write(edit digits, total, total % 10, total / 10)
    }

    moves.push(:add(Sum { addends, carry, written }))
    carry = written.carry
  }

  proof all_columns(rows, width)
  digits
}

fn write(edit digits: List<Digit>, total: Size, digit: Digit, carry: Size) -> Written {
  claim result.carry == carry and digits.size == (old digits).size + 1
  claim result.place + result.digits.size == digits.size
  claim value(digits) == value(old digits) + digit * unit((old digits).size)

  digits.push(digit)
  Written { total, place: digits.size - 1, digits: [digit], carry }
}

// The last column has nowhere to carry to, so all of its total is written.
fn write_whole(edit digits: List<Digit>, total: Size) -> Written {
  claim result.carry == 0
  claim result.place + result.digits.size == digits.size >= 1
  claim value(digits) == value(old digits) + total * unit((old digits).size)

  place = digits.size
  var rest = total
  loop {
    invariant value(digits) + rest * unit(digits.size) == value(old digits) + total * unit(place)
    decreases rest

    digits.push(rest % 10)
    rest /= 10
    if rest == 0 {
      return Written { total, place, digits: digits[place..], carry: 0 }
    }
  }
}

proof fn one_more_column(rows: [Row], place: Size) {
  claim rows.sum(row => value_below(row, place + 1))
    == rows.sum(row => value_below(row, place))
      + rows.sum(row => Int(digit_at(row, place))) * unit(place)

  if rows.size > 0 { one_more_column(rows[..rows.size - 1], place) }
}

proof fn all_columns(rows: [Row], width: Size) {
  require every row in rows { row.size <= width }
  claim rows.sum(row => value_below(row, width)) == rows.sum(row => value(row))
}
