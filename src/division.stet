// Long division: divide, multiply, subtract and bring down, from the leftmost digit to the ones.
import ./method { Method }
import ./multiplication
import ./number { Digit, Number, value }
import ./subtraction

// `part` is the number being divided, whose last digit is the dividend's at `place`. The divisor
// goes into it `times` times, which uses up `product` and leaves `left`.
pub data Round { place: Size, part: Number, times: Digit, product: Number, left: Number }

pub type Move =
  | look_further(Round)  // The divisor doesn't go into the first digits.
  | divide(Round, written_at: Size)
  | multiply(Round)
  | subtract(Round)
  | bring_down(place: Size, part: Number)
  | write_remainder(Number)
  // Only habits make the rest.
  | skip_zero(Round)
  | write_zero_and_ignore(Round, written_at: Size)  // in place of looking further
  | bring_down_alone(place: Size, forgotten: Number)
  | drop_remainder(Number)

// `front_zeros` is how many zeros may be written in front of the quotient.
pub data Work { moves: List<Move>, front_zeros: Size, quotient: Number, remainder: Number }

// How many digits these moves write on top. Unless that's done backwards, a child may also put a 0
// over each first digit that the divisor doesn't go into.
pub spec fn answer_width(moves: [Move], method: Method) -> Int {
  moves.count(move => move is :divide(_, _) | :write_zero_and_ignore(_, _))
    + if method.has(:writes_backwards) { 0 } else { moves.count(move => move is :look_further(_)) }
}

pub fn work(dividend: Number, divisor: Number, method: Method) -> Work {
  require not divisor.is_zero()
  claim terminates
  claim never panics
  claim if method is :right {
    result.quotient.value() * divisor.value() + result.remainder.value() == dividend.value()
      and 0 <= result.remainder.value() < divisor.value()
  }

  claim if method == :single(:divides_each_digit) and divisor.digits is [only] {
    result.remainder.is_zero()
      and result.quotient.value() == value(dividend.digits.map(digit => digit / only))
  }

  claim result.front_zeros + result.quotient.digits.size == answer_width(result.moves, method)
  claim every move in result.moves {
    if move is :drop_remainder(dropped) {
      (method.has(:drops_remainder) or method.has(:divides_each_digit))
        and not dropped.is_zero()
        and result.remainder.is_zero()
    }
  }

  multiples = times_table(divisor)
  forgets = method.has(:forgets_leftovers) or method.has(:divides_each_digit)
  is_backwards = method.has(:writes_backwards)
  never_looks_further = method.has(:divides_each_digit) and divisor.digits.size == 1
  var moves = List<Move>(), quotient = List<Digit>(), left = Number([])
  var has_begun = false  // Until something has been subtracted, no digit is brought down.
  for place in reverse 0..dividend.digits.size {
    // What's left is less than the divisor, which is why one digit of the quotient is always
    // enough.
    invariant 0 <= left.value() < divisor.value()
    invariant if method is :right {
      value(quotient) * divisor.value() + left.value() == value(dividend.digits[place..])
    }

    invariant quotient.size
      == moves.count(move => move is :divide(_, _) | :write_zero_and_ignore(_, _))
    invariant if has_begun or place == 0 { quotient.size >= 1 }
    invariant every move in moves { move is not :drop_remainder(_) }
    invariant if not has_begun { value(quotient) == 0 }
    invariant if never_looks_further and not has_begun and place > 0 { left.value() == 0 }
    invariant if never_looks_further and method is :single(_) {
      quotient.size == dividend.digits.size - place and every i in 0..quotient.size {
        quotient[i] == dividend.digits[place + i] / divisor.digits[0]
      }
    }

    next = dividend.digits[place]
    proof number.write_on_the_right(left.digits, next)
    proof number.write_on_the_right(dividend.digits[place + 1..], next)
    var part = Number([next] + left.digits)
    if has_begun and forgets and not left.is_zero() {
      part = Number([next])
      moves.push(:bring_down_alone(place, left))
    } else if has_begun {
      moves.push(:bring_down(place, part))
    }

    round = divide_once(place, part, multiples)
    prove if never_looks_further {
      part.value() == next and divisor.value() == divisor.digits[0]
    }

    prove if never_looks_further { round.times == next / divisor.digits[0] }
    left = round.left
    is_too_small_to_begin = round.times == 0 and not has_begun and place > 0
    if is_too_small_to_begin and not never_looks_further {
      moves.push(:look_further(round))
    } else if round.times == 0 and has_begun and skips_zero_at(place, method) {
      moves.push(:skip_zero(round))
    } else {
      written_at = if is_backwards { quotient.size } else { place }
      if is_too_small_to_begin and not left.is_zero() {
        moves.push(:write_zero_and_ignore(round, written_at))
        left = Number([])
      } else {
        moves.push(:divide(round, written_at))
      }

      proof number.write_on_the_right(quotient, round.times)
      if is_backwards { quotient.push(round.times) } else { quotient = [round.times] + quotient }
    }

    if round.times > 0 {
      moves.append([:multiply(round), :subtract(round)])
      has_begun = true
    }
  }

  prove if never_looks_further and method is :single(_) {
    quotient == dividend.digits.map(digit => digit / divisor.digits[0])
  }

  if not left.is_zero() {
    if method.has(:drops_remainder) or method.has(:divides_each_digit) {
      moves.push(:drop_remainder(replace(edit left, Number([]))))
    } else {
      moves.push(:write_remainder(left))
    }
  }

  // Some children write a 0 over each of the first digits that the divisor doesn't go into. In a
  // quotient that's written backwards, those zeros wouldn't be at the front.
  front_zeros = number.front_zeros(quotient)
    + if is_backwards { 0 } else { moves.count(move => move is :look_further(_)) }

  Work { moves, front_zeros, quotient: Number(quotient), remainder: left }
}

pub fn Work.leaves_off_remainder(self) -> Bool { @moves.any(move => move is :drop_remainder(_)) }

fn skips_zero_at(place: Size, method: Method) -> Bool {
  method.has(:skips_zeros) or (method.has(:skips_last_zero) and place == 0)
}

// The divisor times each digit.
fn times_table(divisor: Number) -> List<Number> {
  claim result.size == 10
  claim every times in 0..10 { result[times].value() == times * divisor.value() }

  var multiples = List<Number>()
  for times in 0..10 {
    multiples.push(multiplication.work(divisor, Number([times]), :right).product)
  }

  multiples
}

// Finds the largest multiple of the divisor that can be taken from `part`.
fn divide_once(place: Size, part: Number, multiples: [Number]) -> Round {
  require multiples.size == 10
  claim result.product == multiples[result.times]
  claim 0 <= result.left.value() == part.value() - result.product.value()
  claim result.times == 9 or part.value() < multiples[result.times + 1].value()

  for times in reverse 0..10 {
    invariant times == 10 or part.value() < multiples[times].value()

    if subtraction.work(part, multiples[times], :right) is some(done) {
      return Round { place, part, times, product: multiples[times], left: done.difference }
    }
  }

  panic("0 can be taken from any number")
}
