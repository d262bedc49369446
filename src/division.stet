// Long division: divide, multiply, subtract and bring down, from the leftmost digit to the ones.
import ./method { Method }
import ./multiplication
import ./number { Digit, Number, value }
import ./subtraction

// `part` is the number being divided, whose last digit is the dividend's at `place`. The divisor
// goes into it `times` times, which uses up `product` and leaves `left`.
pub data Round { place: Size, part: Number, times: Digit, product: Number, left: Number }

pub type Move =
  | look_further(Round)  // The divisor doesn't go into the first digits.
  | divide(Round, written_at: Size)
  | multiply(Round)
  | subtract(Round)
  | bring_down(place: Size, part: Number)
  | write_remainder(Number)
  // Only habits make the rest.
  | skip_zero(Round)
  | write_zero_and_ignore(Round, written_at: Size)  // in place of looking further
  | bring_down_alone(place: Size, forgotten: Number)
  | drop_remainder(Number)

// `front_zeros` is how many zeros may be written in front of the quotient.
pub data Work { moves: List<Move>, front_zeros: Size, quotient: Number, remainder: Number }

// How many digits these moves write on top. Unless that's done backwards, a child may also put a 0
// over each first digit that the divisor doesn't go into.
pub spec fn answer_width(moves: [Move], method: Method) -> Int {
  moves.count(move => move is :divide(_, _) | :write_zero_and_ignore(_, _))
    + if method.has(:writes_backwards) { 0 } else { moves.count(move => move is :look_further(_)) }
}

// What a method does at each point where a habit can go wrong. The defaults are the right way.
data Choices {
  looks_further: Bool = true,    // past a first digit that the divisor doesn't go into
  keeps_leftovers: Bool = true,  // when the next digit is brought down
  writes_inner_zeros: Bool = true,
  writes_last_zero: Bool = true,
  writes_left_to_right: Bool = true,
  writes_remainder: Bool = true,
}

// This is all that each habit changes.
fn Choices.new(method: Method, divisor: Number) -> Choices {
  var choices = Choices {}
  if method.has(:skips_zeros) {
    choices.writes_inner_zeros = false
    choices.writes_last_zero = false
  }

  if method.has(:skips_last_zero) { choices.writes_last_zero = false }
  if method.has(:drops_remainder) { choices.writes_remainder = false }
  if method.has(:forgets_leftovers) { choices.keeps_leftovers = false }
  if method.has(:divides_each_digit) {
    // Whatever is left is ignored, at the start, on the way and at the end. But a longer divisor
    // goes into no digit alone, so with one of those it starts as the right method does.
    choices.looks_further = divisor.digits.size > 1
    choices.keeps_leftovers = false
    choices.writes_remainder = false
  }

  if method.has(:writes_backwards) { choices.writes_left_to_right = false }
  choices
}

pub fn work(dividend: Number, divisor: Number, method: Method) -> Work {
  require not divisor.is_zero()
  claim terminates
  claim never panics
  claim if method is :right {
    result.quotient.value() * divisor.value() + result.remainder.value() == dividend.value()
      and 0 <= result.remainder.value() < divisor.value()
  }

  claim if method == :single(:divides_each_digit) and divisor.digits is [only] {
    result.remainder.is_zero()
      and result.quotient.value() == value(dividend.digits.map(digit => digit / only))
  }

  claim result.front_zeros + result.quotient.digits.size == answer_width(result.moves, method)
  claim every move in result.moves {
    if move is :drop_remainder(dropped) {
      (method.has(:drops_remainder) or method.has(:divides_each_digit))
        and not dropped.is_zero()
        and result.remainder.is_zero()
    }
  }

  choices = Choices(method, divisor)
  multiples = times_table(divisor)
  var so_far = Progress {}
  for place in reverse 0..dividend.digits.size {
    // What's left is less than the divisor, which is why one digit of the quotient is always
    // enough.
    invariant 0 <= so_far.left.value() < divisor.value()
    invariant if so_far.has_subtracted or place == 0 { not so_far.quotient.is_empty() }
    invariant if choices.looks_further and not so_far.has_subtracted and place > 0 {
      so_far.quotient.is_empty()
    }

    invariant if method is :right {
      value(so_far.quotient) * divisor.value() + so_far.left.value()
        == value(dividend.digits[place..])
    }

    invariant if method == :single(:divides_each_digit) and divisor.digits is [only] {
      has_divided_each(so_far, dividend.digits, place, only)
    }

    proof number.write_on_the_right(dividend.digits[place + 1..], dividend.digits[place])
    part = so_far.bring_down(place, dividend.digits[place], choices)
    round = divide_once(place, part, multiples)

    // This step only makes the proof quicker.
    prove if method == :single(:divides_each_digit) and divisor.digits is [only] {
      part.value() == dividend.digits[place] and round.times == dividend.digits[place] / only
    }

    so_far.divide(round, choices)
    so_far.multiply_and_subtract(round)
  }

  so_far.finish(choices)
}

// Each digit from `place` leftward has been divided alone, and nothing of it will reach the next.
spec fn has_divided_each(so_far: Progress, dividend: [Digit], place: Int, divisor: Int) -> Bool {
  (so_far.has_subtracted or place == 0 or so_far.left.value() == 0)
    and so_far.quotient.size == dividend.size - place
    and every i in 0..so_far.quotient.size { so_far.quotient[i] == dividend[place + i] / divisor }
}

pub fn Work.leaves_off_remainder(self) -> Bool { @moves.any(move => move is :drop_remainder(_)) }

// A division that's under way. `left` is what hasn't been divided of the digits that were read.
type Progress {
  moves: List<Move> = [],
  quotient: List<Digit> = [],
  left: Number = Number([]),
  has_subtracted: Bool = false,
}
  claim @quotient.size == @moves.count(move => move is :divide(_, _) | :write_zero_and_ignore(_, _))
  claim every move in @moves { move is not :drop_remainder(_) }

// Joins the dividend's next digit to what's left, and returns the number to divide.
fn Progress.bring_down(edit self, place: Size, digit: Digit, choices: Choices) -> Number {
  if @has_subtracted and not choices.keeps_leftovers and not @left.is_zero() {
    @moves.push(:bring_down_alone(place, @left))
    return Number([digit])
  }

  proof number.write_on_the_right(@left.digits, digit)
  part = Number([digit] + @left.digits)

  // Until something has been subtracted, the digits are read where they stand.
  if @has_subtracted { @moves.push(:bring_down(place, part)) }
  part
}

// Writes on top how many times the divisor goes in, unless that's a 0 that isn't written.
fn Progress.divide(edit self, round: Round, choices: Choices) {
  is_too_small_to_begin = round.times == 0 and not @has_subtracted and round.place > 0
  writes_zero = if round.place == 0 { choices.writes_last_zero } else { choices.writes_inner_zeros }
  @left = round.left
  if is_too_small_to_begin and choices.looks_further {
    @moves.push(:look_further(round))
  } else if is_too_small_to_begin and not round.left.is_zero() {
    @moves.push(:write_zero_and_ignore(round, write_on_top(edit @quotient, round, choices)))
    @left = Number([])
  } else if round.times == 0 and @has_subtracted and not writes_zero {
    @moves.push(:skip_zero(round))
  } else {
    @moves.push(:divide(round, write_on_top(edit @quotient, round, choices)))
  }
}

// Adds the round's digit to the quotient, and returns the place that it's written in.
fn write_on_top(edit quotient: List<Digit>, round: Round, choices: Choices) -> Size {
  if not choices.writes_left_to_right {
    quotient.push(round.times)
    return quotient.size - 1
  }

  proof number.write_on_the_right(quotient, round.times)
  quotient = [round.times] + quotient
  round.place
}

// After a 0 in the quotient, there's nothing to subtract.
fn Progress.multiply_and_subtract(edit self, round: Round) {
  if round.times == 0 { return }
  @moves.append([:multiply(round), :subtract(round)])
  @has_subtracted = true
}

// What's left after the last digit is the remainder.
fn Progress.finish(take self, choices: Choices) -> Work {
  var Progress { moves, quotient, left, .. } = take self
  if not left.is_zero() {
    if choices.writes_remainder {
      moves.push(:write_remainder(left))
    } else {
      moves.push(:drop_remainder(replace(edit left, Number([]))))
    }
  }

  // Some children write a 0 over each of the first digits that the divisor doesn't go into. In a
  // quotient that's written backwards, those zeros wouldn't be at the front.
  front_zeros = number.front_zeros(quotient)
    + if choices.writes_left_to_right { moves.count(move => move is :look_further(_)) } else { 0 }

  Work { moves, front_zeros, quotient: Number(quotient), remainder: left }
}

// The divisor times each digit.
fn times_table(divisor: Number) -> List<Number> {
  claim result.size == 10
  claim every times in 0..10 { result[times].value() == times * divisor.value() }

  var multiples = List<Number>()
  for times in 0..10 {
    multiples.push(multiplication.work(divisor, Number([times]), :right).product)
  }

  multiples
}

// Finds the largest multiple of the divisor that can be taken from `part`.
fn divide_once(place: Size, part: Number, multiples: [Number]) -> Round {
  require multiples.size == 10
  claim result.product == multiples[result.times]
  claim 0 <= result.left.value() == part.value() - result.product.value()
  claim result.times == 9 or part.value() < multiples[result.times + 1].value()

  for times in reverse 0..10 {
    invariant times == 10 or part.value() < multiples[times].value()

    if subtraction.work(part, multiples[times], :right) is some(done) {
      return Round { place, part, times, product: multiples[times], left: done.difference }
    }
  }

  panic("0 can be taken from any number")
}
