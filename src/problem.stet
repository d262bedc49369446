// A homework problem of any of the three kinds, and the answer that a method gives for it.
import ./division
import ./method { Method }
import ./multiplication
import ./number { Digit, Number }
import ./subtraction

pub table Operator | sign: Str {
  minus            | "−"
  times            | "×"
  divided_by       | "÷"
}

pub type Problem {
  pub readonly first: Number,
  pub readonly operator: Operator,
  pub readonly second: Number,
}
  claim has_answer(@first, @operator, @second)

// The remainder is 0 unless there's one from a division.
pub data Answer { number: Number, remainder: Number = Number([]) }

// An answer with just the digits that a child wrote, even zeros that don't change its value. The
// remainder has no digits if none was written.
pub data WrittenAnswer { digits: List<Digit>, remainder: List<Digit> = [] }

pub fn WrittenAnswer.answer(self) -> Answer {
  claim result.number.value() == number.value(@digits)
  claim result.remainder.value() == number.value(@remainder)

  Answer { number: Number(@digits), remainder: Number(@remainder) }
}

// It has no 0 at the front and no "r 0".
pub spec fn WrittenAnswer.is_plain(self) -> Bool {
  (@digits.size <= 1 or @digits[@digits.size - 1] != 0)
    and (@remainder.is_empty() or number.value(@remainder) != 0)
}

pub type Work =
  | subtraction(subtraction.Work)
  | multiplication(multiplication.Work)
  | division(division.Work)

pub spec fn has_answer(first: Number, operator: Operator, second: Number) -> Bool {
  match operator {
    :minus => first.value() >= second.value()
    :times => true
    :divided_by => second.value() != 0
  }
}

// What arithmetic says, with no thought of digits or columns.
pub spec fn is_exact(problem: Problem, answer: Answer) -> Bool {
  (a, b) = (problem.first.value(), problem.second.value())
  (n, remainder) = (answer.number.value(), answer.remainder.value())
  match problem.operator {
    :minus => n == a - b and remainder == 0
    :times => n == a * b and remainder == 0
    :divided_by => n * b + remainder == a and 0 <= remainder < b
  }
}

// Returns none for a subtraction that would go below 0, or a division by 0.
pub fn Problem.new(first: Number, operator: Operator, second: Number) -> Problem? {
  claim (result is not none) == has_answer(first, operator, second)
  claim if result is some(made) {
    made.first == first and made.operator == operator and made.second == second
  }

  if operator == :minus and subtraction.work(first, second, :right) is none { return none }
  if operator == :divided_by and second.is_zero() { return none }
  Problem { first, operator, second }
}

// A habit of another operation changes nothing. Returns none if the method gets stuck.
pub fn Problem.work(self, method: Method) -> Work? {
  claim terminates
  claim never panics
  claim if not method.affects(@operator) { result is some(done) and is_exact(self, done.answer()) }

  followed = if method.affects(@operator) { method } else { Method.right }
  match @operator {
    :minus => :subtraction(try subtraction.work(@first, @second, followed))
    :times => :multiplication(multiplication.work(@first, @second, followed))
    :divided_by => :division(division.work(@first, @second, followed))
  }
}

pub fn Problem.answer(self, method: Method) -> Answer? { (try @work(method)).answer() }

// A child may leave off zeros that don't change the answer, but any that they did write have to
// suit the method too: 02 for 80 ÷ 4 doesn't come of leaving 0s out.
pub fn Problem.reproduces(self, method: Method, written: WrittenAnswer) -> Bool {
  claim if written.is_plain() and @answer(method) == written.answer() { result }
  claim result
    == (@work(method) is some(done)
      and done.answer() == written.answer()
      and could_read_as(done, method, written))

  done = @work(method) else return false
  answer = written.answer()
  has_r_0 = not written.remainder.is_empty() and answer.remainder.is_zero()
  done.answer() == answer
    and number.front_zeros(written.digits) <= done.front_zeros()
    and not (has_r_0 and done is :division(divided) and divided.leaves_off_remainder())
}

// The method's moves write as many digits as the child did, or more. And if the child wrote a
// remainder, even 0, they don't leave one off.
spec fn could_read_as(work: Work, method: Method, written: WrittenAnswer) -> Bool {
  match work {
    :subtraction(done) => written.digits.size <= subtraction.answer_width(done.moves)
    :multiplication(done) => written.digits.size <= multiplication.answer_width(done.moves)
    :division(done) => written.digits.size <= division.answer_width(done.moves, method)
      and (written.remainder.is_empty()
        or every move in done.moves { move is not :drop_remainder(_) })
  }
}

fn Work.front_zeros(self) -> Size {
  match self {
    :subtraction(done) => done.front_zeros
    :multiplication(done) => done.front_zeros
    :division(done) => done.front_zeros
  }
}

pub fn Work.answer(self) -> Answer {
  match self {
    :subtraction(done) => Answer { number: done.difference }
    :multiplication(done) => Answer { number: done.product }
    :division(done) => Answer { number: done.quotient, remainder: done.remainder }
  }
}

pub Problem is Shown {
  fn text(self) -> Text { "{@first} {@operator.sign} {@second}" }
}

pub Answer is Shown {
  fn text(self) -> Text {
    if @remainder.is_zero() { "{@number}" } else { "{@number} r {@remainder}" }
  }
}

pub WrittenAnswer is Shown {
  fn text(self) -> Text {
    whole = number.digits_text(@digits)
    if @remainder.is_empty() { whole } else { "{whole} r {number.digits_text(@remainder)}" }
  }
}
