// Reads what a parent types: a problem and the child's answer, such as "618 / 6 = 13 r 0".
import unicode
import ./number { Digit, Number }
import ./problem { Operator, Problem, WrittenAnswer }

pub table Refusal | message: Str {
  no_operator     | "Put -, x or / between two numbers, as in 503 - 278 = 375."
  no_answer       | "Add = and the answer that your child wrote."
  not_a_number    | "Use whole numbers only: two for the problem, and one for the answer."
  stray_remainder | "Only a division can have a remainder."
  below_zero      | "To subtract in columns, the larger number has to come first."
  by_zero         | "Nothing can be divided by 0."
}

table operator_of(sign: Char) -> Operator? {
  '-' or '−' or '–'        => :minus
  'x' or 'X' or '*' or '×' => :times
  '/' or ':' or '÷'        => :divided_by
  else                     => none
}

pub fn read(line: Str) -> (Problem, WrittenAnswer) {
  (question, written) = line.cut('=')
  problem = read_problem(question)
  if written is not some(answer) or is_blank(answer) { fail Refusal.no_answer }
  (problem, read_answer(answer, problem.operator))
}

pub fn is_blank(text: Str) -> Bool { unicode.trim(text).is_empty() }

fn read_problem(text: Str) -> Problem {
  for sign in text.chars {
    operator = operator_of(sign) else continue
    (first, second) = text.cut_text("{sign}")
    return Problem(read_number(first), operator, read_number(second else panic("it has the sign")))
      else fail if operator == :minus { Refusal.below_zero } else { Refusal.by_zero }
  }

  fail Refusal.no_operator
}

fn read_answer(text: Str, operator: Operator) -> WrittenAnswer {
  lower = text.lower_ascii()
  (whole, rest) = lower.cut('r')
  digits = read_digits(whole)
  remainder = rest else return WrittenAnswer { digits }
  if operator != :divided_by { fail Refusal.stray_remainder }
  WrittenAnswer { digits, remainder: read_digits(remainder) }
}

fn read_number(text: Str) -> Number { Number(read_digits(text)) }

fn read_digits(text: Str) -> List<Digit> {
  number.parse_digits(unicode.trim(text)) else fail Refusal.not_a_number
}
