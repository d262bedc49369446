import random
import ./app
import ./diagnosis { Entry }
import ./habit { Habit }
import ./method { Method, Pair }
import ./number { Number }
import ./paper { Step, Working }
import ./plain_model { Question }
import ./problem { Operator, Problem }
import ./sheet { Scroll, Sheet, Window }
import ./working

pub fn number_of(n: i128) -> Number {
  Number(number.parse_digits("{n}") else panic("{n} is negative"))
}

pub fn entry_of(line: Str) -> Entry {
  app.entry_of(line) catch refusal { panic("{refusal.message}") }
}

// The paper after these steps, without the margin that all of its rows share.
pub fn picture(steps: [Step]) -> Text {
  sheet = Sheet.around(steps)
  window = Window { columns: sheet.columns(), rows: sheet.rows }
  text = sheet.draw(steps, :usual, window, Scroll {}).text()
  lines = text.lines().filter(line => not line.is_blank())
  margin = lines.map(line => line.size - line.trim_start().size).min() else 0
  lines.map(line => line[margin..].trim_end()).join("\n")
}

// Makes a problem of any two numbers, by swapping them for a subtraction or dividing by 1 for 0.
pub fn problem_of(a: Int, operator: Operator, b: Int) -> Problem {
  (first, second) = match operator {
    :minus => (max(a, b), min(a, b))
    :times => (a, b)
    :divided_by => (a, max(b, 1))
  }

  Problem(number_of(first), operator, number_of(second)) else panic("it has no answer")
}

pub fn problem_for(question: Question) -> Problem {
  problem_of(question.first, question.operator, question.second)
}

// For a method that doesn't get stuck.
pub fn working_of(problem: Problem, method: Method = :right) -> Working {
  working.of(problem, method) else panic("it got stuck")
}

// The steps for a problem as it's typed, such as "503 - 278", with no habit, one or a pair.
pub fn steps_of(typed: Str, habit: Habit? = none, other: Habit? = none) -> List<Step> {
  working_of(entry_of("{typed} = 0").problem, method_of(habit, other)).steps
}

// Two numbers for each problem, of up to eight digits. Many habits only show at a 0, or at a 1 that
// has lent, so half of the digits are those.
pub fn drawn_operands(seed: u64, count: Size) -> List<(Int, Int)> {
  var rng = random.new(seed), operands = List<(Int, Int)>()
  for _ in 0..count {
    operands.push((drawn_number(edit rng), drawn_number(edit rng)))
  }

  operands
}

// Dividends and divisors. Every other one has its zeros in the quotient, and not in the dividend.
pub fn drawn_divisions(seed: u64, count: Size) -> List<(Int, Int)> {
  var rng = random.new(seed), operands = List<(Int, Int)>()
  for index in 0..count {
    drawn = drawn_number(edit rng)
    divisor = max(drawn_number(edit rng, longest: 4), 1)
    remainder = drawn_number(edit rng, longest: 2) % divisor
    operands.push((if index % 2 == 0 { drawn } else { drawn * divisor + remainder }, divisor))
  }

  operands
}

// As many problems of each operation as `count` says.
pub fn drawn_questions(seed: u64, count: Size) -> List<Question> {
  operands = drawn_operands(seed, count)
  operands.map(((a, b)) => Question { first: max(a, b), operator: :minus, second: min(a, b) })
    + operands.map(((first, second)) => Question { first, operator: :times, second })
    + drawn_divisions(seed, count)
      .map(((first, second)) => Question { first, operator: :divided_by, second })
}

fn drawn_number(edit rng: random.Rng, longest: Size = 8) -> Int {
  digits = [0, 0, 0, 0, 0, 0, 1, 1, 2, 3, 4, 5, 6, 7, 8, 9]
  var drawn = rng.below(10)
  for _ in 0..rng.below(longest) { drawn = drawn * 10 + digits[rng.below(digits.size)] }
  drawn
}

pub fn method_of(habit: Habit?, other: Habit? = none) -> Method {
  first = habit else return :right
  second = other else return :single(first)
  :pair(Pair(first, second) else panic("{first} and {second} make no pair"))
}

// The right method, each habit of any operation, and each pair of this one.
pub fn all_methods(operator: Operator) -> List<Method> {
  plain_model.methods().filter(method => method is not :pair(_) or method.affects(operator))
}

// The right working's steps, and those of each method that changes any of them and doesn't get
// stuck.
pub fn different_workings(problem: Problem) -> List<(Method, List<Step>)> {
  var found = List<(Method, List<Step>)>()
  for method in all_methods(problem.operator) {
    done = working.of(problem, method) else continue
    if method is :right or done.steps != found[0].1 { found.push((method, done.steps)) }
  }

  found
}
