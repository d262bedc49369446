import ./helpers {
  all_methods, different_workings, drawn_questions, problem_for, problem_of, working_of,
}
import ./plain_model { worth }
import ./problem { Operator }

// The marks in a row that aren't crossed out, from left to right.
fn row_marks(steps: [Step], row: Size) -> List<Mark> {
  paper.after(steps)
    .values()
    .filter(mark => mark.spot.row == row and mark.ink != :crossed_out)
    .sorted_by(mark => -mark.spot.place)
}

// What a row's digits stand for, going by the columns that they're in.
fn row_value(steps: [Step], row: Size) -> i128 {
  var total: i128 = 0
  for mark in row_marks(steps, row) {
    if mark.spot.place >= 0 and mark.text.to_int() is some(digit) {
      total += digit * worth(mark.spot.place)
    }
  }

  total
}

test "the paper shows the answer that a method gives" (a: u32, b: u16, operator: Operator) {
  problem = problem_of(a, operator, b)
  for method in all_methods(operator) {
    working = of(problem, method) else continue
    shown = row_marks(working.steps, working.answer_row).map(mark => mark.text).join("")
    expect shown.replace("r", " r ") == "{problem.answer(method) else panic("it got stuck")}"
  }
}

test "each digit of a difference is in its column" (difference: u32, b: u32) {
  working = working_of(problem_of(Int(difference) + b, :minus, b))
  expect row_value(working.steps, working.answer_row) == difference
}

test "each digit of each row of a product is in its column" (a: u32, b: u32) {
  problem = problem_of(a, :times, b)
  working = working_of(problem)
  expect row_value(working.steps, working.answer_row) == i128(a) * b
  if b < 10 { return }

  for place, digit in problem.second.digits {
    expect row_value(working.steps, 5 + place) == i128(a) * digit * worth(place)
  }
}

test "each digit of a quotient, and of what's taken away, is in its column" (a: u32, b: u16) {
  divisor = max(Int(b), 1)
  working = working_of(problem_of(a, :divided_by, divisor))
  expect row_value(working.steps, working.answer_row) == a / divisor

  var left: i128 = a, row: Size = 3
  while not row_marks(working.steps, row).is_empty() {
    left -= row_value(working.steps, row)
    row += 3
  }

  expect left == a % divisor

  // Nothing is written below a dividend that the divisor doesn't go into.
  expect if a < divisor { row == 3 } else { row_value(working.steps, row - 1) == left }
}

test "each equation in the right working's words is true" (a: u32, b: u16, operator: Operator) {
  for step in working_of(problem_of(a, operator, b)).steps {
    words = step.words.words().map(word => word.trim_chars(ascii_set(".,")))
    at = words.find("=") else continue
    numbers = [at - 3, at - 1, at + 1].map(i => words[i].to_int() else panic("{step.words}"))
    match words[at - 2] {
      "−" => expect numbers[0] - numbers[1] == numbers[2]
      "×" => expect numbers[0] * numbers[1] == numbers[2]
      "÷" => expect numbers[0] / numbers[1] == numbers[2]
      else => expect words[..at].filter_map(word => word.to_int()).sum() == numbers[2]
    }
  }
}

test "zeros at the front of an answer are crossed out at the end" {
  steps = working_of(problem_of(503, :minus, 498)).steps
  last = steps[steps.size - 1]
  expect last.words == "A 0 at the front isn't needed. So 503 − 498 = 5."
  expect last.marks.map(mark => (mark.spot.place, mark.ink))
    == [(2, :crossed_out), (1, :crossed_out)]
}

test "no method writes over a digit, except to cross it out or to change a small one" (seed: u64) {
  for question in drawn_questions(seed, 2) {
    for (_, steps) in different_workings(problem_for(question)) {
      var written = Map<paper.Spot, Mark>()
      for mark in steps.flat_map(step => copy step.marks) {
        if written.get(mark.spot) is some(earlier) and earlier.ink != :note {
          expect mark == Mark { ..earlier, ink: :crossed_out }
        }

        written[mark.spot] = mark
      }
    }
  }
}

test "each method's last step reads off its answer, and only crosses out zeros" (seed: u64) {
  for question in drawn_questions(seed, 2) {
    problem = problem_for(question)
    for (method, steps) in different_workings(problem) {
      answer = question.answer(method) else panic("the model got stuck")
      (last, before) = (steps[steps.size - 1], paper.after(steps[..steps.size - 1]))
      expect last.reads.map(spot => before.get(spot)?.text else " ").join("")
        == answer.replace(" ", "")
      for mark in last.marks {
        expect mark.text == "0" and mark.ink == :crossed_out and before.get(mark.spot)?.text == "0"
        expect mark.spot.row == last.reads[0].row and mark.spot.place > last.reads[0].place
      }

      preface = if last.marks.is_empty() { "" } else { "A 0 at the front isn't needed. " }
      ending = if method is :right { "So {problem} = {answer}." } else { "That gives {answer}." }
      expect last.words == preface + ending
    }
  }
}
