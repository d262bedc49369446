// The whole working of any problem, from writing it down to reading off the answer.
import ./division_steps
import ./method { Method }
import ./multiplication_steps
import ./paper { Mark, Step, Working }
import ./problem { Answer, Problem }
import ./subtraction_steps

// Returns none if the method gets stuck.
pub fn of(problem: Problem, method: Method) -> Working? {
  claim (result is none) == (problem.answer(method) is none)
  claim if result is some(done) { not done.steps.is_empty() }

  work = try problem.work(method)
  var working = match work {
    :subtraction(done) => subtraction_steps.lay_out(problem, done.moves)
    :multiplication(done) => multiplication_steps.lay_out(problem, done.moves, method)
    :division(done) => division_steps.lay_out(problem, done.moves)
  }

  working.steps.push(conclusion(working, problem, work.answer(), method))
  working
}

fn conclusion(working: Working, problem: Problem, answer: Answer, method: Method) -> Step {
  answer_marks = paper.after(working.steps)
    .values()
    .filter(mark => mark.spot.row == working.answer_row)
    .sorted_by(mark => -mark.spot.place)
  front_zeros = answer_marks.count(mark => mark.spot.place >= 0) - answer.number.digits.size
  preface = if front_zeros > 0 { "A 0 at the front isn't needed. " } else { "" }
  Step {
    words: preface
      + if method is :right { "So {problem} = {answer}." } else { "That gives {answer}." },
    marks: answer_marks[..front_zeros].map(mark => Mark { ..mark, ink: :crossed_out }),
    reads: paper.spots(answer_marks[front_zeros..]),
  }
}
