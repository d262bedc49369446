// The whole working of any problem, from writing it down to reading off the answer.
import ./division_steps
import ./habit { Habit }
import ./multiplication_steps
import ./paper { Mark, Step, Working }
import ./problem { Answer, Problem }
import ./subtraction_steps

// Returns none if the habit gets stuck.
pub fn of(problem: Problem, habit: Habit?) -> Working? {
  claim (result is none) == (problem.answer(habit) is none)
  claim if result is some(done) { not done.steps.is_empty() }

  work = try problem.work(habit)
  var working = match work {
    :subtraction(done) => subtraction_steps.lay_out(problem, done.moves)
    :multiplication(done) => multiplication_steps.lay_out(problem, done.moves, habit)
    :division(done) => division_steps.lay_out(problem, done.moves)
  }

  working.steps.push(conclusion(working, problem, work.answer(), habit))
  working
}

fn conclusion(working: Working, problem: Problem, answer: Answer, habit: Habit?) -> Step {
  answer_marks = paper.after(working.steps)
    .values()
    .filter(mark => mark.spot.row == working.answer_row)
    .sorted_by(mark => -mark.spot.place)
  front_zeros = answer_marks.count(mark => mark.spot.place >= 0) - answer.number.digits.size
  preface = if front_zeros > 0 { "A 0 at the front isn't needed. " } else { "" }
  Step {
    words: preface
      + if habit is none { "So {problem} = {answer}." } else { "That gives {answer}." },
    marks: answer_marks[..front_zeros].map(mark => Mark { ..mark, ink: :crossed_out }),
    reads: paper.spots(answer_marks[front_zeros..]),
  }
}
