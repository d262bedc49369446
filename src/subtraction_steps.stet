// Puts a subtraction's moves on paper and into words.
import ./number { Digit }
import ./paper {
  Mark, Spot, Step, Working, bottom_row, column_name, heading, mark, notes_row, top_row,
}
import ./problem { Problem }
import ./subtraction { Column, Move, Rewrite }

const answer_row = paper.line_row + 1

pub fn lay_out(problem: Problem, moves: [Move]) -> Working {
  top = problem.first.digits
  var steps: List<Step> = [paper.stacked(top, problem.operator.sign, problem.second.digits)]
  var filled: Size = 0  // How many digits the answer has so far.
  for move in moves {
    steps.push(match move {
      :too_small(column) => Step {
        words: "{heading(column.place)}: {column.top} is too small to take {column.bottom} from.",
        reads: squares(column),
      }
      :borrow(lender, borrower) => Step {
        words: "Borrow from {column_name(lender.place)}: {change(lender)}, "
          + "and {change(borrower)} in {column_name(borrower.place)}.",
        marks: rewritten(lender, problem) + rewritten(borrower, problem),
      }
      :take_away(column, digit) =>
        write(column, "{column.top} − {column.bottom} = {digit}.", [digit], edit filled)
      :rewrite_for_free(rewrite) => Step {
        words: "{heading(rewrite.place)}: {change(rewrite)}, but no other column goes down.",
        marks: rewritten(rewrite, problem),
      }
      :take_upside_down(column, digit) => {
        words = "turn it around instead, {column.bottom} − {column.top} = {digit}."
        write(column, words, [digit], edit filled)
      }
      :give_up(column) => write(column, "it can't be done, so write 0.", [0], edit filled)
      :write_ten(column) => write(column, "10 − 0 = 10. Write it whole.", [0, 1], edit filled)
    })
  }

  Working { steps, answer_row }
}

// A result goes to the left of those so far, so a 10 moves the later ones over.
fn write(column: Column, words: Str, digits: [Digit], edit filled: Size) -> Step {
  marks = paper.digit_marks(digits, answer_row, filled)
  filled += digits.size
  Step { words: "{heading(column.place)}: {words}", marks, reads: squares(column) }
}

fn squares(column: Column) -> List<Spot> {
  [notes_row, top_row, bottom_row].map(row => Spot { row, place: column.place })
}

fn change(rewrite: Rewrite) -> Text { "{rewrite.was} becomes {rewrite.now}" }

fn rewritten(rewrite: Rewrite, problem: Problem) -> List<Mark> {
  [
    mark(top_row, rewrite.place, "{problem.first.digits[rewrite.place]}", :crossed_out),
    mark(notes_row, rewrite.place, "{rewrite.now}", :note),
  ]
}
