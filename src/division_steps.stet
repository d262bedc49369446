// Puts a long division's moves on paper and into words.
import ./division { Move, Round }
import ./paper { Mark, Spot, Step, Working, digit_marks, mark, spots }
import ./problem { Problem }

const quotient_row = 0
const line_row = 1
const dividend_row = 2

pub fn lay_out(problem: Problem, moves: [Move]) -> Working {
  (dividend, divisor) = (problem.first.digits, problem.second)
  divisor_marks = digit_marks(divisor.digits, dividend_row, dividend.size + 1)
  var steps: List<Step> = [
    Step {
      words: "Write {divisor} outside and {problem.first} inside, and start on the left.",
      marks: divisor_marks + bracket(dividend.size) + digit_marks(dividend, dividend_row),
    },
  ]

  var row: Size = dividend_row  // The number that's being divided is in this row.
  for move in moves {
    match move {
      :look_further(round) => steps.push(Step {
        words: "{divisor} doesn't go into {round.part}, so take in the next digit too.",
        reads: spots(divisor_marks) + part_spots(round, row),
      })
      :divide(round, written_at) => steps.push(Step {
        words: if round.times == 0 {
          "{divisor} doesn't go into {round.part}. Write 0 on top."
        } else {
          "{divisor} goes {how_often(round.times)} into {round.part}. Write {round.times} on top."
        },
        marks: [mark(quotient_row, written_at, "{round.times}")],
        reads: spots(divisor_marks) + part_spots(round, row),
      })
      :multiply(round) => steps.push(Step {
        words: "{round.times} × {divisor} = {round.product}. Write that under {round.part}.",
        marks: digit_marks(round.product.digits, row + 1, round.place),
        reads: spots(divisor_marks),
      })
      :subtract(round) => {
        width = round.part.digits.size
        steps.push(Step {
          words: "{round.part} − {round.product} = {round.left}.",
          marks: [mark(row + 1, round.place + width, "−")]
            + paper.line_marks(width, row + 2, round.place)
            + digit_marks(round.left.digits, row + 3, round.place),
          reads: part_spots(round, row) + part_spots(round, row + 1),
        })

        row += 3
      }
      :bring_down(place, part) => steps.push(Step {
        words: "Bring down the {dividend[place]}, which makes {part}.",
        marks: digit_marks([dividend[place]], row, place),
        reads: [Spot { row: dividend_row, place }],
      })
      :write_remainder(left) => steps.push(Step {
        words: "There's nothing more to bring down, so the remainder is {left}.",
        marks: [mark(quotient_row, -1, "r")]
          + digit_marks(left.digits, quotient_row, -1 - left.digits.size),
        reads: spots(digit_marks(left.digits, row)),
      })
      :skip_zero(round) => steps.push(Step {
        words: "{divisor} doesn't go into {round.part}, so write nothing on top.",
        reads: spots(divisor_marks) + part_spots(round, row),
      })
      :write_zero_and_ignore(round, written_at) => steps.push(Step {
        words: "{divisor} doesn't go into {round.part}. "
          + "Write 0 on top, and ignore the {round.left} that's left.",
        marks: [mark(quotient_row, written_at, "0")]
          + digit_marks(round.left.digits, row, round.place, :crossed_out),
        reads: spots(divisor_marks) + part_spots(round, row),
      })
      :bring_down_alone(place, forgotten) => steps.push(Step {
        words: "Forget the {forgotten} that's left, and bring down the {dividend[place]} by itself.",
        marks: digit_marks(forgotten.digits, row, place + 1, :crossed_out)
          + digit_marks([dividend[place]], row, place),
        reads: [Spot { row: dividend_row, place }],
      })
      :drop_remainder(left) => steps.push(Step {
        words: "There's nothing more to bring down. The {left} that's left is ignored.",
        reads: spots(digit_marks(left.digits, row)),
      })
    }
  }

  Working { steps, answer_row: quotient_row }
}

fn bracket(width: Size) -> List<Mark> {
  [mark(line_row, width, "┌"), mark(dividend_row, width, "│")] + paper.line_marks(width, line_row)
}

fn part_spots(round: Round, row: Size) -> List<Spot> {
  spots(digit_marks(round.part.digits, row, round.place))
}

table how_often(times: Int) -> Text {
  1    => "once"
  2    => "twice"
  else => "{times} times"
}
