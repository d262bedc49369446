// Puts a long multiplication's moves on paper and into words.
import ./method { Method }
import ./multiplication { Factor, Move, Product, Sum, Written }
import ./number
import ./paper { Mark, Spot, Step, Working, bottom_row, mark, notes_row, top_row }
import ./problem { Problem }

// If there are rows to add, the carries of their sum go between them and the line.
const sum_notes_row = paper.line_row + 1

pub fn lay_out(problem: Problem, moves: [Move], method: Method) -> Working {
  (top, bottom) = (problem.first.digits, problem.second.digits)
  first_row = if bottom.size > 1 { sum_notes_row + 1 } else { paper.line_row + 1 }
  sum_row = first_row + bottom.size + 1
  var steps: List<Step> = [paper.stacked(top, problem.operator.sign, bottom)]
  var answer_row = first_row, shift = 0, carries = List<Mark>()
  for move in moves {
    match move {
      :start_row(by, zeros) => {
        rubbed_out = carries.map(carry => Mark { ..carry, text: "" })
        steps.push(Step {
          words: start_words(by, zeros),
          marks: rubbed_out + paper.digit_marks(List.filled(zeros, 0), first_row + by.place),
          reads: [Spot { row: bottom_row, place: by.place }],
        })

        (shift, carries) = (zeros, [])
      }
      :multiply(product) => {
        written = product.written
        column = written.place - shift
        carry = carry_marks(written, notes_row, column)
        steps.push(Step {
          words: "{product_words(product, method)} {written_words(written)}",
          marks: paper.digit_marks(written.digits, first_row + product.row, written.place) + carry,
          reads: [
            Spot { row: notes_row, place: column },
            Spot { row: top_row, place: product.top.place },
            Spot { row: bottom_row, place: product.by.place },
          ],
        })

        carries += carry
      }
      :start_adding(width) => {
        answer_row = sum_row
        steps.push(Step {
          words: "Now add the rows.",
          marks: [mark(sum_row - 2, width, "+")] + paper.line_marks(width + 1, sum_row - 1),
        })
      }
      :add(sum) => {
        written = sum.written
        steps.push(Step {
          words: "{paper.heading(written.place)}: {sum_words(sum, method)} {written_words(written)}",
          marks: paper.digit_marks(written.digits, sum_row, written.place)
            + carry_marks(written, sum_notes_row, written.place),
          reads: List.filled_by(bottom.size + 1, i => Spot {
            row: sum_notes_row + i,
            place: written.place,
          }),
        })
      }
    }
  }

  Working { steps, answer_row }
}

// A carry goes above the next column.
fn carry_marks(written: Written, row: Size, place: Int) -> List<Mark> {
  if written.carry == 0 { [] } else { [mark(row, place + 1, "{written.carry}", :note)] }
}

fn start_words(by: Factor, zeros: Size) -> Text {
  if by.place == 0 { return "Multiply by the {by.digit} in the ones first." }
  if zeros == 0 {
    return "Now the {by.digit}. Start its row in the ones again."
  }

  "Now the {by.digit}. It's in {paper.column_name(by.place)}, so its row ends in "
    + "{zeros.with_noun("zero", "zeros")}."
}

fn product_words(product: Product, method: Method) -> Text {
  (by, top, carry, total) =
    (product.by.digit, product.top.digit, product.carry, product.written.total)
  if method.has(:adds_carry_first) and carry > 0 {
    return "{top} and the carried {carry} make {top + carry}, and {by} × {top + carry} = {total}."
  }

  with_carry("{by} × {top} =", carry, total, is_forgotten: method.has(:forgets_carry))
}

fn sum_words(sum: Sum, method: Method) -> Text {
  addends = sum.addends.map(digit => "{digit}").join(" + ")
  lead = if sum.addends.size > 1 { "{addends} =" } else { "there's only" }
  with_carry(lead, sum.carry, sum.written.total, is_forgotten: method.has(:adds_without_carry))
}

fn with_carry(lead: Str, carry: Size, total: Size, is_forgotten: Bool) -> Text {
  if carry == 0 { return "{lead} {total}." }
  if is_forgotten {
    return "{lead} {total}, and the carried {carry} is forgotten."
  }

  "{lead} {total - carry}, and the carried {carry} makes {total}."
}

fn written_words(written: Written) -> Text {
  digits = number.digits_text(written.digits)
  if written.carry == 0 { "Write {digits}." } else { "Write {digits} and carry {written.carry}." }
}
