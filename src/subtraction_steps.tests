import ./habit { Habit }
import ./helpers { entry_of, picture }

fn steps_of(question: Str, habit: Habit?) -> List<Step> {
  problem = entry_of("{question} = 0").problem
  :subtraction(done) = (problem.work(habit) else panic("it got stuck")) else panic("it isn't one")
  lay_out(problem, done.moves).steps
}

test "borrows are written above the digits that they replace" {
  steps = steps_of("503 - 278", none)
  expect picture(steps) == """
         4  9 13
         5  0  3
      −  2  7  8
    ────────────
         2  2  5
    """
  expect steps[1..].map(step => step.words) == [
    "Ones: 3 is too small to take 8 from.",
    "Borrow from the hundreds: 5 becomes 4, and 0 becomes 10 in the tens.",
    "Borrow from the tens: 10 becomes 9, and 3 becomes 13 in the ones.",
    "Ones: 13 − 8 = 5.",
    "Tens: 9 − 7 = 2.",
    "Hundreds: 4 − 2 = 2.",
  ]
}

test "only the digits that were rewritten are crossed out" {
  marks = paper.after(steps_of("653 - 128", none)).values()
  expect marks.filter(each => each.ink == :crossed_out).map(each => each.text) == ["3", "5"]
}

test "each wrong move is put into words" {
  expect steps_of("52 - 38", :smaller_from_larger)[2].words
    == "Ones: turn it around instead, 8 − 2 = 6."
  expect steps_of("52 - 38", :borrows_for_free)[2].words
    == "Ones: 2 becomes 12, but no other column goes down."
  expect steps_of("52 - 38", :zero_if_too_small)[2].words == "Ones: it can't be done, so write 0."
}

test "columns past the millions are numbered" {
  expect steps_of("10000000 - 1", none)[2].words
    == "Borrow from column 8: 1 becomes 0, and 0 becomes 10 in the millions."
}
