import ./habit { Habit }
import ./helpers { entry_of, picture }

fn steps_of(question: Str, habit: Habit?) -> List<Step> {
  problem = entry_of("{question} = 0").problem
  :division(done) = (problem.work(habit) else panic("it got stuck")) else panic("it isn't one")
  lay_out(problem, done.moves).steps
}

test "a division goes down the page, with a 0 and a remainder on top" {
  steps = steps_of("4871 / 12", none)
  expect picture(steps) == """
            4 0 5 r 1 1
        ┌────────
    1 2 │ 4 8 7 1
        − 4 8
         ────
            0 7 1
            − 6 0
             ────
              1 1
    """
  expect steps[1..].map(step => step.words) == [
    "12 doesn't go into 4, so take in the next digit too.",
    "12 goes 4 times into 48. Write 4 on top.",
    "4 × 12 = 48. Write that under 48.",
    "48 − 48 = 0.",
    "Bring down the 7, which makes 7.",
    "12 doesn't go into 7. Write 0 on top.",
    "Bring down the 1, which makes 71.",
    "12 goes 5 times into 71. Write 5 on top.",
    "5 × 12 = 60. Write that under 71.",
    "71 − 60 = 11.",
    "There's nothing more to bring down, so the remainder is 11.",
  ]
}

test "a dividend that's too small is all remainder" {
  expect picture(steps_of("17 / 250", none)) == """
              0 r 1 7
          ┌────
    2 5 0 │ 1 7
    """
}

test "each wrong move is put into words" {
  expect steps_of("618 / 6", :skips_zeros)[5].words
    == "6 doesn't go into 1, so write nothing on top."
  expect steps_of("75 / 3", :forgets_leftovers)[4].words
    == "Forget the 1 that's left, and bring down the 5 by itself."
  expect steps_of("17 / 5", :drops_remainder)[5].words
    == "There's nothing more to bring down. The 2 that's left is ignored."
}

test "a quotient that's written backwards starts over the ones" {
  expect steps_of("516 / 4", :writes_backwards)[1].marks == [mark(quotient_row, 0, "1")]
}
