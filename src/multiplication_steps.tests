import ./helpers { entry_of, picture }

fn steps_of(question: Str, habit: Habit?) -> List<Step> {
  problem = entry_of("{question} = 0").problem
  :multiplication(done) =
    (problem.work(habit) else panic("it got stuck")) else panic("it isn't one")
  lay_out(problem, done.moves, habit).steps
}

test "each row is written in its place, and then they're added" {
  steps = steps_of("68 x 47", none)
  expect picture(steps) == """
           3
           6 8
         × 4 7
        ──────
       1
         4 7 6
     + 2 7 2 0
    ──────────
       3 1 9 6
    """
  expect steps[1..].map(step => step.words) == [
    "Multiply by the 7 in the ones first.",
    "7 × 8 = 56. Write 6 and carry 5.",
    "7 × 6 = 42, and the carried 5 makes 47. Write 47.",
    "Now the 4. It's in the tens, so its row ends in 1 zero.",
    "4 × 8 = 32. Write 2 and carry 3.",
    "4 × 6 = 24, and the carried 3 makes 27. Write 27.",
    "Now add the rows.",
    "Ones: 6 + 0 = 6. Write 6.",
    "Tens: 7 + 2 = 9. Write 9.",
    "Hundreds: 4 + 7 = 11. Write 1 and carry 1.",
    "Thousands: there's only 2, and the carried 1 makes 3. Write 3.",
  ]
}

test "one row is the answer, with nothing to add" {
  expect picture(steps_of("476 x 3", none)) == """
       2 1
       4 7 6
     ×     3
    ────────
     1 4 2 8
    """
}

test "a row's carries are rubbed out before the next row" {
  expect not picture(steps_of("68 x 17", none)).contains("5\n")
  expect picture(steps_of("68 x 17", none)[..4]).contains("5\n")
}

test "each wrong move is put into words" {
  expect steps_of("47 x 6", :forgets_carry)[2].words
    == "6 × 4 = 24, and the carried 4 is forgotten. Write 24."
  expect steps_of("47 x 6", :adds_carry_first)[2].words
    == "4 and the carried 4 make 8, and 6 × 8 = 48. Write 48."
  expect steps_of("47 x 6", :carries_wrong_digit)[1].words == "6 × 7 = 42. Write 4 and carry 2."
  expect steps_of("47 x 6", :never_carries)[1].words == "6 × 7 = 42. Write 42."
  expect steps_of("47 x 0", :times_zero_is_n)[1].words == "0 × 7 = 7. Write 7."
  expect steps_of("47 x 36", :no_placeholder)[4].words
    == "Now the 3. Start its row in the ones again."
  expect steps_of("68 x 47", :adds_without_carry)[11].words
    == "Thousands: there's only 2, and the carried 1 is forgotten. Write 2."
}
