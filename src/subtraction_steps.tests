import ./habit { Habit }
import ./helpers { different_workings, drawn_operands, picture, problem_of, steps_of }
import ./method { Method }
import ./pencil { Page, read_words, squares_read }

test "borrows are written above the digits that they replace" {
  steps = steps_of("503 - 278")
  expect picture(steps) == """
         4  9 13
         5  0  3
      −  2  7  8
    ────────────
         2  2  5
    """
  expect steps[1..].map(step => step.words) == [
    "Ones: 3 is too small to take 8 from.",
    "Borrow from the hundreds: 5 becomes 4, and 0 becomes 10 in the tens.",
    "Borrow from the tens: 10 becomes 9, and 3 becomes 13 in the ones.",
    "Ones: 13 − 8 = 5.",
    "Tens: 9 − 7 = 2.",
    "Hundreds: 4 − 2 = 2.",
    "So 503 − 278 = 225.",
  ]
}

test "only the digits that were rewritten are crossed out" {
  marks = paper.after(steps_of("653 - 128")).values()
  expect marks.filter(each => each.ink == :crossed_out).map(each => each.text) == ["3", "5"]
}

test "each wrong move is put into words" {
  expect steps_of("52 - 38", :smaller_from_larger)[2].words
    == "Ones: turn it around instead, 8 − 2 = 6."
  expect steps_of("52 - 38", :borrows_for_free)[2].words
    == "Ones: 2 becomes 12, but no other column goes down."
  expect steps_of("52 - 38", :zero_if_too_small)[2].words == "Ones: it can't be done, so write 0."
}

test "leaving 0s as 10s and stopping at a 0 can give one answer, but by different borrows" {
  expect picture(steps_of("7003 - 2478", :zeros_to_tens)[..6]) == """
         6 10 10 13
         7  0  0  3
      −  2  4  7  8
    ───────────────
                  5
    """
  expect picture(steps_of("7003 - 2478", :stops_at_zero)[..4]) == """
                 13
         7  0  0  3
      −  2  4  7  8
    ───────────────
                  5
    """
}

test "a 10 is written whole, and the results to its left move over" {
  steps = steps_of("5002 - 1304", :zeros_to_tens)
  expect picture(steps) == """
         4 10 10 12
         5  0  0  2
      −  1  3  0  4
    ───────────────
      3  7  1  0  8
    """
  expect steps[6].words == "Tens: 10 − 0 = 10. Write it whole."
}

test "columns past the millions are numbered" {
  expect steps_of("10000000 - 1")[2].words
    == "Borrow from column 8: 1 becomes 0, and 0 becomes 10 in the millions."
}

// Follows a working with a pencil. `place` is the column that's being worked.
type Follower { page: Page, method: Method, place: Int = 0 }

fn Follower.above(self, place: Int) -> Int {
  @page.number_at(0, place) else @page.number_at(1, place) else panic("the column is empty")
}

fn Follower.rewrite(edit self, column: Int, was: Int, now: Int) {
  expect column > @place and was == @above(column - 1)
  @page.cross_out(1, column - 1)
  @page.write(0, column - 1, "{now}", :note)
}

fn Follower.answer(edit self, column: Int, result: Int) {
  expect column == @place + 1
  @page.write_number(
    4,
    if @method.has(:zeros_to_tens) { @page.row_length(4) } else { @place },
    result,
  )
  @place += 1
}

fn Follower.follow(edit self, step: Step) {
  (above, below) = (@above(@place), @page.number_at(2, @place) else 0)
  (shape, numbers) = read_words(step.words)
  if not shape.contains("becomes") {
    expect squares_read(step) == [(0, @place), (1, @place), (2, @place)]
  }

  match (shape, numbers) {
    ("column #: # is too small to take # from.", _) =>
      expect numbers == [@place + 1, above, below] and above < below
    ("column #: # − # = #.", [column, a, b, digit]) => {
      expect (a, b, digit) == (above, below, above - below) and digit <= 9
      @answer(column, digit)
    }
    ("column #: # − # = #. write it whole.", [column, a, b, 10]) => {
      expect (a, b, 10) == (above, below, above - below) and @method.has(:zeros_to_tens)
      @answer(column, 10)
    }
    ("column #: turn it around instead, # − # = #.", [column, a, b, digit]) => {
      expect (a, b, digit) == (below, above, below - above) and digit <= 9
      expect @method.has(:smaller_from_larger) or @method.has(:zero_minus_n_is_n)
      @answer(column, digit)
    }
    ("column #: it can't be done, so write #.", [column, 0]) => {
      expect above < below
        and (@method.has(:zero_if_too_small) or @method.has(:zero_minus_n_is_zero))
      @answer(column, 0)
    }
    (
      "borrow from column #: # becomes #, and # becomes # in column #.",
      [lender, had, has, was, now, borrower],
    ) => {
      expect above < below and has == had - 1 and now == was + 10
      expect lender == borrower + 1 or (lender > borrower and @method.has(:jumps_over_zeros))
      @rewrite(lender, had, has)
      @rewrite(borrower, was, now)
    }
    ("column #: # becomes #, but no other column goes down.", [column, was, now]) => {
      expect above < below
      expect [Habit.borrows_for_free, :zeros_to_nines, :zeros_to_tens, :stops_at_zero].any(
        habit => @method.has(habit)
      )
      expect now == was + if @method.has(:zeros_to_nines) and column > @place + 1 { 9 } else { 10 }
      @rewrite(column, was, now)
    }
    else => panic("these words aren't known: {step.words}")
  }
}

test "each method's words are true of the paper, and its borrows are written as they say" (
  seed: u64,
) {
  for (a, b) in drawn_operands(seed, 3) {
    for (method, steps) in different_workings(problem_of(a, :minus, b)) {
      var follower = Follower { page: Page.stacked(max(a, b), "−", min(a, b)), method }
      for at in 0..steps.size - 1 {
        if at > 0 { follower.follow(steps[at]) }
        expect follower.page.differences(steps[..at + 1]) == []
      }

      expect follower.place == "{max(a, b)}".size
    }
  }
}
