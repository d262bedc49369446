import ./helpers { different_workings, drawn_divisions, picture, problem_of, steps_of }
import ./method { Method }
import ./pencil { Page, read_words, squares_read }
import ./plain_model { digit, length, worth }

test "a division goes down the page, with a 0 and a remainder on top" {
  steps = steps_of("4871 / 12")
  expect picture(steps) == """
            4 0 5 r 1 1
        ┌────────
    1 2 │ 4 8 7 1
        − 4 8
         ────
            0 7 1
            − 6 0
             ────
              1 1
    """
  expect steps[1..].map(step => step.words) == [
    "12 doesn't go into 4, so take in the next digit too.",
    "12 goes 4 times into 48. Write 4 on top.",
    "4 × 12 = 48. Write that under 48.",
    "48 − 48 = 0.",
    "Bring down the 7, which makes 7.",
    "12 doesn't go into 7. Write 0 on top.",
    "Bring down the 1, which makes 71.",
    "12 goes 5 times into 71. Write 5 on top.",
    "5 × 12 = 60. Write that under 71.",
    "71 − 60 = 11.",
    "There's nothing more to bring down, so the remainder is 11.",
    "So 4871 ÷ 12 = 405 r 11.",
  ]
}

test "a dividend that's too small is all remainder" {
  expect picture(steps_of("17 / 250")) == """
              0 r 1 7
          ┌────
    2 5 0 │ 1 7
    """
}

test "each wrong move is put into words" {
  expect steps_of("618 / 6", :skips_zeros)[5].words
    == "6 doesn't go into 1, so write nothing on top."
  expect steps_of("75 / 3", :forgets_leftovers)[4].words
    == "Forget the 1 that's left, and bring down the 5 by itself."
  expect steps_of("17 / 5", :drops_remainder)[5].words
    == "There's nothing more to bring down. The 2 that's left is ignored."
}

test "dividing each digit works along the dividend, until there's something to subtract" {
  steps = steps_of("1017 / 2", :divides_each_digit)
  expect picture(steps) == """
        0 0 0 3
      ┌────────
    2 │ 1 0 1 7
            − 6
             ──
              1
    """
  expect steps[1..5].map(step => step.words) == [
    "2 doesn't go into 1. Write 0 on top, and ignore the 1 that's left.",
    "2 doesn't go into 0. Write 0 on top.",
    "2 doesn't go into 1. Write 0 on top, and ignore the 1 that's left.",
    "2 goes 3 times into 7. Write 3 on top.",
  ]
}

test "a quotient that's written backwards starts over the ones" {
  expect steps_of("516 / 4", :writes_backwards)[1].marks == [mark(quotient_row, 0, "1")]
}

test "a first 0 that's written backwards goes over the ones too" {
  expect picture(steps_of("176 / 2", :divides_each_digit, :writes_backwards)).lines()[0].trim()
    == "3 3 0"
}

test "a first 0 of dividing each digit is still written by a child who leaves 0s out" {
  expect picture(steps_of("1416 / 2", :skips_zeros, :divides_each_digit)).lines()[0].trim()
    == "0 2   3"
}

// Follows a working with a pencil. The number that's being divided has its ones at `row` and
// `place`.
type Follower {
  page: Page,
  method: Method,
  dividend: Int,
  divisor: Int,
  row: Int = 2,
  place: Int,
  on_top: List<Int> = [],
}

fn Follower.new(dividend: Int, divisor: Int, method: Method) -> Follower {
  width = length(dividend)
  var page = Page()
  page.write_number(2, 0, dividend)
  page.write_number(2, width + 1, divisor)
  page.write(1, width, "┌")
  page.write(2, width, "│")
  page.rule(1, 0, width)
  Follower { page, method, dividend, divisor, place: width - 1 }
}

// The number in a row that ends in the column that's being worked.
fn Follower.number_in(self, row: Int) -> Int {
  Int(@page.row_value(row, length(@dividend)) / worth(@place))
}

fn Follower.squares_of(self, row: Int, width: Size) -> List<(Int, Int)> {
  List.filled_by(width, i => (row, @place + i))
}

fn Follower.bring_down(edit self) -> Int {
  @place -= 1
  @page.write_number(@row, @place, digit(@dividend, @place))
  digit(@dividend, @place)
}

fn Follower.write_on_top(edit self, times: Int) {
  @page.write_number(0, if @method.has(:writes_backwards) { @on_top.size } else { @place }, times)
  @on_top.push(times)
}

// Returns the squares that it had to read.
fn Follower.follow(edit self, words: Str) -> List<(Int, Int)> {
  part = @number_in(@row)
  part_squares = @squares_of(@row, length(part))
  divisor_squares = List.filled_by(length(@divisor), i => (2, length(@dividend) + 1 + i))
  (shape, numbers) = read_words(words.replace("once", "1 times").replace("twice", "2 times"))
  match shape {
    "# doesn't go into #, so take in the next digit too." => {
      expect numbers == [@divisor, part] and part < @divisor and @on_top.is_empty()
      @place -= 1
      divisor_squares + part_squares
    }
    "# goes # times into #. write # on top." | "# doesn't go into #. write # on top." => {
      times = part / @divisor
      expect numbers
        == if times == 0 { [@divisor, part, 0] } else { [@divisor, times, part, times] }
      @write_on_top(times)

      // With nothing to subtract or bring down, the next digit is read where it stands.
      if @row == 2 and part == 0 and @place > 0 { @place -= 1 }
      divisor_squares + part_squares
    }
    "# doesn't go into #. write # on top, and ignore the # that's left." => {
      expect numbers == [@divisor, part, 0, part] and 0 < part < @divisor < 10
      expect @method.has(:divides_each_digit) and @row == 2
      @write_on_top(0)
      @page.cross_out(@row, @place)
      @place -= 1
      divisor_squares + part_squares
    }
    "# doesn't go into #, so write nothing on top." => {
      expect numbers == [@divisor, part] and part < @divisor
      expect @method.has(:skips_zeros) or (@method.has(:skips_last_zero) and @place == 0)
      divisor_squares + part_squares
    }
    "# × # = #. write that under #." => {
      times = @on_top.last() else panic("nothing is on top")
      expect numbers == [times, @divisor, times * @divisor, part]
      @page.write_number(@row + 1, @place, times * @divisor)
      divisor_squares
    }
    "# − # = #." => {
      below = @number_in(@row + 1)
      expect numbers == [part, below, part - below]
      @page.write(@row + 1, @place + length(part), "−")
      @page.rule(@row + 2, @place, length(part))
      @page.write_number(@row + 3, @place, part - below)
      @row += 3
      part_squares + @squares_of(@row - 2, length(part))
    }
    "bring down the #, which makes #." => {
      brought = @bring_down()
      expect numbers == [brought, @number_in(@row)]
      [(2, @place)]
    }
    "forget the # that's left, and bring down the # by itself." => {
      expect @method.has(:forgets_leftovers) or @method.has(:divides_each_digit)
      for (row, place) in part_squares { @page.cross_out(row, place) }
      brought = @bring_down()
      expect numbers == [part, brought] and part > 0
      [(2, @place)]
    }
    "there's nothing more to bring down, so the remainder is #." => {
      expect numbers == [part] and @place == 0
      @page.write(0, -1, "r")
      @page.write_number(0, -1 - length(part), part)
      part_squares
    }
    "there's nothing more to bring down. the # that's left is ignored." => {
      expect numbers == [part]
        and @place == 0
        and (@method.has(:drops_remainder) or @method.has(:divides_each_digit))
      part_squares
    }
    else => panic("these words aren't known: {words}")
  }
}

test "each method's words are true of the paper, and each number is in its columns" (seed: u64) {
  for (dividend, divisor) in drawn_divisions(seed, 4) {
    for (method, steps) in different_workings(problem_of(dividend, :divided_by, divisor)) {
      expect read_words(steps[0].words).1 == [divisor, dividend]
      var follower = Follower(dividend, divisor, method)
      for at, step in steps[..steps.size - 1] {
        if at > 0 {
          expect follower.follow(step.words).sorted() == squares_read(step)
        }

        expect follower.page.differences(steps[..at + 1]) == []
      }

      expect follower.place == 0 and follower.number_in(follower.row) < divisor
    }
  }
}
