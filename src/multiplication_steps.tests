import ./helpers { different_workings, drawn_operands, picture, problem_of, steps_of }
import ./pencil { Page, read_words, squares_read }
import ./plain_model

test "each row is written in its place, and then they're added" {
  steps = steps_of("68 x 47")
  expect picture(steps) == """
           3
           6 8
         × 4 7
        ──────
       1
         4 7 6
     + 2 7 2 0
    ──────────
       3 1 9 6
    """
  expect steps[1..].map(step => step.words) == [
    "Multiply by the 7 in the ones first.",
    "7 × 8 = 56. Write 6 and carry 5.",
    "7 × 6 = 42, and the carried 5 makes 47. Write 47.",
    "Now the 4. It's in the tens, so its row ends in 1 zero.",
    "4 × 8 = 32. Write 2 and carry 3.",
    "4 × 6 = 24, and the carried 3 makes 27. Write 27.",
    "Now add the rows.",
    "Ones: 6 + 0 = 6. Write 6.",
    "Tens: 7 + 2 = 9. Write 9.",
    "Hundreds: 4 + 7 = 11. Write 1 and carry 1.",
    "Thousands: there's only 2, and the carried 1 makes 3. Write 3.",
    "So 68 × 47 = 3196.",
  ]
}

test "one row is the answer, with nothing to add" {
  expect picture(steps_of("476 x 3")) == """
       2 1
       4 7 6
     ×     3
    ────────
     1 4 2 8
    """
}

test "a row's carries are rubbed out before the next row" {
  expect not picture(steps_of("68 x 17")).contains("5\n")
  expect picture(steps_of("68 x 17")[..4]).contains("5\n")
}

test "each wrong move is put into words" {
  expect steps_of("47 x 6", :forgets_carry)[2].words
    == "6 × 4 = 24, and the carried 4 is forgotten. Write 24."
  expect steps_of("47 x 6", :adds_carry_first)[2].words
    == "4 and the carried 4 make 8, and 6 × 8 = 48. Write 48."
  expect steps_of("47 x 6", :carries_wrong_digit)[1].words == "6 × 7 = 42. Write 4 and carry 2."
  expect steps_of("47 x 6", :never_carries)[1].words == "6 × 7 = 42. Write 42."
  expect steps_of("47 x 0", :times_zero_is_n)[1].words == "0 × 7 = 7. Write 7."
  expect steps_of("47 x 36", :no_placeholder)[4].words
    == "Now the 3. Start its row in the ones again."
  expect steps_of("68 x 47", :adds_without_carry)[11].words
    == "Thousands: there's only 2, and the carried 1 is forgotten. Write 2."
}

test "both habits of a pair act on one paper, and in one step if they meet there" {
  expect picture(steps_of("47 x 36", :forgets_carry, :no_placeholder)) == """
         2
         4 7
       × 3 6
      ──────
       2 4 2
     + 1 2 1
    ────────
       3 6 3
    """
  expect steps_of("308 x 3", :forgets_carry, :times_zero_is_n)[2].words
    == "3 × 0 = 3, and the carried 2 is forgotten. Write 3."
}

// Follows a working with a pencil. It's at column `place` of the top number or of the sum, and
// writes in `row`. `rows` lists those that have been begun for a digit of the bottom number.
type Follower { page: Page, method: Method, rows: List<Int> = [], row: Int = 4, place: Int = 0 }

fn Follower.follow(edit self, step: Step) {
  (shape, numbers) = read_words(step.words)
  if shape == "now add the rows." {
    @start_adding()
  } else if shape.contains("×") {
    @multiply(step)
  } else if shape.starts_with("column #: ") {
    @add(step)
  } else {
    expect squares_read(step) == [(2, @rows.size)]
    @start_row(shape, numbers)
  }
}

fn Follower.start_row(edit self, shape: Str, numbers: [Int]) {
  done = @rows.size
  by = @page.number_at(2, done) else panic("there's no digit left to multiply by")
  (@row, @place) = (@row + 1, 0)
  @rows.push(@row)
  @page.rub_out_row(0)
  if done == 0 {
    expect shape == "multiply by the # in column # first." and numbers == [by, 1]
  } else if @method.has(:no_placeholder) {
    expect shape == "now the #. start its row in column # again." and numbers == [by, 1]
  } else {
    expect shape.starts_with("now the #. it's in column #, so its row ends in # zero")
    expect numbers == [by, done + 1, done]
    for place in 0..done { @page.write(@row, place, "0") }
  }
}

fn Follower.multiply(edit self, step: Step) {
  (top_length, bottom_length) = (@page.row_length(1), @page.row_length(2))
  (top_place, by_place, width) = if @method.has(:column_by_column) {
    (min(@place, top_length - 1), min(@place, bottom_length - 1), max(top_length, bottom_length))
  } else {
    (@place, max(@rows.size - 1, 0), top_length)
  }

  top = @page.number_at(1, top_place) else panic("the top number has been used up")
  by = @page.number_at(2, by_place) else panic("the bottom number has been used up")
  carry = @page.number_at(0, @place) else 0
  expect carry == 0 or squares_read(step)[0] == (0, @place)
  expect squares_read(step)[1..] == [(1, top_place), (2, by_place)]

  product = @times(top, by)
  (said, total) = if carry == 0 {
    ("{by} × {top} = {product}.", product)
  } else if @method.has(:adds_carry_first) {
    sum = top + carry
    whole = @times(sum, by)
    ("{top} and the carried {carry} make {sum}, and {by} × {sum} = {whole}.", whole)
  } else {
    after_carry("{by} × {top} =", product, carry, forgets: @method.has(:forgets_carry))
  }

  written = @write(total, is_last: @place == width - 1, carry_row: 0)
  expect step.words == "{said} {written}"
}

// This is the only equation that may be false, since it's the child's mistake.
fn Follower.times(self, a: Int, b: Int) -> Int {
  if @method.has(:times_zero_is_n) and a * b == 0 { a + b } else { a * b }
}

fn Follower.sum_width(self) -> Int {
  @rows.map(row => @page.row_length(row)).max() else panic("there are no rows to add")
}

fn Follower.start_adding(edit self) {
  @page.write(@row, @sum_width(), "+")
  @page.rule(@row + 1, 0, @sum_width() + 1)
  (@row, @place) = (@row + 2, 0)
}

fn Follower.add(edit self, step: Step) {
  expect squares_read(step) == ([4] + @rows).map(row => (row, @place))
  addends = @rows.filter_map(row => @page.number_at(row, @place))
  carry = @page.number_at(4, @place) else 0
  lead = if addends.size == 1 { "there's only" } else { addends.map(n => "{n}").join(" + ") + " =" }
  (said, total) = if carry == 0 {
    ("{lead} {addends.sum()}.", addends.sum())
  } else {
    after_carry(lead, addends.sum(), carry, forgets: @method.has(:adds_without_carry))
  }

  (heading, words) = step.words.cut_text(": ")
  expect read_words(heading).1 == [@place + 1]
  written = @write(total, is_last: @place == @sum_width() - 1, carry_row: 4)
  expect words == "{said} {written}"
}

// What should be said of a column that has a carry above it, and the column's total.
fn after_carry(lead: Str, subtotal: Int, carry: Int, forgets: Bool) -> (Text, Int) {
  start = "{lead} {subtotal}, and the carried {carry}"
  if forgets { return ("{start} is forgotten.", subtotal) }
  ("{start} makes {subtotal + carry}.", subtotal + carry)
}

// Writes a column's total, with any carry above the next column. Returns the words for that.
fn Follower.write(edit self, total: Int, is_last: Bool, carry_row: Int) -> Text {
  is_product = carry_row == 0
  (written, carried) = if is_last or total < 10 or (is_product and @method.has(:never_carries)) {
    (total, 0)
  } else if is_product and @method.has(:carries_wrong_digit) {
    (total / 10, total % 10)
  } else {
    (total % 10, total / 10)
  }

  @page.write_number(@row, @page.row_length(@row), written)
  @place += 1
  if carried == 0 { return "Write {written}." }

  @page.write(carry_row, @place, "{carried}", :note)
  "Write {written} and carry {carried}."
}

fn follow_each_method(top: Int, bottom: Int) {
  for (method, steps) in different_workings(problem_of(top, :times, bottom)) {
    var follower = Follower { page: Page.stacked(top, "×", bottom), method }
    for at in 0..steps.size - 1 {
      if at > 0 { follower.follow(steps[at]) }
      expect follower.page.differences(steps[..at + 1]) == []
    }

    page = follower.page
    values = (follower.rows + [follower.row]).map(row => page.row_value(row, page.row_length(row)))
    expect values.last() == plain_model.product(top, bottom, plain_model.habits_of(method))
    rows = plain_model.product_rows(top, bottom, plain_model.habits_of(method))
    expect values[..rows.size] == rows
  }
}

test "each method's words are true, and its rows and carries are in their columns" (seed: u64) {
  for (top, bottom) in drawn_operands(seed, 2) { follow_each_method(top, bottom) }
}

test "a carry of more than 9 goes above the next column too" {
  follow_each_method(999_999_999_999, 111_111_111_111)
  follow_each_method(9999, 99)  // Adding the carry first makes it grow.
}

test "a single row goes right below the line" { follow_each_method(4076, each(0, 1, 8)) }
