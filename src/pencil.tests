// For tests that follow a working's words with a pencil, as a parent might. They look up each
// number that's said on a page of their own, write there what the words say to, and expect that
// page to match the program's paper after every step.
import ./paper { Ink, Step }
import ./plain_model { digit, length, worth }

// The text and the ink at each (row, place).
pub type Page { squares: Map<(Int, Int), (Text, Ink)> = Map() }

pub fn Page.new() -> Page { Page {} }

// A subtraction or a multiplication, written down below a row for the small digits.
pub fn Page.stacked(top: Int, sign: Str, bottom: Int) -> Page {
  width = length(max(top, bottom))
  var page = Page {}
  page.write_number(1, 0, top)
  page.write_number(2, 0, bottom)
  page.write(2, width, sign)
  page.rule(3, 0, width + 1)
  page
}

// Only a small digit may be written over.
pub fn Page.write(edit self, row: Int, place: Int, text: Str, ink: Ink = :plain) {
  expect ink == :note or not @squares.has((row, place))
  @squares[(row, place)] = (text, ink)
}

// Puts the number's ones at `place`.
pub fn Page.write_number(edit self, row: Int, place: Int, n: Int) {
  for i in 0..length(n) { @write(row, place + i, "{digit(n, i)}") }
}

pub fn Page.rule(edit self, row: Int, place: Int, width: Int) {
  for i in 0..width { @write(row, place + i, "─", :line) }
}

pub fn Page.cross_out(edit self, row: Int, place: Int) {
  edit square = @squares.get((row, place)) else panic("there's nothing to cross out")
  square.1 = :crossed_out
}

pub fn Page.rub_out_row(edit self, row: Int) { @squares.retain((square, _) => square.0 != row) }

// The number in a square, unless it's crossed out.
pub fn Page.number_at(self, row: Int, place: Int) -> Int? {
  (text, ink) = try @squares.get((row, place))
  if ink == :crossed_out { none } else { text.to_int() }
}

// What a row's digits stand for, going by the columns that they're in. It leaves out any from
// `end`.
pub fn Page.row_value(self, row: Int, end: Int) -> i128 {
  List.filled_by(end, place => (@number_at(row, place) else 0) * worth(place)).sum()
}

// How many digits a row has, counting from the ones to the first gap.
pub fn Page.row_length(self, row: Int) -> Int {
  var count = 0
  while @number_at(row, count) is not none { count += 1 }
  count
}

// The squares in which the program's paper, after these steps, isn't the same as this page.
pub fn Page.differences(self, steps: [Step]) -> List<(Int, Int)> {
  var unmatched = copy @squares, found = List<(Int, Int)>()
  for spot, mark in paper.after(steps) {
    if mark.text.is_empty() { continue }

    square: (Int, Int) = (spot.row, spot.place)
    if unmatched.swap_remove(square) != (mark.text, mark.ink) { found.push(square) }
  }

  found + unmatched.keys()
}

// The (row, place) of each square that a step highlights as read.
pub fn squares_read(step: Step) -> List<(Int, Int)> {
  step.reads.map(spot => (Int(spot.row), spot.place)).sorted()
}

const column_names: List<Text> = [
  "ones", "tens", "hundreds", "thousands", "ten thousands", "hundred thousands", "millions",
]

// Takes the numbers out of a sentence. Columns count from 1, so "Tens: 9 − 7 = 2." gives
// "column #: # − # = #." and [2, 9, 7, 2].
pub fn read_words(words: Str) -> (Text, List<Int>) {
  var text = words.lower_ascii()
  for place, name in reverse column_names {
    if text.contains(name) {
      text = text.replace("the {name}", name).replace(name, "column {place + 1}")
    }
  }

  var shape = "", numbers = List<Int>()
  for letter in text.chars {
    if letter.to_digit(10) is not some(figure) {
      shape.push_char(letter)
    } else if shape.ends_with("#") {
      numbers[numbers.size - 1] = numbers[numbers.size - 1] * 10 + figure
    } else {
      shape.add("#")
      numbers.push(figure)
    }
  }

  (shape, numbers)
}
