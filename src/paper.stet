// Squared paper, and the steps that write on it.
import ./number { Digit }

// A square. Rows count down from 0, and places count leftward from the ones column, so that two
// workings of one problem use the same squares however wide they grow.
pub data Spot { row: Size, place: Int }

pub type Ink =
  | plain
  | note  // a carry, or what a column holds after a borrow
  | crossed_out
  | line  // fills its square from side to side

// A mark replaces whatever was in its square, so one with no text rubs that out.
pub data Mark { spot: Spot, text: Text, ink: Ink = :plain }

// `reads` has the squares that the step looks at.
pub data Step { words: Text, marks: List<Mark> = [], reads: List<Spot> = [] }

// The first step writes the problem down.
pub data Working { steps: List<Step>, answer_row: Size }

pub type Paper = Map<Spot, Mark>

pub fn after(steps: [Step]) -> Paper {
  var paper = Map<Spot, Mark>()
  for step in steps {
    for mark in step.marks { paper[mark.spot] = mark }
  }

  paper
}

pub fn mark(row: Size, place: Int, text: Str, ink: Ink = :plain) -> Mark {
  Mark { spot: Spot { row, place }, text, ink }
}

// Writes digits leftward from `place`.
pub fn digit_marks(digits: [Digit], row: Size, place: Int = 0, ink: Ink = :plain) -> List<Mark> {
  List.filled_by(digits.size, i => mark(row, place + i, "{digits[i]}", ink))
}

// Rules a line leftward from `place`.
pub fn line_marks(length: Size, row: Size, place: Int = 0) -> List<Mark> {
  List.filled_by(length, i => mark(row, place + i, "─", :line))
}

pub fn spots(marks: [Mark]) -> List<Spot> { marks.map(each => each.spot) }

// The rows of a subtraction or a multiplication.
pub const notes_row = 0
pub const top_row = 1
pub const bottom_row = 2
pub const line_row = 3

pub fn stacked(top: [Digit], sign: Str, bottom: [Digit]) -> Step {
  width = max(top.size, bottom.size)
  Step {
    words: "Line the numbers up by their ones, and start on the right.",
    marks: digit_marks(top, top_row)
      + digit_marks(bottom, bottom_row)
      + [mark(bottom_row, width, sign)]
      + line_marks(width + 1, line_row),
  }
}

const place_names: List<Text> = [
  "Ones", "Tens", "Hundreds", "Thousands", "Ten thousands", "Hundred thousands", "Millions",
]

// A column's name at the start of a sentence.
pub fn heading(place: Size) -> Text { place_names.get(place) else "Column {place + 1}" }

// A column's name inside a sentence.
pub fn column_name(place: Size) -> Text {
  if place_names.get(place) is some(name) {
    "the {name.lower_ascii()}"
  } else {
    "column {place + 1}"
  }
}
