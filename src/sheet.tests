import random
import ./helpers { different_workings, drawn_questions, problem_for, steps_of, working_of }

fn grid_of(frame: Frame) -> List<List<Char>> {
  frame.runs().map(row => row.map(run => run.text).join("").pad_end(frame.columns).char_list())
}

test "scrolling only hides part of the paper, and keeps the problem over its columns" (seed: u64) {
  var rng = random.new(seed)
  for question in drawn_questions(seed, 2) {
    steps = working_of(problem_for(question)).steps
    sheet = Sheet.around(steps)
    (columns, rows) = (sheet.columns(), sheet.rows)
    whole = grid_of(sheet.draw(steps, :usual, Window { columns, rows }, Scroll {}))

    window = Window { columns: 1 + rng.below(columns), rows: 1 + rng.below(rows) }
    furthest = Scroll { columns: columns - window.columns, rows: rows - window.rows }
    expect sheet.limit(Scroll { columns, rows }, window) == furthest

    scroll = Scroll { columns: rng.below(furthest.columns + 1), rows: rng.below(furthest.rows + 1) }
    problem_rows = if question.operator == :divided_by { 3 } else { 4 }
    pinned = if window.rows >= 2 * problem_rows { problem_rows } else { 0 }
    in_sight = whole[..pinned] + whole[pinned + scroll.rows..window.rows + scroll.rows]
    expect grid_of(sheet.draw(steps, :usual, window, scroll))
      == in_sight.map(row => copy row[scroll.columns..scroll.columns + window.columns])
  }
}

// How many squares it takes to cover these rows or places.
fn extent(positions: [Int]) -> Int { (positions.max() else -1) + 1 - (positions.min() else 0) }

// Follows the last of these steps in a drawn window that's only just wide enough for it.
fn check_in_sight(sheet: Sheet, steps: [Step], edit rng: random.Rng) {
  step = steps[steps.size - 1]
  written = step.marks.filter(mark => mark.ink is :plain | :note and mark.text != "")
  spots = if written.is_empty() { copy step.reads } else { paper.spots(written) }
  columns = extent(spots.map(spot => spot.place)) * sheet.square + rng.below(3)
  window = Window { columns, rows: 1 + rng.below(sheet.rows) }
  pinned = sheet.pinned_rows(window)
  rows = spots.map(spot => Int(spot.row)).filter(row => row >= pinned)
  if pinned + extent(rows) > window.rows { return }

  everything = Window { columns: sheet.columns(), rows: sheet.rows }
  frames = [
    sheet.draw(steps, :green, window, sheet.follow(step, window)),
    sheet.draw(steps, :green, everything, Scroll {}),
  ]

  highlights = frames.map(frame => text_where(frame, style => {
    if written.is_empty() { style.underline } else { style.reverse }
  }))

  expect (step.words, highlights[0]) == (step.words, highlights[1])
}

test "what a step writes, or else reads, is in sight in any window with room for it" (seed: u64) {
  var rng = random.new(seed)
  for question in drawn_questions(seed, 1) {
    workings = different_workings(problem_for(question))
    (right, other) = (workings[0].1, workings[rng.below(workings.size)].1)
    sheet = Sheet.around(right, other)
    for count in 2..=other.size { check_in_sight(sheet, other[..count], edit rng) }
  }
}

test "what's crossed out, small, just written or just read is drawn so" {
  steps = steps_of("653 - 128")
  sheet = Sheet.around(steps)
  window = Window { columns: sheet.columns(), rows: sheet.rows }
  (count, crossed_out, small, written, looked_at) = each(
    (1, "", "", "", ""),
    (3, "5 3", "", "4 13", ""),    // The borrow.
    (4, "5 3", "4", "5", "13 8"),  // 13 − 8 = 5.
  )
  frame = sheet.draw(steps[..count], :green, window, Scroll {})
  expect text_where(frame, style => style.strike) == crossed_out
  expect text_where(frame, style => style.color == :cyan) == small
  expect text_where(frame, style => style.reverse) == written
  expect text_where(frame, style => style.underline) == looked_at
}

fn text_where(frame: Frame, is_wanted: fn(Style) -> Bool) -> Text {
  frame.runs()
    .flat_map(row => row.filter(run => is_wanted(run.style)))
    .map(run => run.text)
    .join(" ")
}
