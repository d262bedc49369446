// Draws a working's paper in a terminal's cells, and scrolls it if it doesn't fit.
import extra/tui { Color, Frame, Style }
import ./paper { Mark, Spot, Step }

// The part of the paper that two workings use. Each square is `square` cells wide, and the problem
// itself takes the first `problem_rows`.
pub data Sheet { leftmost: Int, rightmost: Int, rows: Size, square: Size, problem_rows: Size }

// How many cells are hidden to the left and above.
pub data Scroll { columns: Int = 0, rows: Int = 0 }

// The cells that there are to draw in.
pub data Window { columns: Size, rows: Size }

pub fn Sheet.around(first: [Step], second: [Step]? = none) -> Sheet {
  var sheet = Sheet { leftmost: 0, rightmost: 0, rows: 0, square: 2, problem_rows: 0 }
  sheet.make_room(first[0].marks)
  sheet.problem_rows = sheet.rows
  for step in first { sheet.make_room(step.marks) }
  if second is some(steps) {
    for step in steps { sheet.make_room(step.marks) }
  }

  sheet
}

fn Sheet.make_room(edit self, marks: [Mark]) {
  for mark in marks {
    @leftmost = max(@leftmost, mark.spot.place)
    @rightmost = min(@rightmost, mark.spot.place)
    @rows = max(@rows, mark.spot.row + 1)
    @square = max(@square, mark.text.char_count() + 1)
  }
}

pub fn Sheet.columns(self) -> Size { (@leftmost - @rightmost + 1) * @square }

fn Sheet.column_of(self, spot: Spot) -> Int { (@leftmost - spot.place) * @square }

pub fn Sheet.furthest_scroll(self, window: Window) -> Scroll {
  Scroll { columns: max(@columns() - window.columns, 0), rows: max(@rows - window.rows, 0) }
}

// The nearest scroll that doesn't go off the paper.
pub fn Sheet.limit(self, scroll: Scroll, window: Window) -> Scroll {
  furthest = @furthest_scroll(window)
  Scroll {
    columns: scroll.columns.clamp(0, furthest.columns),
    rows: scroll.rows.clamp(0, furthest.rows),
  }
}

// The scroll that shows what a step writes, or what it reads if it writes nothing. Within that, it
// keeps near the step's lowest square, which is where its work is.
pub fn Sheet.follow(self, step: Step, window: Window) -> Scroll {
  lowest = (paper.spots(step.marks) + step.reads).min_by(each => -each.row) else return Scroll {}
  written = step.marks.filter(mark => mark.ink is :plain | :note and not mark.text.is_empty())
  spots = if written.is_empty() { copy step.reads } else { paper.spots(written) }

  centered = @column_of(lowest) + @square / 2 - window.columns / 2
  columns = spots.flat_map(spot => [@column_of(spot), @column_of(spot) + @square - 1])

  pinned = @pinned_rows(window)
  rows = spots.filter(spot => spot.row >= pinned).map(spot => spot.row - pinned)
  scroll = Scroll {
    columns: nearest_showing(columns, centered, window.columns),
    rows: nearest_showing(rows, lowest.row + 1 - window.rows, window.rows - pinned),
  }

  @limit(scroll, window)
}

// Along one direction, the scroll nearest to `wanted` that shows these cells, or as many as fit.
fn nearest_showing(cells: [Int], wanted: Int, room: Int) -> Int {
  (some(first), some(last)) = (cells.min(), cells.max()) else return wanted
  ending_at_last = last + 1 - room
  wanted.clamp(min(first, ending_at_last), max(first, ending_at_last))
}

// The problem stays in sight while the rows below it scroll, unless that leaves them too little
// room.
pub fn Sheet.pinned_rows(self, window: Window) -> Size {
  if window.rows >= 2 * @problem_rows { @problem_rows } else { 0 }
}

// Draws what the steps have written, and highlights what the last of them read and wrote. A sheet
// that's narrower than the window is centered.
pub fn Sheet.draw(self, steps: [Step], color: Color, window: Window, scroll: Scroll) -> Frame {
  latest = steps[steps.size - 1]
  reads = Set.of(latest.reads)
  fresh = Set.of(if steps.size > 1 { paper.spots(latest.marks) } else { [] })
  margin = max(window.columns - @columns(), 0) / 2
  pinned = @pinned_rows(window)
  var frame = Frame.new((window.columns, window.rows))
  for spot, mark in paper.after(steps) {
    if pinned <= spot.row < pinned + scroll.rows { continue }

    row = if spot.row < pinned { spot.row } else { spot.row - scroll.rows }
    column = margin + @column_of(spot) - scroll.columns
    if mark.ink == :line {
      frame.put(column, row, mark.text.repeat(@square), Style {})
    } else {
      style = style_of(mark, reads.has(spot), fresh.has(spot), color)
      frame.put(column + @square - mark.text.char_count(), row, mark.text, style)
    }
  }

  frame
}

// Each highlight also shows on a terminal that has no colors.
fn style_of(mark: Mark, is_read: Bool, is_fresh: Bool, color: Color) -> Style {
  if mark.ink == :crossed_out { return Style { dim: true, strike: true } }
  if is_fresh { return Style { color, bold: true, reverse: true } }
  if is_read { return Style { color, bold: true, underline: true } }
  Style { color: if mark.ink == :note { :cyan } else { :usual } }
}
