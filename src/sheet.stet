// Draws a working's paper in a terminal's cells.
import extra/tui { Frame, Style }
import ./paper { Mark, Step }

// The part of the paper that two workings use. Each square is `square` cells wide.
pub data Sheet { leftmost: Int, rightmost: Int, rows: Size, square: Size }

pub fn Sheet.around(first: [Step], second: [Step] = []) -> Sheet {
  var sheet = Sheet { leftmost: 0, rightmost: 0, rows: 0, square: 2 }
  for step in first { sheet.make_room(step.marks) }
  for step in second { sheet.make_room(step.marks) }
  sheet
}

fn Sheet.make_room(edit self, marks: [Mark]) {
  for mark in marks {
    @leftmost = max(@leftmost, mark.spot.place)
    @rightmost = min(@rightmost, mark.spot.place)
    @rows = max(@rows, mark.spot.row + 1)
    @square = max(@square, mark.text.char_count() + 1)
  }
}

pub fn Sheet.columns(self) -> Size { (@leftmost - @rightmost + 1) * @square }

// Draws what the steps have written, and highlights what the last of them read and wrote.
pub fn Sheet.draw(self, edit frame: Frame, steps: [Step], color: tui.Color) {
  latest = steps.last() else return
  reads = Set.of(latest.reads)
  fresh = Set.of(if steps.size > 1 { paper.spots(latest.marks) } else { [] })
  for spot, mark in paper.after(steps) {
    column = (@leftmost - spot.place) * @square
    if mark.ink == :line {
      frame.put(column, spot.row, mark.text.repeat(@square), Style {})
    } else {
      style = style_of(mark, reads.has(spot), fresh.has(spot), color)
      frame.put(column + @square - mark.text.char_count(), spot.row, mark.text, style)
    }
  }
}

// Each highlight also shows on a terminal that has no colors.
fn style_of(mark: Mark, is_read: Bool, is_fresh: Bool, color: tui.Color) -> Style {
  if mark.ink == :crossed_out { return Style { dim: true, strike: true } }
  if is_fresh { return Style { color, bold: true, reverse: true } }
  if is_read { return Style { color, bold: true, underline: true } }
  Style { color: if mark.ink == :note { :cyan } else { :usual } }
}
