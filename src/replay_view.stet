// The second screen: a problem's right working, and beside it the one that a habit or a pair
// makes.
import extra/term_ui as ui
import extra/tui { Color, Frame, Style }
import ./homework_view
import ./replay { Side }
import ./sheet { Scroll, Sheet, Window }
import ./viewing { Viewing, passes_parting }

// Long enough to read a step's words.
const step_time = 2s

// The least room that's kept below the paper for a step's words.
const words_rows = 3

const right_title = "The right way"

pub fn show(edit viewing: Viewing, problem_count: Size) {
  // Playing never passes the parting, and nor does any key but c.
  claim if passes_parting(old viewing, viewing) { ui.is_pressed(key: :char('c')) returned true }

  heading(viewing, problem_count)
  var windows = Map<Side, Window>()
  ui.row(height: :fill, () => {
    for side in viewing.replay.sides() { windows[side] = pane(viewing, side) }
  })

  status(viewing)

  // One side may be a column wider, but both go the same distance, so that they stay lined up.
  if scrolling_key(windows[:right]) is some(distance) {
    for side, window in windows { viewing.scroll_by(side, window, distance) }
  }

  shortcuts(edit viewing)
}

fn heading(viewing: Viewing, problem_count: Size) {
  entry = viewing.entry
  ui.label(
    " #{viewing.index + 1}  {entry.problem}    Your child wrote {entry.written}.",
    style: Style { bold: true },
  )
  if viewing.finding() is some(found) {
    explains = homework_view.explains(found, problem_count)
    titles = homework_view.title_rows(found.method).join("\n")
    for row in "{titles}: {explains}".lines() {
      ui.label(" {row}", style: Style { color: :yellow })
    }
  } else if entry.is_right() {
    ui.label(" That's right.", style: Style { color: :green })
  } else if viewing.findings.is_empty() {
    ui.label(" That's wrong, and no known habit gives that answer.", style: Style { color: :red })
  } else {
    ui.label(" That's wrong. This is the right way by itself.")
  }
}

// Draws one side, and returns the window that its paper has, which the keys that scroll need.
fn pane(viewing: Viewing, side: Side) -> Window {
  // The right working is never passed off as the habit's, nor the habit's as the right one.
  claim before ui.panel(title: shown_title) { (shown_title == right_title) == (side == :right) }

  // Each of this side's steps so far is drawn, and none that's still to come.
  claim before Sheet.draw(_, drawn, _, _, _) {
    replay = viewing.replay
    all_steps = if side == :right { some(replay.right.value) } else { replay.wrong?.value }
    all_steps is some(all) and drawn == all[..min(replay.at + 1, all.size)]
  }

  (title, color) = title_and_color(viewing, side)
  steps = viewing.replay.shown(side)
  latest = steps[steps.size - 1]
  sheet = viewing.sheet
  border_style = if viewing.replay.is_at_parting() { Style { color, bold: true } } else { Style {} }
  var window = Window { columns: 0, rows: 0 }
  ui.panel(title, width: :fill, height: :fill, border_style: border_style, () => {
    ui.with_size((columns, rows) => {
      // The paper has a column on each side for the arrows, and a blank row below if there's room.
      room = max(rows - words_rows, 0)
      window = Window { columns: max(columns - 2, 0), rows: min(sheet.rows, room) }
      scroll = viewing.scroll_of(side, window)
      ui.canvas(height: :fixed(min(sheet.rows + 1, room)), (edit frame) => {
        frame.put_frame(1, 0, sheet.draw(steps, color, window, scroll))
        draw_arrows(edit frame, sheet, window, scroll)
      })

      ui.column(height: :fill, padding: (1, 0), () => {
        ui.text(with_unbroken_equations(latest.words), align: :center)
      })
    })
  })

  window
}

fn title_and_color(viewing: Viewing, side: Side) -> (Text, Color) {
  if side == :right { return (right_title, :green) }

  choice = viewing.choice else panic("the right working is alone")
  whose = if viewing.findings[choice].method is :pair(_) { "both habits" } else { "the habit" }
  count = viewing.findings.size
  which = if count > 1 { " ({choice + 1} of {count} that fit)" } else { "" }
  ("With {whose}{which}", :yellow)
}

// An arrow points each way that has more paper.
fn draw_arrows(edit frame: Frame, sheet: Sheet, window: Window, scroll: Scroll) {
  furthest = sheet.furthest_scroll(window)
  (right, style) = (frame.columns - 1, Style { color: :cyan })
  if scroll.columns > 0 { frame.put(0, 1, "<", style) }
  if scroll.columns < furthest.columns { frame.put(right, 1, ">", style) }
  if scroll.rows > 0 { frame.put(right, sheet.pinned_rows(window), "↑", style) }
  if scroll.rows < furthest.rows { frame.put(right, window.rows - 1, "↓", style) }
}

// How far the key that was pressed scrolls, if it's one that does.
fn scrolling_key(window: Window) -> Scroll? {
  sideways = window.columns / 2
  if ui.is_pressed(:up) { return Scroll { rows: -1 } }
  if ui.is_pressed(:down) { return Scroll { rows: 1 } }
  if ui.is_pressed(:char('<')) { return Scroll { columns: -sideways } }
  if ui.is_pressed(:char('>')) { return Scroll { columns: sideways } }
  none
}

// Joins an equation's parts with spaces at which a line isn't broken.
fn with_unbroken_equations(words: Str) -> Text {
  var joined: Text = words
  for sign in ["−", "×", "÷", "="] { joined = joined.replace(" {sign} ", "\u{a0}{sign}\u{a0}") }
  joined
}

fn status(viewing: Viewing) {
  replay = viewing.replay
  position = " Step {replay.at + 1} of {replay.last() + 1}."
  if replay.is_at_parting() {
    ui.label("{position} The workings part here.", style: Style { bold: true, reverse: true })
  } else if replay.parting is some(parting) and replay.at > parting {
    ui.label("{position} They parted at step {parting + 1}.")
  } else {
    ui.label(position)
  }
}

fn shortcuts(edit viewing: Viewing) {
  if viewing.is_playing and ui.every("play", step_time) { viewing.play_step() }
  if viewing.replay.can_advance() {
    help = if viewing.is_playing { "pause" } else { "play" }
    if ui.is_pressed(:char(' '), help: help) { viewing.play_or_pause() }
    if ui.is_pressed(:right, help: "step") or ui.is_pressed(:enter) { viewing.act(:advance) }
  }

  if viewing.replay.is_at_parting() and ui.is_pressed(:char('c'), help: "carry on") {
    viewing.act(:carry_on)
  }

  if ui.is_pressed(:left, help: "back") { viewing.act(:go_back) }
  if ui.is_pressed(:home) { viewing.act(:restart) }
  if ui.is_pressed(:end) { viewing.act(:advance_all_the_way) }
  if not viewing.findings.is_empty() and ui.is_pressed(:tab, help: "habit") {
    viewing.choose_next()
  }
}
