// The second screen: a problem's right working, and beside it the one that a habit makes.
import extra/term_ui as ui
import extra/tui { Color, Run, Style }
import ./homework_view
import ./paper { Step }
import ./viewing { Viewing }

// Long enough to read a step's words.
const step_time = 2s

pub fn show(edit viewing: Viewing, problem_count: Size) {
  heading(viewing, problem_count)
  ui.row(height: :fill, () => {
    pane(viewing, "The right way", viewing.replay.right.value, :green)
    if viewing.finding() is not none {
      count = viewing.findings.size
      which = if count > 1 { " ({viewing.choice + 1} of {count} that fit)" } else { "" }
      pane(viewing, "With the habit{which}", viewing.replay.wrong.value, :yellow)
    }
  })

  status(viewing)
  shortcuts(edit viewing)
}

fn heading(viewing: Viewing, problem_count: Size) {
  entry = viewing.entry
  ui.label(
    " #{viewing.index + 1}  {entry.problem}    Your child wrote {entry.written}.",
    style: Style { bold: true },
  )
  if viewing.finding() is some(found) {
    explains = homework_view.explains(found, problem_count)
    ui.label(" {found.habit.title}: {explains}", style: Style { color: :yellow })
  } else if entry.is_right() {
    ui.label(" That's right.", style: Style { color: :green })
  } else if viewing.findings.is_empty() {
    ui.label(" That's wrong, and no known habit gives that answer.", style: Style { color: :red })
  } else {
    ui.label(" That's wrong. This is the right way by itself.")
  }
}

fn pane(viewing: Viewing, title: Str, all_steps: [Step], color: Color) {
  steps = viewing.replay.shown(all_steps)
  is_parting = viewing.replay.is_at_parting()
  border_style = if is_parting { Style { color, bold: true } } else { Style {} }
  ui.panel(title, width: :fill, height: :fill, padding: (1, 0), border_style: border_style, () => {
    ui.canvas((edit frame) => viewing.sheet.draw(edit frame, steps, color))
    ui.column(height: :fixed(3), () => ui.text(steps[steps.size - 1].words))
  })
}

fn status(viewing: Viewing) {
  replay = viewing.replay
  position = " Step {replay.at + 1} of {replay.last() + 1}."
  if replay.is_at_parting() {
    ui.label("{position} The workings part here.", style: Style { bold: true, reverse: true })
  } else if replay.parting is some(parting) and replay.at > parting {
    ui.label("{position} They parted at step {parting + 1}.")
  } else {
    ui.label(position)
  }
}

fn shortcuts(edit viewing: Viewing) {
  if viewing.is_playing and ui.every("play", step_time) { viewing.play_step() }
  if viewing.replay.can_advance() {
    help = if viewing.is_playing { "pause" } else { "play" }
    if ui.is_pressed(:char(' '), help: help) { viewing.play_or_pause() }
    if ui.is_pressed(:right, help: "step") or ui.is_pressed(:enter) { viewing.act(:advance) }
  }

  if viewing.replay.is_at_parting() and ui.is_pressed(:char('c'), help: "carry on") {
    viewing.act(:carry_on)
  }

  if ui.is_pressed(:left, help: "back") { viewing.act(:go_back) }
  if ui.is_pressed(:home) { viewing.act(:restart) }
  if ui.is_pressed(:end) { viewing.act(:advance_all_the_way) }
  if not viewing.findings.is_empty() and ui.is_pressed(:tab, help: "habit") {
    viewing.choose_next()
  }
}
