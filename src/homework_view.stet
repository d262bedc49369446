// The first screen: the problems, the habits that explain them, and a line to type another on.
import extra/term_ui as ui
import extra/tui { Run, Style }
import ./app { App }
import ./diagnosis { Entry, Finding }
import ./method { Method }

const problem_columns = [
  ui.TableColumn { title: "#", width: :fixed(3), align: :right },
  ui.TableColumn { title: "Problem", width: :weighted(3) },
  ui.TableColumn { title: "Child wrote", width: :weighted(2) },
  ui.TableColumn { title: "Right answer", width: :weighted(2) },
  ui.TableColumn { title: "", width: :fixed(16) },
]

pub const habits_name = "habits"

const welcome = """
  Type a few homework problems, each with the answer that your child wrote:

      503 - 278 = 375
      47 x 36 = 1452
      947 / 4 = 236 r 3

  Each is worked digit by digit, as on paper. If a common mistaken method
  gives the same wrong answer, you can watch it beside the right one.

  Just start typing, or press s to try a sample.
  """

pub fn show(edit app: App) {
  ui.label(" Written Arithmetic Replayed", style: Style { bold: true })
  if app.entries.is_empty() {
    ui.panel("Homework", height: :fill, padding: (2, 1), () => ui.text(welcome))
  } else {
    problem_table(edit app)
    habit_list(app)
  }

  if app.draft is none { shortcuts(edit app) } else { input_line(edit app) }
}

fn problem_table(edit app: App) {
  ui.panel("Homework", height: :weighted(6), () => {
    app.selected = ui.table_list(
      "problems",
      problem_columns,
      app.entries.size,
      app.selected,
      takes_focus: app.draft is none,
      (row, column) => problem_cell(app.entries[row], row, column),
    )
  })
}

fn problem_cell(entry: Entry, row: Size, column: Size) {
  match column {
    0 => ui.label("{row + 1}", align: :right)
    1 => ui.label("{entry.problem}")
    2 => ui.label("{entry.written}")
    3 => ui.label("{entry.right}")
    else => {
      (text, color) = verdict(entry)
      ui.label(text, style: Style { color })
    }
  }
}

fn verdict(entry: Entry) -> (Text, tui.Color) {
  if entry.is_right() { return ("✓ right", :green) }
  noun = if entry.fits_a_single_habit() { "habit" } else { "pair" }
  match Method.all().count(method => entry.calls_for(method)) {
    0 => ("✗ no habit fits", :red)
    1 => ("✗ 1 {noun} fits", :yellow)
    count => ("✗ {count} {noun}s fit", :yellow)
  }
}

fn habit_list(app: App) {
  findings = diagnosis.findings(app.entries)
  ui.panel("Habits that give your child's answers", height: :weighted(5), padding: (1, 0), () => {
    if app.entries.all(entry => entry.is_right()) { return ui.text("Every answer is right.") }
    if findings.is_empty() {
      return ui.text(
        "None that this program knows. It may have been a slip, or a method of their own."
      )
    }

    ui.scroll_list(habits_name, findings.size, takes_focus: app.draft is none, index => {
      finding_rows(findings[index], app)
    })
  })
}

// A change to the problems may put any habit first.
fn show_likeliest_habit() { ui.scroll_to(habits_name, 0) }

fn finding_rows(finding: Finding, app: App) {
  method = finding.method
  fits_selected = app.entries[app.selected].is_explained_by(method)
  var details = "  {explains(finding, app.entries.size)}: "
    + numbers_where(app.entries, entry => entry.is_explained_by(method))
  if finding.against > 0 {
    details += ", but would have spoiled "
      + numbers_where(app.entries, entry => entry.speaks_against(method))
  }

  ui.column(() => {
    for row in title_rows(method) {
      ui.label(row, style: Style {
        bold: true,
        color: if fits_selected { :yellow } else { :usual },
      })
    }

    ui.text(details)
  })
}

// Two titles may not fit on one row.
pub fn title_rows(method: Method) -> List<Text> {
  match method {
    :right => []
    :single(habit) => [habit.title]
    :pair(pair) => [pair.first.title, "+ {pair.second.title}"]
  }
}

pub fn explains(finding: Finding, total: Size) -> Text {
  "explains {finding.explained} of {total.with_noun("problem", "problems")}"
}

fn numbers_where(entries: [Entry], is_listed: fn(Entry) -> Bool) -> Text {
  var numbers = List<Text>()
  for index, entry in entries {
    if is_listed(entry) { numbers.push("#{index + 1}") }
  }

  numbers.join(" ")
}

fn input_line(edit app: App) {
  edit draft = app.draft else return
  title = if draft.replacing is some(index) { "Change #{index + 1}" } else { "Add a problem" }
  var is_submitted = false
  ui.panel(title, padding: (1, 0), () => {
    is_submitted =
      ui.text_input("line", edit draft.text, placeholder: "problem = your child's answer")
    if ui.has_changed("typed", draft.text) { draft.refusal = none }
    if draft.refusal is some(refusal) { ui.text(refusal.message, style: Style { color: :red }) }
  })

  ui.focus("line")

  if is_submitted and app.submit() { show_likeliest_habit() }
  if ui.is_pressed(:escape, help: "back to the list") { app.draft = none }
}

fn shortcuts(edit app: App) {
  if not app.entries.is_empty() and ui.is_pressed(:enter, help: "replay") {
    return app.watch_selected()  // Nothing below may change the list under an open replay.
  }

  if ui.is_pressed(:char('a'), help: "add") { app.start_adding("") }
  for digit in "0123456789".chars {
    if ui.is_pressed(:char(digit)) { app.start_adding("{digit}") }
  }

  ui.on_event(event => {
    :paste(text) = event else return false
    app.start_adding(text.words().list().join(" "))
    true
  })

  if app.entries.is_empty() {
    if ui.is_pressed(:char('s'), help: "sample") {
      app.add_samples()
      show_likeliest_habit()
    }
  } else {
    if ui.is_pressed(:char('e'), help: "edit") { app.start_changing() }
    if ui.is_pressed(:char('d'), help: "delete") {
      app.remove_selected()
      show_likeliest_habit()
    }
  }
}
