import ./app
import ./diagnosis { Entry }
import ./number { Number }
import ./paper { Step }
import ./problem { Operator, Problem }
import ./sheet { Scroll, Sheet, Window }

pub fn number_of(n: i128) -> Number { Number.parse("{n}") else panic("{n} is negative") }

pub fn entry_of(line: Str) -> Entry {
  app.entry_of(line) catch refusal { panic("{refusal.message}") }
}

// The paper after these steps, without the margin that all of its rows share.
pub fn picture(steps: [Step]) -> Text {
  sheet = Sheet.around(steps)
  window = Window { columns: sheet.columns(), rows: sheet.rows }
  text = sheet.draw(steps, :usual, window, Scroll {}).text()
  lines = text.lines().filter(line => not line.is_blank())
  margin = lines.map(line => line.size - line.trim_start().size).min() else 0
  lines.map(line => line[margin..].trim_end()).join("\n")
}

// Makes a problem of any two numbers, by swapping them for a subtraction or dividing by 1 for 0.
pub fn problem_of(a: Int, operator: Operator, b: Int) -> Problem {
  (first, second) = match operator {
    :minus => (max(a, b), min(a, b))
    :times => (a, b)
    :divided_by => (a, max(b, 1))
  }

  Problem(number_of(first), operator, number_of(second)) else panic("it has no answer")
}
