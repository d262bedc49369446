import ./diagnosis { Entry }
import ./number { Number }
import ./typed_line

pub fn number_of(n: i128) -> Number { Number.parse("{n}") else panic("{n} is negative") }

pub fn entry_of(line: Str) -> Entry {
  (problem, written) = typed_line.read(line) catch e { panic("{e.message}") }
  Entry(problem, written)
}
