// One problem that's being watched, and the habit that it's compared with.
import ./diagnosis { Entry, Finding }
import ./habit { Habit }
import ./paper { Step }
import ./problem { Problem }
import ./replay { Replay }
import ./sheet { Sheet }
import ./working

pub type Viewing {
  pub readonly index: Size,
  pub readonly entry: Entry,
  // The habits that explain this problem, with the likeliest first.
  pub readonly findings: List<Finding>,
  // A position in `findings`, or the one past its end for the right working alone.
  pub readonly choice: Size,
  pub replay: Replay,
  pub readonly sheet: Sheet,
}
  claim every found in @findings { @entry.is_explained_by(found.habit) }

pub fn Viewing.new(entries: [Entry], index: Size) -> Viewing {
  entry = entries[index]
  findings = diagnosis.findings(entries).filter(found => entry.is_explained_by(found.habit))
  (replay, sheet) = prepare(entry.problem, findings.first())
  Viewing { index, entry, findings, choice: 0, replay, sheet }
}

pub fn Viewing.finding(self) -> Finding? { @findings.get(@choice) }

pub fn Viewing.choose_next(edit self) {
  @choice = (@choice + 1) % (@findings.size + 1)
  (@replay, @sheet) = prepare(@entry.problem, @finding())
}

// Both workings get the same sheet, so that their columns can be compared by eye.
fn prepare(problem: Problem, finding: Finding?) -> (Replay, Sheet) {
  right = steps_of(problem, none)
  wrong: List<Step> = if finding is some(found) { steps_of(problem, found.habit) } else { [] }
  sheet = Sheet.around(right, wrong)
  (Replay(right, wrong), sheet)
}

fn steps_of(problem: Problem, habit: Habit?) -> List<Step> {
  (working.of(problem, habit) else panic("a method that gave an answer isn't stuck")).steps
}
