// One problem that's being watched, and the habit that it's compared with.
import ./diagnosis { Entry, Finding }
import ./habit { Habit }
import ./paper { Step }
import ./problem { Problem }
import ./replay { Replay }
import ./sheet { Scroll, Sheet }
import ./working

pub type Viewing {
  pub readonly index: Size,
  pub readonly entry: Entry,
  // The habits that explain this problem, with the likeliest first.
  pub readonly findings: List<Finding>,
  // A position in `findings`, or the one past its end for the right working alone.
  pub readonly choice: Size,
  pub readonly replay: Replay,
  pub readonly sheet: Sheet,
  pub readonly is_playing: Bool = false,
  // Where the paper was scrolled by hand. If it wasn't, it follows the latest step.
  pub scroll: Scroll? = none,
}
  claim every found in @findings { @entry.is_explained_by(found.habit) }

pub fn Viewing.new(entries: [Entry], index: Size) -> Viewing {
  entry = entries[index]
  findings = diagnosis.findings(entries).filter(found => entry.is_explained_by(found.habit))
  (replay, sheet) = prepare(entry.problem, findings.first())
  Viewing { index, entry, findings, choice: 0, replay, sheet }
}

pub fn Viewing.finding(self) -> Finding? { @findings.get(@choice) }

// What a parent can do to a replay by hand.
pub type Action = advance | advance_all_the_way | carry_on | go_back | restart

// Taking a step by hand pauses the playing.
pub fn Viewing.act(edit self, action: Action) {
  (@is_playing, @scroll) = (false, none)
  match action {
    :advance => @replay.advance()
    :advance_all_the_way => @replay.advance_all_the_way()
    :carry_on => @replay.carry_on()
    :go_back => @replay.go_back()
    :restart => @replay.restart()
  }
}

// Playing takes its first step at once, so that the key is seen to work.
pub fn Viewing.play_or_pause(edit self) {
  if @is_playing { @is_playing = false } else { @play_step() }
}

pub fn Viewing.play_step(edit self) {
  @act(:advance)
  @is_playing = @replay.can_advance()
}

pub fn Viewing.choose_next(edit self) {
  (@is_playing, @scroll) = (false, none)
  @choice = (@choice + 1) % (@findings.size + 1)
  (@replay, @sheet) = prepare(@entry.problem, @finding())
}

// Both workings get the same sheet, so that their columns can be compared by eye.
fn prepare(problem: Problem, finding: Finding?) -> (Replay, Sheet) {
  right = steps_of(problem, none)
  wrong: List<Step> = if finding is some(found) { steps_of(problem, found.habit) } else { [] }
  sheet = Sheet.around(right, wrong)
  (Replay(right, wrong), sheet)
}

fn steps_of(problem: Problem, habit: Habit?) -> List<Step> {
  (working.of(problem, habit) else panic("a method that gave an answer isn't stuck")).steps
}
