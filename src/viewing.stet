// One problem that's being watched, and the habit or pair that it's compared with.
import ./diagnosis { Entry, Finding }
import ./method { Method }
import ./paper { Step }
import ./problem { Problem }
import ./replay { Replay, Side }
import ./sheet { Scroll, Sheet, Window }
import ./working

pub type Viewing {
  pub readonly index: Size,
  pub readonly entry: Entry,
  // The suggested habits and pairs that explain this problem, with the likeliest first.
  pub readonly findings: List<Finding>,
  // A position in `findings`, or none if the right working is shown alone.
  pub readonly choice: Size?,
  pub readonly replay: Replay,
  pub readonly sheet: Sheet,
  pub readonly is_playing: Bool = false,
  // Where each side's paper was scrolled by hand. One that wasn't follows its latest step.
  scrolls: Map<Side, Scroll> = Map(),
}
  claim every found in @findings { @entry.is_explained_by(found.method) }
  claim match @choice {
    some(at) => at < @findings.size and is_replay_of(@replay, @entry.problem, @findings[at])
    none => is_replay_of(@replay, @entry.problem, none)
  }

// The replay has the problem's right working, and beside it the finding's, or else nothing.
pub spec fn is_replay_of(replay: Replay, problem: Problem, finding: Finding?) -> Bool {
  working.of(problem, :right) is some(right)
    and replay.right.value == right.steps
    and if finding is some(found) {
      working.of(problem, found.method) is some(wrong) and replay.wrong?.value == wrong.steps
    } else {
      replay.wrong is none
    }
}

// Its problem is the list's at its number, and it has just the list's findings that explain that
// one, with the list's counts and order.
pub spec fn Viewing.is_from(self, entries: [Entry]) -> Bool {
  @index < entries.size
    and @entry == entries[@index]
    and @findings
      == diagnosis.findings(entries).filter(found => @entry.is_explained_by(found.method))
}

pub fn Viewing.new(entries: [Entry], index: Size) -> Viewing {
  claim result.index == index and result.is_from(entries)
  claim result.choice == if result.findings.is_empty() { none } else { some(0) }
  claim result.replay.at == 0 and not result.is_playing

  entry = entries[index]
  findings = diagnosis.findings(entries).filter(found => entry.is_explained_by(found.method))
  choice = choice_after(none, findings.size)
  (replay, sheet) = prepare(entry.problem, chosen(findings, choice))
  Viewing { index, entry, findings, choice, replay, sheet }
}

// The choices go round: each finding in turn, and then the right working alone.
fn choice_after(choice: Size?, finding_count: Size) -> Size? {
  next = if choice is some(at) { at + 1 } else { 0 }
  if next < finding_count { next } else { none }
}

fn chosen(findings: [Finding], choice: Size?) -> Finding? { findings.get(try choice) }

// The habit or pair that's named beside the replay.
pub fn Viewing.finding(self) -> Finding? {
  claim is_replay_of(@replay, @entry.problem, result)
  claim if result is some(found) {
    @entry.is_explained_by(found.method) and @replay.wrong is some(wrong) and not wrong.is_empty()
  }

  chosen(@findings, @choice)
}

// Where a side's paper stands in a window of this size.
pub fn Viewing.scroll_of(self, side: Side, window: Window) -> Scroll {
  steps = @replay.shown(side)
  @sheet.limit(@scrolls.get(side) else @sheet.follow(steps[steps.size - 1], window), window)
}

pub fn Viewing.scroll_by(edit self, side: Side, window: Window, distance: Scroll) {
  spec from = (old self).scroll_of(side, window)
  spec furthest = (old @sheet).furthest_scroll(window)
  claim is_move(from.rows, @scroll_of(side, window).rows, distance.rows, furthest.rows)
  claim is_move(from.columns, @scroll_of(side, window).columns, distance.columns, furthest.columns)

  // The other side stays where it is, and so does the replay.
  claim every other: Side {
    other == side or @scrolls.get(other) == (old @scrolls).get(other)
  }

  claim identical(self, Viewing { ..old self, scrolls: @scrolls })

  at = @scroll_of(side, window)
  moved = Scroll { columns: at.columns + distance.columns, rows: at.rows + distance.rows }
  @scrolls[side] = @sheet.limit(moved, window)
}

// A paper never moves against the key, across it or too far, and only an edge stops it short.
pub spec fn is_move(from: Int, to: Int, distance: Int, furthest: Int) -> Bool {
  min(distance, 0) <= to - from <= max(distance, 0)
    and 0 <= to <= furthest
    and (to == from + distance or to == if distance < 0 { 0 } else { furthest })
}

// What a parent can do to a replay by hand.
pub type Action = advance | advance_all_the_way | carry_on | go_back | restart

// Each habit or pair has its own parting, so having passed another's doesn't count.
pub spec fn passes_parting(from: Viewing, to: Viewing) -> Bool {
  to.replay.is_past_parting() and (to.choice != from.choice or not from.replay.is_past_parting())
}

// Taking a step by hand pauses the playing.
pub fn Viewing.act(edit self, action: Action) {
  claim @scrolls.is_empty()
  claim if passes_parting(old self, self) { action == :carry_on }

  // The claim above would let every action do nothing.
  claim match action {
    :advance => @replay.at == old @replay.at + if (old @replay).can_advance() { 1 } else { 0 }
    :advance_all_the_way => @replay.at >= old @replay.at and not @replay.can_advance()
    :carry_on => @replay.at == min(old @replay.at + 1, @replay.last())
    :go_back => @replay.at == max(old @replay.at - 1, 0)
    :restart => @replay.at == 0
  }

  @is_playing = false
  @scrolls.clear()
  match action {
    :advance => @replay.advance()
    :advance_all_the_way => @replay.advance_all_the_way()
    :carry_on => @replay.carry_on()
    :go_back => @replay.go_back()
    :restart => @replay.restart()
  }
}

// Playing takes its first step at once, so that the key is seen to work.
pub fn Viewing.play_or_pause(edit self) {
  if @is_playing { @is_playing = false } else { @play_step() }
}

pub fn Viewing.play_step(edit self) {
  @act(:advance)
  @is_playing = @replay.can_advance()
}

// Keeps the step number, if stepping on from the start of the new replay gets that far.
pub fn Viewing.choose_next(edit self) {
  claim match old @choice {
    some(at) => @choice == if at == @findings.size - 1 { none } else { some(at + 1) }
    none => @choice == if @findings.is_empty() { none } else { some(0) }
  }

  claim not @is_playing and @scrolls.is_empty()

  // A parent is never moved on to a later step, nor beyond the one where the habit first shows.
  claim @replay.at == min(old @replay.at, @replay.parting else @replay.last())

  step = @replay.at
  @is_playing = false
  @scrolls.clear()
  @choice = choice_after(@choice, @findings.size)
  (@replay, @sheet) = prepare(@entry.problem, chosen(@findings, @choice))
  @replay.skip_to(step)
}

// Both workings get the same sheet, so that their columns can be compared by eye.
fn prepare(problem: Problem, finding: Finding?) -> (Replay, Sheet) {
  claim is_replay_of(result.0, problem, finding) and result.0.at == 0

  right = steps_of(problem, :right)
  wrong = finding.map(found => steps_of(problem, found.method))
  sheet = Sheet.around(right, wrong)
  (Replay(right, wrong), sheet)
}

fn steps_of(problem: Problem, method: Method) -> List<Step> {
  (working.of(problem, method) else panic("a method that gave an answer isn't stuck")).steps
}
