// Steps through the right working, alone or beside a wrong one.
import ./paper { Step }

// The state of the interface is copied at each key, so the steps are shared.
pub type Replay {
  pub readonly right: Frozen<List<Step>>,
  // This is empty if the right working is shown alone.
  pub readonly wrong: Frozen<List<Step>>,
  pub readonly parting: Size?,
  // The latest step that's shown.
  pub readonly at: Size = 0,
}
  claim @at < max(@right.size, @wrong.size)
  claim if @wrong.is_empty() { @parting is none } else { is_parting(@right, @wrong, @parting) }

pub spec fn write_the_same(right: [Step], wrong: [Step], at: Int) -> Bool {
  0 <= at < right.size and at < wrong.size and right[at].marks == wrong[at].marks
}

// Two workings part at the first step where they write something different, if there is one.
pub spec fn is_parting(right: [Step], wrong: [Step], parting: Size?) -> Bool {
  count = max(right.size, wrong.size)
  (every at in 0..(parting else count) { write_the_same(right, wrong, at) })
    and if parting is some(at) { at < count and not write_the_same(right, wrong, at) }
}

pub fn Replay.new(take right: List<Step>, take wrong: List<Step> = []) -> Replay {
  require not right.is_empty()
  claim result.at == 0 and result.right.value == old right and result.wrong.value == old wrong

  parting = if wrong.is_empty() { none } else { find_parting(right, wrong) }
  Replay { right: Frozen.of(right), wrong: Frozen.of(wrong), parting }
}

fn find_parting(right: [Step], wrong: [Step]) -> Size? {
  claim is_parting(right, wrong, result)

  for at in 0..max(right.size, wrong.size) {
    if at == right.size or at == wrong.size or right[at].marks != wrong[at].marks { return at }
  }

  none
}

pub fn Replay.last(self) -> Size { max(@right.size, @wrong.size) - 1 }

pub fn Replay.is_at_parting(self) -> Bool { @parting == @at }

pub fn Replay.is_past_parting(self) -> Bool {
  // That is, the workings had already written something different before the latest step.
  claim result
    == (not @wrong.is_empty() and any at in 0..@at { not write_the_same(@right, @wrong, at) })

  @parting is some(parting) and @at > parting
}

pub fn Replay.can_advance(self) -> Bool { not @is_at_parting() and @at < @last() }

pub fn Replay.advance(edit self) {
  claim identical(self, Replay { ..old self, at: @at })
  claim @at == old @at + if @parting == old @at or old @at == @last() { 0 } else { 1 }

  if @can_advance() { @at += 1 }
}

pub fn Replay.advance_all_the_way(edit self) {
  claim identical(self, Replay { ..old self, at: @at })
  claim @at == if @parting is some(parting) and old @at <= parting { parting } else { @last() }

  @at = if @is_past_parting() { @last() } else { @parting else @last() }
}

// Stops at the parting or the end, if that comes before `step`.
pub fn Replay.skip_to(edit self, step: Size) { @at = min(step, @parting else @last()) }

// This is the only way past the parting.
pub fn Replay.carry_on(edit self) {
  claim identical(self, Replay { ..old self, at: @at })
  claim @at == min(old @at + 1, @last())

  if @at < @last() { @at += 1 }
}

pub fn Replay.go_back(edit self) {
  if @at > 0 { @at -= 1 }
}

pub fn Replay.restart(edit self) { @at = 0 }

// The steps of one of the workings that are shown. One that has ended stays as it is.
pub fn Replay.shown(self, steps: [Step]) -> [Step] {
  claim result == steps[..min(@at + 1, steps.size)]

  steps.first_items(@at + 1)
}
