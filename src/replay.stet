// Steps through the right working, alone or beside a wrong one.
import ./paper { Step }

// The right working's half of the screen, or the habit's.
pub type Side = right | wrong

// The state of the interface is copied at each key, so the steps are shared.
pub type Replay {
  pub readonly right: Frozen<List<Step>>,
  // This is none if the right working is shown alone.
  pub readonly wrong: Frozen<List<Step>>?,
  pub readonly parting: Size?,
  // The latest step that's shown.
  pub readonly at: Size = 0,
}
  claim @at < max(@right.size, @wrong?.size else 0)
  claim if @wrong is some(wrong) { is_parting(@right, wrong, @parting) } else { @parting is none }

pub spec fn write_the_same(right: [Step], wrong: [Step], at: Int) -> Bool {
  0 <= at < right.size and at < wrong.size and right[at].marks == wrong[at].marks
}

// Two workings part at the first step where they write something different, if there is one.
pub spec fn is_parting(right: [Step], wrong: [Step], parting: Size?) -> Bool {
  count = max(right.size, wrong.size)
  (every at in 0..(parting else count) { write_the_same(right, wrong, at) })
    and if parting is some(at) { at < count and not write_the_same(right, wrong, at) }
}

pub fn Replay.new(take right: List<Step>, take wrong: List<Step>? = none) -> Replay {
  require not right.is_empty()
  claim result.at == 0 and result.right.value == old right and result.wrong?.value == old wrong

  steps = wrong else return Replay { right: Frozen.of(right), wrong: none, parting: none }
  parting = find_parting(right, steps)
  Replay { right: Frozen.of(right), wrong: Frozen.of(steps), parting }
}

fn find_parting(right: [Step], wrong: [Step]) -> Size? {
  claim is_parting(right, wrong, result)

  for at in 0..max(right.size, wrong.size) {
    if at == right.size or at == wrong.size or right[at].marks != wrong[at].marks { return at }
  }

  none
}

pub fn Replay.sides(self) -> List<Side> {
  if @wrong is none { [:right] } else { [:right, :wrong] }
}

// A side's steps so far. A working that has ended stays as it is.
pub fn Replay.shown(self, side: Side) -> [Step] {
  spec all_steps = if side == :right { some(@right.value) } else { @wrong?.value }
  claim all_steps is some(steps) and result == steps[..min(@at + 1, steps.size)]

  match side {
    :right => @right.first_items(@at + 1)
    :wrong => (@wrong else panic("the right working is alone")).first_items(@at + 1)
  }
}

pub fn Replay.last(self) -> Size { max(@right.size, @wrong?.size else 0) - 1 }

pub fn Replay.is_at_parting(self) -> Bool { @parting == @at }

pub fn Replay.is_past_parting(self) -> Bool {
  // That is, the workings had already written something different before the latest step.
  claim result
    == (@wrong is some(wrong) and any at in 0..@at { not write_the_same(@right, wrong, at) })

  @parting is some(parting) and @at > parting
}

pub fn Replay.can_advance(self) -> Bool { not @is_at_parting() and @at < @last() }

pub fn Replay.advance(edit self) {
  claim identical(self, Replay { ..old self, at: @at })
  claim @at == old @at + if @parting == old @at or old @at == @last() { 0 } else { 1 }

  if @can_advance() { @at += 1 }
}

pub fn Replay.advance_all_the_way(edit self) {
  claim identical(self, Replay { ..old self, at: @at })
  claim @at == if @parting is some(parting) and old @at <= parting { parting } else { @last() }

  @at = if @is_past_parting() { @last() } else { @parting else @last() }
}

// Stops at the parting or the end, if that comes before `step`.
pub fn Replay.skip_to(edit self, step: Size) { @at = min(step, @parting else @last()) }

// This is the only way past the parting.
pub fn Replay.carry_on(edit self) {
  claim identical(self, Replay { ..old self, at: @at })
  claim @at == min(old @at + 1, @last())

  if @at < @last() { @at += 1 }
}

pub fn Replay.go_back(edit self) {
  if @at > 0 { @at -= 1 }
}

pub fn Replay.restart(edit self) { @at = 0 }
