// The ways in which a problem can be worked.
import ./habit { Habit }

pub type Method = right | single(Habit)

pub fn Method.has(self, habit: Habit) -> Bool {
  match self {
    :right => false
    :single(only) => habit == only
  }
}
