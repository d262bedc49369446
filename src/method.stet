// The ways in which a problem can be worked: rightly, with one habit, or with two at once.
import ./habit { Habit }
import ./problem { Operator }

pub type Method = right | single(Habit) | pair(Pair)

// The habits are in the order of habit.stet, so there's only one way to name each pair.
pub type Pair { pub readonly first: Habit, pub readonly second: Habit }
  claim can_pair(@first, @second)

pub fn can_pair(first: Habit, second: Habit) -> Bool {
  Int(first) < Int(second) and first.operator() == second.operator() and not first.rivals(second)
}

pub fn Pair.new(first: Habit, second: Habit) -> Pair? {
  if can_pair(first, second) { Pair { first, second } } else { none }
}

pub fn Method.has(self, habit: Habit) -> Bool {
  match self {
    :right => false
    :single(only) => habit == only
    :pair(pair) => habit == pair.first or habit == pair.second
  }
}

// Whether it has a habit of this operation.
pub fn Method.affects(self, operator: Operator) -> Bool {
  match self {
    :right => false
    :single(habit) => habit.operator() == operator
    :pair(pair) => pair.first.operator() == operator
  }
}

// Single habits come before pairs, which go by their first habit and then by their second.
pub spec fn Method.comes_before(self, other: Method) -> Bool {
  match (self, other) {
    (_, :right) | (:pair(_), :single(_)) => false
    (:right, _) | (:single(_), :pair(_)) => true
    (:single(a), :single(b)) => Int(a) < Int(b)
    (:pair(a), :pair(b)) =>
      Int(a.first) < Int(b.first) or (a.first == b.first and Int(a.second) < Int(b.second))
  }
}

pub fn Method.all() -> List<Method> {
  claim every method: Method { result.has(method) }
  claim every j in 0..result.size {
    every i in 0..j { result[i].comes_before(result[j]) }
  }

  var methods = [Method.right] + Habit.all.map(habit => Method.single(habit))
  for row, first in Habit.all {
    invariant lists_up_to(methods, row, 0)

    for column, second in Habit.all {
      invariant lists_up_to(methods, row, column)

      if Pair(first, second) is some(pair) { methods.push(:pair(pair)) }
    }
  }

  methods
}

// The list is in order, and lacks just the pairs from this row and column of a table of them on.
spec fn lists_up_to(methods: [Method], row: Int, column: Int) -> Bool {
  (every j in 0..methods.size {
    every i in 0..j { methods[i].comes_before(methods[j]) }
  })
    and (every method in methods { is_reached(method, row, column) })
    and every method: Method {
      if is_reached(method, row, column) { methods.has(method) }
    }
}

spec fn is_reached(method: Method, row: Int, column: Int) -> Bool {
  :pair(pair) = method else return true
  Int(pair.first) < row or (Int(pair.first) == row and Int(pair.second) < column)
}
