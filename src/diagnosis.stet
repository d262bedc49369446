// Marks a child's answers, and finds the habits that would reproduce the wrong ones.
import ./habit { Habit }
import ./method { Method }
import ./number
import ./problem { Answer, Problem, WrittenAnswer, is_exact }

pub type Entry {
  pub readonly problem: Problem,
  pub readonly written: WrittenAnswer,
  pub readonly right: Answer,
  // The methods that give the child's answer. Only a wrong one has to match digit for digit.
  agreeing: List<Method>,
}
  claim is_exact(@problem, @right)
  claim every method: Method {
    @agreeing.has(method) == agrees(@problem, method, @written, @right)
  }

pub fn Entry.new(problem: Problem, written: WrittenAnswer) -> Entry {
  claim result.problem == problem and result.written == written

  right = problem.answer(:right) else panic("the right method never gets stuck")
  agreeing = Method.all().filter(method => agrees(problem, method, written, right))
  Entry { problem, written, right, agreeing }
}

fn agrees(problem: Problem, method: Method, written: WrittenAnswer, right: Answer) -> Bool {
  // Most methods are of another operation, and aren't worth working out.
  if not method.affects(problem.operator) { return written.answer() == right }
  if written.answer() == right { return problem.answer(method) == right }
  problem.reproduces(method, written)
}

pub fn Entry.is_right(self) -> Bool {
  claim result == is_exact(@problem, @written.answer())

  proof one_exact_answer(@problem, @written.answer(), @right)
  @written.answer() == @right
}

pub fn Entry.is_explained_by(self, method: Method) -> Bool {
  claim result
    == (not is_exact(@problem, @written.answer()) and @problem.reproduces(method, @written))
  claim if result { @problem.answer(method) == @written.answer() }

  not @is_right() and @agreeing.has(method)
}

// A right answer that a habit or a pair would have spoiled is a reason to doubt it.
pub fn Entry.speaks_against(self, method: Method) -> Bool {
  claim result
    == (is_exact(@problem, @written.answer()) and @problem.answer(method) != @written.answer())

  @is_right() and not @agreeing.has(method)
}

// How many entries a habit explains, and how many speak against it.
pub data Finding { habit: Habit, explained: Size, against: Size }

// A habit is likelier if it explains more, and then if less speaks against it. Any that still tie
// keep the order of habit.stet.
pub spec fn comes_before(a: Finding, b: Finding) -> Bool {
  if a.explained != b.explained { return a.explained > b.explained }
  if a.against != b.against { return a.against < b.against }
  Int(a.habit) < Int(b.habit)
}

// The habits to suggest, with the likeliest first.
pub fn findings(entries: [Entry]) -> List<Finding> {
  claim every found in result {
    found.explained >= 1
      and found.explained == entries.count(entry => entry.is_explained_by(:single(found.habit)))
      and found.against == entries.count(entry => entry.speaks_against(:single(found.habit)))
  }

  claim every habit: Habit {
    if entries.any(entry => entry.is_explained_by(:single(habit))) {
      result.any(found => found.habit == habit)
    }
  }

  // No habit is suggested twice.
  claim every j in 0..result.size {
    every i in 0..j { result[i].habit != result[j].habit }
  }

  claim every j in 0..result.size {
    every i in 0..j { comes_before(result[i], result[j]) }
  }

  // A child who got everything right is said to have no faulty habit.
  claim if entries.all(entry => is_exact(entry.problem, entry.written.answer())) {
    result.is_empty()
  }

  var supported = List<Finding>()
  for at, habit in Habit.all {
    invariant every i in 0..at {
      if entries.any(entry => entry.is_explained_by(:single(Habit.all[i]))) {
        supported.any(found => found.habit == Habit.all[i])
      }
    }

    invariant every found in supported { Int(found.habit) < at }
    invariant every j in 0..supported.size {
      every i in 0..j { Int(supported[i].habit) < Int(supported[j].habit) }
    }

    explained = entries.count(entry => entry.is_explained_by(:single(habit)))
    against = entries.count(entry => entry.speaks_against(:single(habit)))
    if explained > 0 { supported.push(Finding { habit, explained, against }) }
  }

  ranked = supported.sorted_by(found => (-found.explained, found.against))
  prove every habit: Habit { Habit.all[Int(habit)] == habit }
  ranked
}

proof fn one_exact_answer(problem: Problem, a: Answer, b: Answer) {
  claim if is_exact(problem, a) and is_exact(problem, b) { a == b }

  number.one_way_to_write(a.number, b.number)
  number.one_way_to_write(a.remainder, b.remainder)
}
