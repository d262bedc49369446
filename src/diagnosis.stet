// Marks a child's answers, and finds the habits and pairs that would reproduce the wrong ones.
import ./habit { Habit }
import ./method { Method, Pair }
import ./number
import ./problem { Answer, Problem, WrittenAnswer, is_exact }

pub type Entry {
  pub readonly problem: Problem,
  pub readonly written: WrittenAnswer,
  pub readonly right: Answer,
  // The methods that give the child's answer. Only a wrong one has to match digit for digit.
  agreeing: List<Method>,
}
  claim is_exact(@problem, @right)
  claim every method: Method {
    @agreeing.has(method) == agrees(@problem, method, @written, @right)
  }

pub fn Entry.new(problem: Problem, written: WrittenAnswer) -> Entry {
  claim result.problem == problem and result.written == written

  right = problem.answer(:right) else panic("the right method never gets stuck")
  agreeing = Method.all().filter(method => agrees(problem, method, written, right))
  Entry { problem, written, right, agreeing }
}

fn agrees(problem: Problem, method: Method, written: WrittenAnswer, right: Answer) -> Bool {
  // Most methods are of another operation, and aren't worth working out.
  if not method.affects(problem.operator) { return written.answer() == right }
  if written.answer() == right { return problem.answer(method) == right }
  problem.reproduces(method, written)
}

pub fn Entry.is_right(self) -> Bool {
  claim result == is_exact(@problem, @written.answer())

  proof one_exact_answer(@problem, @written.answer(), @right)
  @written.answer() == @right
}

pub fn Entry.is_explained_by(self, method: Method) -> Bool {
  claim result
    == (not is_exact(@problem, @written.answer()) and @problem.reproduces(method, @written))
  claim if result { @problem.answer(method) == @written.answer() }

  not @is_right() and @agreeing.has(method)
}

pub fn Entry.fits_a_single_habit(self) -> Bool {
  claim result == any habit: Habit { @is_explained_by(:single(habit)) }

  Habit.all.any(habit => @is_explained_by(:single(habit)))
}

// Pairs match by luck more easily, so one is only needed where no single habit will do.
pub fn Entry.calls_for(self, method: Method) -> Bool {
  @is_explained_by(method) and (method is :single(_) or not @fits_a_single_habit())
}

// A right answer that a habit or a pair would have spoiled is a reason to doubt it.
pub fn Entry.speaks_against(self, method: Method) -> Bool {
  claim result
    == (is_exact(@problem, @written.answer()) and @problem.answer(method) != @written.answer())

  prove if not method.affects(@problem.operator) { @problem.answer(method) == @right } by {
    one_exact_answer(@problem, @problem.answer(method) else @right, @right)
  }

  @is_right() and not @agreeing.has(method)
}

// How many entries a habit or a pair explains, and how many speak against it.
pub data Finding { method: Method, explained: Size, against: Size }

// One is likelier if it explains more, and then if less speaks against it.
pub spec fn comes_before(a: Finding, b: Finding) -> Bool {
  if a.explained != b.explained { return a.explained > b.explained }
  if a.against != b.against { return a.against < b.against }
  a.method.comes_before(b.method)
}

// The habits and pairs to suggest, with the likeliest first.
pub fn findings(entries: [Entry]) -> List<Finding> {
  claim every found in result {
    found.explained >= 1
      and found.explained == entries.count(entry => entry.is_explained_by(found.method))
      and found.against == entries.count(entry => entry.speaks_against(found.method))
  }

  // Whether a habit is suggested has nothing to do with any pair.
  claim every habit: Habit {
    if entries.any(entry => entry.is_explained_by(:single(habit))) {
      result.any(found => found.method == :single(habit))
    }
  }

  // A pair is suggested exactly when it gives a wrong answer that no single habit gives.
  claim every pair: Pair {
    result.any(found => found.method == :pair(pair)) == entries.any(
      entry => entry.is_explained_by(:pair(pair)) and not entry.fits_a_single_habit()
    )
  }

  // Holding pairs back never leaves a parent with no help for an answer that something explains.
  claim every entry in entries {
    every method: Method {
      if entry.is_explained_by(method) { result.any(found => entry.is_explained_by(found.method)) }
    }
  }

  // No habit or pair is suggested twice.
  claim every j in 0..result.size {
    every i in 0..j { result[i].method != result[j].method }
  }

  claim every j in 0..result.size {
    every i in 0..j { comes_before(result[i], result[j]) }
  }

  // A child who got everything right is said to have no faulty habit.
  claim if entries.all(entry => is_exact(entry.problem, entry.written.answer())) {
    result.is_empty()
  }

  methods = Method.all()
  var supported = List<Finding>()
  for at, method in methods {
    invariant every i in 0..at {
      if entries.any(entry => entry.calls_for(methods[i])) {
        supported.any(found => found.method == methods[i])
      }
    }

    invariant every found in supported {
      entries.any(entry => entry.calls_for(found.method))
        and found.explained == entries.count(entry => entry.is_explained_by(found.method))
        and found.against == entries.count(entry => entry.speaks_against(found.method))
    }

    invariant every found in supported {
      every i in at..methods.size { found.method.comes_before(methods[i]) }
    }

    invariant every j in 0..supported.size {
      every i in 0..j { supported[i].method.comes_before(supported[j].method) }
    }

    if not entries.any(entry => entry.calls_for(method)) { continue }

    explained = entries.count(entry => entry.is_explained_by(method))
    against = entries.count(entry => entry.speaks_against(method))
    supported.push(Finding { method, explained, against })
  }

  ranked = supported.sorted_by(found => (-found.explained, found.against))
  prove every method: Method {
    if entries.any(entry => entry.calls_for(method)) { ranked.any(found => found.method == method) }
  }

  ranked
}

proof fn one_exact_answer(problem: Problem, a: Answer, b: Answer) {
  claim if is_exact(problem, a) and is_exact(problem, b) { a == b }

  number.one_way_to_write(a.number, b.number)
  number.one_way_to_write(a.remainder, b.remainder)
}
