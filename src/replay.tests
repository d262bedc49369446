import ./habit { Habit }
import ./helpers { all_methods, problem_of, steps_of, working_of }
import ./problem { Operator }

fn replay_of(typed: Str, habit: Habit) -> Replay { Replay(steps_of(typed), steps_of(typed, habit)) }

test "advancing stops at the first step that differs, which may be late" {
  var replay = replay_of("857 - 392", :smaller_from_larger)
  for _ in 0..20 { replay.advance() }
  expect replay.at == 3 and replay.is_at_parting()
  expect replay.shown(:wrong)[3].words == "Tens: turn it around instead, 9 − 5 = 4."
}

test "workings part where a borrow is missed, even if the digit comes out the same" {
  replay = replay_of("42 - 17", :smaller_from_larger)  // 12 - 7 and 7 - 2 are both 5.
  expect replay.parting == 2
}

test "carrying on goes past the parting, and going back stops there again" {
  var replay = replay_of("857 - 392", :smaller_from_larger)
  replay.advance_all_the_way()
  replay.carry_on()
  replay.advance_all_the_way()
  expect replay.at == 6 and replay.shown(:wrong).size == 6

  for _ in 0..20 { replay.go_back() }
  expect replay.at == 0
  replay.advance_all_the_way()
  expect replay.at == 3
}

test "a working that's alone runs to its end" {
  var replay = Replay(steps_of("857 - 392"))
  for _ in 0..20 { replay.advance() }
  expect replay.right[replay.at].words == "So 857 − 392 = 465."
}

test "a wrong answer's paper parts from the right one's" (a: u32, b: u16, operator: Operator) {
  problem = problem_of(a, operator, b)
  right = working_of(problem).steps
  for method in all_methods(operator) {
    answer = problem.answer(method) else continue
    if answer == problem.answer(:right) { continue }

    wrong = working_of(problem, method).steps
    at = Replay(right, wrong).parting else panic("they never part")
    expect 0 < at < min(right.size, wrong.size)
    expect paper.after(right[..at]) == paper.after(wrong[..at])
    expect paper.after(right[..at + 1]) != paper.after(wrong[..at + 1])
  }
}
