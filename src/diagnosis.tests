import ./helpers { drawn_questions, entry_of, method_of, problem_for, working_of }
import ./plain_model

fn findings_for(lines: [Str]) -> List<Finding> { findings(lines.map(line => entry_of(line))) }

fn suggested_for(lines: [Str]) -> List<Method> { findings_for(lines).map(found => found.method) }

// For an answer that no pair is suggested for.
fn habits_for(line: Str) -> List<Habit> {
  suggested_for([line])
    .map(method => if method is :single(habit) { habit } else { panic("{line} fits a pair") })
}

test "a habit is found, with the number of problems that it explains" {
  expect findings_for(["52 - 38 = 26", "431 - 256 = 225", "70 - 19 = 3", "6 x 7 = 42"])
    == [Finding { method: :single(:smaller_from_larger), explained: 2, against: 0 }]
}

test "an answer that's one digit off a habit's isn't explained" {
  expect findings_for([each("431 - 256 = 226", "431 - 256 = 2250", "431 - 256 = 25")]) == []
}

test "the remainder has to match too" {
  expect suggested_for(["619 / 6 = 13 r 1"]) == [:single(:skips_zeros)]
  expect findings_for(["619 / 6 = 13 r 2"]) == []
  expect suggested_for(["619 / 6 = 13"]) == [method_of(:skips_zeros, :drops_remainder)]
}

test "zeros at the front fit a habit that has columns for them" {
  (line, habit) = each(
    ("512 - 508 = 016", Habit.smaller_from_larger),
    ("137 / 4 = 034", :drops_remainder),
    ("1000 / 10 = 001", :writes_backwards),
  )
  expect entry_of(line).is_explained_by(:single(habit))
  expect not entry_of(line.replace("= ", "= 0")).is_explained_by(:single(habit))
}

test "a one-digit divisor divides each digit, from the very first" {
  expect habits_for(each("176 / 2 = 33", "176 / 2 = 033", "177 / 2 = 33")) == [:divides_each_digit]
  expect habits_for("176 / 2 = 83") == [:forgets_leftovers]
  expect habits_for("759 / 3 = 213") == [:forgets_leftovers, :divides_each_digit]
}

test "dividing each digit writes one digit for each, and no remainder" {
  expect habits_for(each("176 / 2 = 0033", "177 / 2 = 33 r 0")) == []
  expect suggested_for(["177 / 2 = 83"]) == [method_of(:drops_remainder, :forgets_leftovers)]
}

test "dividing each digit by a longer divisor starts with enough digits" {
  expect habits_for("1575 / 12 = 100") == [:divides_each_digit]
}

test "a 0 that's left as 10 is written whole, if nothing is taken from it" {
  line = each("503 - 7 = 4106", "5002 - 1304 = 37108", "1003 - 5 = 10108", "1003 - 5 = 010108")
  expect habits_for(line) == [:zeros_to_tens]
}

test "if something is taken from the 10, both habits about borrowing from a 0 fit" {
  expect habits_for("503 - 278 = 235") == [:zeros_to_tens, :stops_at_zero]
}

test "a 10 with only zeros in front of it reads the same as a 1 that never lent" {
  expect habits_for("100 - 1 = 109").has(each(:zeros_to_tens, :stops_at_zero))
  expect habits_for("100 - 1 = 0109") == [:zeros_to_tens]
}

test "a 0 at the front picks out the habit that writes it" {
  expect habits_for("512 - 508 = 016") == [:smaller_from_larger]
  expect habits_for("512 - 508 = 0016") == []
}

test "a right answer isn't explained, even by a habit that gives it" {
  expect findings_for(["58 - 32 = 26", "11 x 11 = 121", "84 / 4 = 21"]) == []
}

test "a right quotient without its remainder is wrong" {
  expect not entry_of("17 / 5 = 3").is_right()
  expect not entry_of("17 / 5 = 2 r 7").is_right()
  expect entry_of("17 / 5 = 03 r 2").is_right()
}

test "the habit that explains the most comes first" {
  expect suggested_for(["52 - 38 = 26", "47 x 3 = 121", "28 x 4 = 82"])
    == [:single(:forgets_carry), :single(:smaller_from_larger)]
}

test "in a tie, a habit that a right answer speaks against comes later" {
  expect findings_for(["70 - 19 = 69", "52 - 38 = 14"]) == [
    Finding { method: :single(:zero_minus_n_is_n), explained: 1, against: 0 },
    Finding { method: :single(:smaller_from_larger), explained: 1, against: 1 },
  ]
}

test "no problems give no findings" { expect findings([]) == [] }

fn methods_for(line: Str) -> List<Method> {
  entry = entry_of(line)
  Method.all().filter(method => entry.is_explained_by(method))
}

test "an answer that no habit gives may come of a pair" {
  (line, first, second) = each(
    ("47 x 36 = 363", Habit.forgets_carry, Habit.no_placeholder),
    ("702 - 368 = 406", :smaller_from_larger, :zero_minus_n_is_zero),
    ("5203 - 1768 = 4535", :borrows_for_free, :zeros_to_nines),
    ("619 / 6 = 13", :skips_zeros, :drops_remainder),
    ("177 / 2 = 83", :drops_remainder, :forgets_leftovers),
    ("177 / 2 = 083", :drops_remainder, :forgets_leftovers),
    ("176 / 2 = 330", :divides_each_digit, :writes_backwards),
    ("10107 x 3 = 33361", :adds_carry_first, :times_zero_is_n),
  )
  expect methods_for(line) == [method_of(first, second)]
}

test "a pair has to suit the zeros that the child wrote" {
  expect methods_for(each("177 / 2 = 83 r 0", "177 / 2 = 0083", "176 / 2 = 0330")) == []
}

test "leaving 0s out keeps the first 0 of dividing each digit, which a child may leave off" {
  expect methods_for("1416 / 2 = {each("23", "023")}")
    == [method_of(:skips_zeros, :divides_each_digit)]
}

test "what only two rivals would give isn't explained" { expect methods_for("98 x 9 = 997") == [] }

test "a pair is suggested only while it's needed, and then counts all that it explains" {
  (carry, rows) = (Habit.forgets_carry, Habit.no_placeholder)
  singles: List<Finding> = [
    Finding { method: :single(rows), explained: 1, against: 0 },
    Finding { method: :single(carry), explained: 1, against: 1 },
  ]

  expect findings_for(["47 x 6 = 242", "21 x 34 = 147", "58 x 7 = 406"]) == singles
  expect findings_for(["47 x 6 = 242", "21 x 34 = 147", "47 x 36 = 363", "58 x 7 = 406"])
    == [Finding { method: method_of(carry, rows), explained: 3, against: 1 }] + singles
}

test "in a tie, a habit comes before a pair, and pairs go by their first habit and then their second" {
  expect suggested_for(["47 x 36 = 363", "5203 - 1768 = 4445", "17 / 5 = 3"]) == [
    :single(:drops_remainder),
    method_of(:borrows_for_free, :zeros_to_tens),
    method_of(:borrows_for_free, :jumps_over_zeros),
    method_of(:forgets_carry, :no_placeholder),
  ]
}

// The most digits that an answer could have, going by the method's paper: those that it writes,
// even if they're then crossed out, and a 0 over each digit of a dividend that comes before those.
fn room_on_paper(problem: Problem, method: Method) -> Int {
  done = working_of(problem, method)
  places = done.steps
    .flat_map(step => step.marks.map(mark => mark.spot))
    .filter(spot => spot.row == done.answer_row and spot.place >= 0)
    .map(spot => spot.place)
  digit_count = Set.of(places).size
  if problem.operator != :divided_by or method.has(:writes_backwards) { return digit_count }
  digit_count + problem.first.digits.size - 1 - (places.max() else panic("nothing is on top"))
}

test "an answer is kept as written, and fits a method only if its paper could read so" (seed: u64) {
  for question in drawn_questions(seed, 1) {
    problem = problem_for(question)
    for (method, given) in question.wrong_answers() {
      room = room_on_paper(problem, method)
      (whole, _) = given.cut(' ')
      for width in [whole.size, room, room + 1] {
        written = "0".repeat(width - whole.size) + given
        entry = entry_of("{question} = {written}")
        expect (written, method, entry.is_explained_by(method)) == (written, method, width <= room)
        expect "{entry.written}" == written
      }

      if question.operator == :divided_by and given == whole {
        steps = working_of(problem, method).steps
        is_nothing_left = not steps.any(step => step.words.contains("is ignored"))
        entry = entry_of("{question} = {given} r 0")
        expect entry.is_explained_by(method) == is_nothing_left
        expect "{entry.written}" == "{given} r 0"
      }
    }
  }
}

test "extra zeros don't make a right answer wrong, or change what it speaks against" (seed: u64) {
  for question in drawn_questions(seed, 1) {
    right = question.right_answer()
    ending = if question.operator == :divided_by and not right.has('r') { " r 0" } else { "" }
    entry = entry_of("{question} = 000{right}{ending}")
    expect entry.is_right()
    for method in plain_model.methods() {
      expect entry.speaks_against(method) == (question.answer(method) != right)
    }
  }
}
