// Compares the whole of the first screen with a plain list, which the plain model marks.
import random
import ./fake_screen { Screen, down, end, erase_line, escape, panel_rows, paste, squeezed, up }
import ./habit { Habit }
import ./helpers { drawn_questions }
import ./plain_model { Question, fewest_habits, habits_of }

// `spoiling` has the methods that wouldn't have given this answer, if it's right.
data Marked { question: Question, written: Text, explaining: List<Method>, spoiling: List<Method> }

fn Marked.new(question: Question, written: Str) -> Marked {
  is_right = written == question.right_answer()
  spoiling = plain_model.methods().filter(method => is_right and question.answer(method) != written)
  Marked { question, written, explaining: question.methods_explaining(written), spoiling }
}

fn Marked.is_right(self) -> Bool { @written == @question.right_answer() }

fn Marked.pasted(self) -> Text { paste("{@question} = {@written}") }

// The answer is right, or a habit's or a pair's, or one of those with a digit too many.
fn drawn_answer(questions: [Question], edit rng: random.Rng) -> Marked {
  question = questions[rng.below(questions.size)]
  var written = question.right_answer()
  if rng.chance(0.7) and rng.choice(question.wrong_answers()) is some((_, wrong)) {
    written = wrong
  }

  Marked(question, if rng.chance(0.1) { "1{written}" } else { written })
}

data Model { list: List<Marked> = [], selected: Int = 0 }

fn Model.problem_row(self, index: Int) -> Text {
  marked = @list[index]
  fitting = fewest_habits(marked.explaining)
  noun = if fitting is [:pair(_), ..] { "pair" } else { "habit" }
  mark = match fitting.size {
    0 => if marked.is_right() { "✓ right" } else { "✗ no habit fits" }
    1 => "✗ 1 {noun} fits"
    count => "✗ {count} {noun}s fit"
  }

  "{index + 1} {marked.question} {marked.written} {marked.question.right_answer()} {mark}"
}

// A habit or a pair, with the numbers of the problems that it explains and of those that it would
// have spoiled.
data Suggestion { method: Method, explained: List<Int>, spoiled: List<Int> }

fn Model.suggestions(self) -> List<Suggestion> {
  numbers = List.filled_by(@list.size, index => index + 1)
  needed = @list.flat_map(marked => fewest_habits(marked.explaining))
  plain_model.methods()
    .filter(method => needed.has(method))
    .map(method => Suggestion {
      method,
      explained: numbers.filter(n => @list[n - 1].explaining.has(method)),
      spoiled: numbers.filter(n => @list[n - 1].spoiling.has(method)),
    })
    .sorted_by(each => {
      order = habits_of(each.method).map(habit => Int(habit))
      (-each.explained.size, each.spoiled.size, order.size, order)
    })
}

// The suggestions that explain the selected problem.
fn Model.fitting(self) -> List<Suggestion> {
  @suggestions().filter(each => @list[@selected].explaining.has(each.method))
}

fn Suggestion.titles(self) -> List<Text> {
  habits = habits_of(@method)
  [Text(habits[0].title)] + habits[1..].map(habit => "+ {habit.title}")
}

fn Model.count_words(self, suggestion: Suggestion) -> Text {
  noun = if @list.size == 1 { "problem" } else { "problems" }
  "explains {suggestion.explained.size} of {@list.size} {noun}"
}

fn Model.habit_rows(self) -> List<Text> {
  if @list.all(marked => marked.is_right()) { return ["Every answer is right."] }
  if @list.all(marked => marked.explaining.is_empty()) {
    return ["None that this program knows. It may have been a slip, or a method of their own."]
  }

  var rows = List<Text>()
  for each in @suggestions() {
    doubt = if each.spoiled.is_empty() {
      ""
    } else {
      ", but would have spoiled {listed(each.spoiled)}"
    }

    rows.append(each.titles() + ["{@count_words(each)}: {listed(each.explained)}{doubt}"])
  }

  rows
}

fn listed(numbers: [Int]) -> Text { numbers.map(n => "#{n}").join(" ") }

fn check_list(edit screen: Screen, model: Model) {
  frame = screen.frame()
  text = frame.text()
  if model.list.is_empty() {
    expect text.contains("Just start typing") and not text.contains("explains")
    return
  }

  expect panel_rows(text, "Homework")[1..]
    == List.filled_by(model.list.size, i => model.problem_row(i))
  expect panel_rows(text, "Habits") == model.habit_rows()
  expect squeezed(ui.highlighted_text(frame)) == model.problem_row(model.selected)

  // The habits and pairs that fit the selected problem are yellow.
  yellow = frame.runs().flat_map(row => row.filter(run => run.style.color == :yellow))
  expect yellow
      .map(run => squeezed(run.text))
      .filter(row => Habit.all.any(habit => row.ends_with(habit.title)))
    == model.fitting().flat_map(each => each.titles())
}

// Replays the selected problem to its end with each suggestion that fits, and then with none.
fn check_replays(edit screen: Screen, model: Model) {
  marked = model.list[model.selected]
  fitting = model.fitting()
  for choice in 0..=fitting.size {
    text = screen.press("{if choice == 0 { "\r" } else { "\t" }}{end}c{end}")
    headings = text.cut_text("╭").0.lines().map(line => squeezed(line))
    expect headings[0]
      == "#{model.selected + 1} {marked.question} Your child wrote {marked.written}."
    expect text.contains("{marked.question} = {marked.question.right_answer()}.")
    if fitting.get(choice) is some(suggestion) {
      expect headings[1..].join("\n")
        == "{suggestion.titles().join("\n")}: {model.count_words(suggestion)}"
      expect text.contains("That gives {marked.written}.")
    } else {
      expect headings[1].starts_with(
        if marked.is_right() { "That's right" } else { "That's wrong" }
      )
      expect not text.contains("╭ With")
    }
  }

  _ = screen.press(escape)
}

type Action =
  | add
  | add_refused
  | add_blank
  | change
  | give_up_change
  | delete
  | go_up
  | go_down
  | replay

fn take_action(action: Action, marked: Marked, edit screen: Screen, edit model: Model) {
  match action {
    :add => {
      _ = screen.press("a{marked.pasted()}\r\r")
      model.selected = model.list.size
      model.list.push(marked)
    }
    :add_refused => _ = screen.press("1-2=1\r{escape}")
    :add_blank => _ = screen.press("a\r")
    :change => {
      // The selection can move while a line is open, and mustn't take the change with it.
      changing = screen.press("e{erase_line}{marked.pasted()}{up}")
      expect panel_rows(changing, "Change #{model.selected + 1} ")
        == ["{marked.question} = {marked.written}"]
      _ = screen.press("\r")
      model.list[model.selected] = marked
    }
    :give_up_change => _ = screen.press("e{erase_line}{marked.pasted()}{escape}")
    :delete => {
      _ = screen.press("d")
      _ = model.list.remove(model.selected)
      model.selected = min(model.selected, model.list.size - 1)
    }
    :go_up => {
      _ = screen.press(up)
      model.selected = max(model.selected - 1, 0)
    }
    :go_down => {
      _ = screen.press(down)
      model.selected = min(model.selected + 1, model.list.size - 1)
    }
    :replay => check_replays(edit screen, model)
  }
}

test "after any adds, edits and deletes, the screen shows what a plain list would" (seed: u64) {
  // There are few problems, so that habits often explain several and often tie. The screen is large
  // enough that nothing is cut short or scrolls.
  questions = drawn_questions(seed, 2)
  var screen = Screen { session: ui.Session.new((180, 70)) }, model = Model {}
  var rng = random.new(seed)
  for _ in 0..14 {
    adds = model.list.is_empty() or rng.chance(0.25)
    action = if adds { Action.add } else { Action.all[rng.below(Action.all.size)] }
    take_action(action, drawn_answer(questions, edit rng), edit screen, edit model)
    check_list(edit screen, model)
  }
}

test "the habits go to their top after an add, an edit or a delete, and otherwise stay" (
  seed: u64,
) {
  // The screen has room for five rows of habits, which the wheel scrolls without taking the focus.
  var screen = Screen { session: ui.Session.new((180, 16)) }, model = Model {}
  wheel_down = "\x1b[<65;10;12M"
  questions = drawn_questions(seed, 2)
  actions = Action.all.filter(action => action != :replay)
  var rng = random.new(seed)
  for _ in 0..14 {
    scrolled = screen.press(wheel_down.repeat(rng.below(3)))
    adds = model.list.is_empty() or rng.chance(0.25)
    action = if adds { Action.add } else { actions[rng.below(actions.size)] }
    take_action(action, drawn_answer(questions, edit rng), edit screen, edit model)
    if model.list.is_empty() { continue }

    in_sight = panel_rows(screen.text(), "Habits")
    if action is :add | :change | :delete {
      expect in_sight == model.habit_rows().first_items(5)
    } else {
      expect in_sight == panel_rows(scrolled, "Habits")
    }
  }
}
