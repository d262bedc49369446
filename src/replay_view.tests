// Compares the second screen with a plain model of its keys, on problems of each operation.
import random
import ./fake_screen { Screen, down, end, home, left, part_of_line, paste, right, squeezed, up }
import ./habit { Habit }
import ./helpers { drawn_questions, problem_for, working_of }
import ./method { Method }
import ./paper { Spot, Step }
import ./plain_model { Question }
import ./sheet { Scroll, Sheet, Window }

// `choice` is a position in `methods`, or the one past their end for the right way alone. While
// it's playing, `seconds_left` is the time until the next step.
data Model {
  question: Question,
  methods: List<Method>,
  choice: Size = 0,
  workings: List<List<Step>> = [],
  parting: Int? = none,
  at: Int = 0,
  seconds_left: Int? = none,
}

fn Model.steps(self, method: Method) -> List<Step> {
  working_of(problem_for(@question), method).steps
}

// The parting is found as a parent would find it, by comparing the two papers after each step.
fn Model.choose(edit self, choice: Size) {
  (@choice, @at, @seconds_left) = (choice, 0, none)
  (@workings, @parting) = ([@steps(:right)], none)
  method = @methods.get(choice) else return
  @workings.push(@steps(method))
  var at = 0
  while paper.after(@workings[0][..at + 1]) == paper.after(@workings[1][..at + 1]) { at += 1 }
  @parting = at
}

fn Model.step_count(self) -> Int { @workings.map(steps => steps.size).max() else 0 }

// The furthest step that can be reached without c.
fn Model.stop(self) -> Int {
  if @parting is some(parting) and @at <= parting { parting } else { @step_count() - 1 }
}

fn Model.go_to(edit self, at: Int) { (@at, @seconds_left) = (at, none) }

fn Model.play(edit self) {
  @go_to(min(@at + 1, @stop()))
  if @at < @stop() { @seconds_left = 2 }
}

// Tab shows what stepping on by hand would, from the start of the next replay.
fn Model.choose_next(edit self) {
  steps_taken = @at
  @choose((@choice + 1) % (@methods.size + 1))
  for _ in 0..steps_taken { @press(right) }
}

fn Model.press(edit self, key: Str) {
  if key == right or key == "\r" { @go_to(min(@at + 1, @stop())) }
  if key == left { @go_to(max(@at - 1, 0)) }
  if key == home { @go_to(0) }
  if key == end { @go_to(@stop()) }
  if key == "c" and @parting == @at { @go_to(@at + 1) }
  if key == "\t" and not @methods.is_empty() { @choose_next() }
  if key == " " {
    if @seconds_left is none { @play() } else { @seconds_left = none }
  }
}

fn Model.wait_a_second(edit self) {
  seconds = @seconds_left else return
  if seconds == 1 { @play() } else { @seconds_left = seconds - 1 }
}

fn Model.title(self) -> Text {
  (if @methods[@choice] is :pair(_) { "With both habits" } else { "With the habit" })
    + if @methods.size == 1 { "" } else { " ({@choice + 1} of {@methods.size} that fit)" }
}

fn Model.status(self) -> Text {
  position = "Step {@at + 1} of {@step_count()}."
  match @parting {
    some(parting) if @at == parting => "{position} The workings part here."
    some(parting) if @at > parting => "{position} They parted at step {parting + 1}."
    else => position
  }
}

// Draws a working's steps so far, on paper that has room for the whole of both workings.
fn Model.paper_rows(self, steps: [Step], pane_width: Int) -> List<Text> {
  marks = @workings.flat_map(each => each.flat_map(step => step.marks))
  places = marks.map(mark => mark.spot.place)
  (rightmost, leftmost) = (places.min() else 0, places.max() else 0)
  square = 1 + (marks.map(mark => mark.text.char_count()).max() else 0)
  margin = (pane_width - (leftmost - rightmost + 1) * square) / 2
  written = paper.after(steps)
  List.filled_by(1 + (marks.map(mark => mark.spot.row).max() else 0), row => {
    var line = " ".repeat(margin)
    for place in reverse rightmost..=leftmost {
      line.add((written.get(Spot { row, place })?.text else "").pad_start(square))
    }

    line.replace(" ".repeat(square - 1) + "─", "─".repeat(square)).trim_end()
  })
}

// The screen is large enough that nothing is cut short or scrolls.
const screen_width = 180
const screen_height = 44

fn check_screen(text: Str, model: Model) {
  lines = text.lines()
  expect lines[lines.size - 2].trim() == model.status()
  habits = plain_model.habits_of(model.methods.get(model.choice) else :right)
  for row, habit in habits { expect lines[1 + row].contains(habit.title) }

  top = 1 + max(habits.size, 1)
  expect lines[top].count("╭") == model.workings.size
  width = screen_width / model.workings.size
  for side, all_steps in model.workings {
    rows = lines[top..lines.size - 3].map(line => part_of_line(line, side * width + 1, width - 2))
    expect squeezed(rows[0].replace("─", ""))
      == if side == 0 { "The right way" } else { model.title() }

    so_far = all_steps[..min(model.at + 1, all_steps.size)]
    expected = model.paper_rows(so_far, width - 2)
    expect rows[1..1 + expected.size] == expected
    expect squeezed(rows[1 + expected.size..].join(" ")) == so_far[so_far.size - 1].words
  }
}

// Types a problem, and opens its replay.
fn open(question: Question, written: Str) -> (Screen, Model) {
  var screen = Screen { session: ui.Session.new((screen_width, screen_height)) }
  var model = Model {
    question,
    methods: plain_model.fewest_habits(question.methods_explaining(written)),
  }

  model.choose(0)
  check_screen(screen.press(paste("{question} = {written}") + "\r\r\r"), model)
  (screen, model)
}

fn press_both(key: Str, edit screen: Screen, edit model: Model) {
  model.press(key)
  check_screen(screen.press(key), model)
}

fn wait_both(edit screen: Screen, edit model: Model) {
  model.wait_a_second()
  check_screen(screen.wait(1), model)
}

test "after any keys and waits, each side shows just its own steps so far" (seed: u64) {
  var rng = random.new(seed)
  question = drawn_questions(seed, 1)[rng.below(3)]
  written = rng.choice(question.wrong_answers())?.1 else question.right_answer()
  var (screen, model) = open(question, written)
  keys = [right, right, "\r", " ", " ", end, end, "c", "c", left, home, "\t", up, down, "<", ">"]
  for _ in 0..20 {
    if rng.chance(if model.seconds_left is none { 0.1 } else { 0.7 }) {
      wait_both(edit screen, edit model)
    } else {
      press_both(keys[rng.below(keys.size)], edit screen, edit model)
    }
  }
}

test "each habit plays as far as its parting, where nothing but c goes on" {
  method = Method.single(each(Habit.all))
  question = [
    Question { first: 6010, operator: :minus, second: 1866 },
    Question { first: 608, operator: :times, second: 79 },
    Question { first: 7502, operator: :divided_by, second: 3 },
  ].first_where(one => one.answer(method) != one.right_answer())
    else panic("the habit does no harm")
  play_to_parting(question, method)
}

// A pair is only ever suggested for an answer that no single habit gives.
fn calls_for(question: Question, pair: Method) -> Bool {
  written = question.answer(pair) else return false
  plain_model.fewest_habits(question.methods_explaining(written)).has(pair)
}

test "each pair that can be needed plays as far as its parting too" {
  questions = [
    Question { first: 5203, operator: :minus, second: 1768 },
    Question { first: 602_030, operator: :minus, second: 178_456 },
    Question { first: 9087, operator: :times, second: 79 },
    Question { first: 10_107, operator: :times, second: 3 },
    Question { first: 7502, operator: :divided_by, second: 3 },
    Question { first: 14_161, operator: :divided_by, second: 2 },
  ]

  var played = 0
  for pair in plain_model.methods().filter(method => method is :pair(_)) {
    question = questions.first_where(one => calls_for(one, pair)) else continue
    play_to_parting(question, pair)
    played += 1
  }

  // The other 21 always give what one of their habits gives alone, as when a child who never
  // borrows also has a habit about borrowing.
  expect played == 72 - 21
}

fn play_to_parting(question: Question, method: Method) {
  written = question.answer(method) else panic("the model got stuck")
  var (screen, model) = open(question, written)
  while model.methods[model.choice] != method { press_both("\t", edit screen, edit model) }

  press_both(" ", edit screen, edit model)
  while model.seconds_left is not none { wait_both(edit screen, edit model) }
  expect model.parting == model.at
  check_screen(screen.wait(5), model)

  for key in [right, "\r", " ", end, "C"] { check_screen(screen.press(key), model) }
  for event in screen.session.active_events() {
    var trial = copy screen
    trial.session.send_event(event)
    expect trial.wait(3).contains("They parted") == (event is :key(:char('c'), :plain))
  }

  for key in ["c", end] { press_both(key, edit screen, edit model) }
  expect screen.text().contains("That gives {written}.")
}

// A side's place on a screen that may be too small for its paper.
data Pane { left: Size, top: Size, window: Window }

fn panes_of(text: Str, sheet: Sheet) -> List<Pane> {
  lines = text.lines()
  top = lines.find_where(line => line.starts_with("╭")) else panic("there's no panel")
  bottom = lines.find_where(line => line.starts_with("╰")) else panic("it has no end")

  // Three rows are kept for the words, and a column on each side for the arrows.
  rows = min(sheet.rows, bottom - top - 1 - 3)
  var panes = List<Pane>(), from = 0
  for column, letter in lines[top].char_list() {
    if letter == '╭' { from = column + 2 }
    if letter == '╮' {
      panes.push(Pane {
        left: from,
        top: top + 1,
        window: Window { columns: column - 1 - from, rows },
      })
    }
  }

  panes
}

// Moves by `distance` a cell at a time, for as long as there's more paper that way.
fn slid(position: Int, distance: Int, paper_size: Int, window_size: Int) -> Int {
  var at = position
  for _ in 0..distance.abs() {
    if distance < 0 and at > 0 { at -= 1 }
    if distance > 0 and at + window_size < paper_size { at += 1 }
  }

  at
}

test "a scrolling key moves each side its own way, until a step or Tab drops that" (seed: u64) {
  var rng = random.new(seed)
  question = drawn_questions(seed, 1)[rng.below(3)]
  written = rng.choice(question.wrong_answers())?.1 else question.right_answer()
  var (screen, model) = open(question, written)

  // If the width is odd, the two sides differ by a column.
  screen.session.resize((24 + rng.below(30), 14 + rng.below(8)))
  var by_hand = List<Scroll>()
  for _ in 0..30 {
    sheet = Sheet.around(model.workings[0], model.workings.get(1))
    text = screen.text()
    panes = panes_of(text, sheet)
    var standing = List<Scroll>()
    for side, pane in panes {
      steps = model.workings[side].first_items(model.at + 1)
      scroll = by_hand.get(side) else sheet.follow(steps[steps.size - 1], pane.window)
      rows = text.lines()[pane.top..pane.top + pane.window.rows]
      expect rows
          .map(line => part_of_line(line, pane.left, pane.window.columns))
          .join("\n")
          .trim_end()
        == sheet.draw(steps, :usual, pane.window, scroll).text().trim_end()
      standing.push(scroll)
    }

    if rng.chance(0.6) {
      half = panes[0].window.columns / 2
      (key, across, along) =
        [(up, 0, -1), (down, 0, 1), ("<", -half, 0), (">", half, 0)][rng.below(4)]
      _ = screen.press(key)
      by_hand = List.filled_by(panes.size, side => Scroll {
        columns: slid(standing[side].columns, across, sheet.columns(), panes[side].window.columns),
        rows: slid(standing[side].rows, along, sheet.rows, panes[side].window.rows),
      })
    } else {
      key = [right, right, end, end, "c", "c", left, "\t"][rng.below(8)]
      place = (model.at, model.choice)
      model.press(key)
      _ = screen.press(key)
      if key == left or key == end or (model.at, model.choice) != place { by_hand.clear() }
    }
  }
}
