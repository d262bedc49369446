// What each method answers, worked out on plain integers, with no moves or paper. It shares only
// the names of habits, methods and operators with the program, so that one slip can't change both.
import ./habit { Habit }
import ./method { Method, Pair }
import ./problem { Operator }

pub data Question { first: Int, operator: Operator, second: Int }

pub Question is Shown {
  fn text(self) -> Text {
    sign = match @operator {
      :minus => "−"
      :times => "×"
      :divided_by => "÷"
    }

    "{@first} {sign} {@second}"
  }
}

pub fn Question.right_answer(self) -> Text { @answer(:right) else panic("the model got stuck") }

// The wrong answer of each habit and pair that gives one.
pub fn Question.wrong_answers(self) -> List<(Method, Text)> {
  right = @right_answer()
  methods()
    .filter_map(method => (method, try @answer(method)))
    .filter(((_, given)) => given != right)
}

pub fn Question.methods_explaining(self, written: Str) -> List<Method> {
  @wrong_answers().filter(((_, given)) => given == written).map(((method, _)) => method)
}

// The habits that explain an answer, or else the pairs, which is all that's suggested for it alone.
pub fn fewest_habits(explaining: [Method]) -> List<Method> {
  singles = explaining.filter(method => method is :single(_))
  if singles.is_empty() { copy explaining } else { singles }
}

pub fn habits_of(method: Method) -> List<Habit> {
  match method {
    :right => []
    :single(habit) => [habit]
    :pair(pair) => [pair.first, pair.second]
  }
}

const about_borrowing_from_zeros: List<Habit> = [
  :zeros_to_nines,
  :zeros_to_tens,
  :jumps_over_zeros,
  :stops_at_zero,
]

const about_carrying: List<Habit> = [
  :forgets_carry,
  :adds_carry_first,
  :never_carries,
  :carries_wrong_digit,
]

// Each operation's habits, in groups. A pair takes its habits from two groups of one operation.
const groups: List<List<List<Habit>>> = [
  [
    [:smaller_from_larger, :zero_if_too_small],
    [:borrows_for_free],
    [:zero_minus_n_is_n, :zero_minus_n_is_zero],
    about_borrowing_from_zeros,
  ],
  [
    about_carrying,
    [:times_zero_is_n],
    [:no_placeholder],
    [:column_by_column, :ones_digit_only],
    [:adds_without_carry],
  ],
  [
    [:skips_zeros],
    [:skips_last_zero],
    [:drops_remainder],
    [:forgets_leftovers],
    [:divides_each_digit],
    [:writes_backwards],
  ],
]

// The right method, then each habit, and then each pair.
pub fn methods() -> List<Method> {
  var pairs = List<(Habit, Habit)>()
  for operation in groups {
    habits = operation.flat_map(group => copy group)
    for group in operation {
      for first in group {
        for second in habits {
          if Int(first) < Int(second) and not group.has(second) { pairs.push((first, second)) }
        }
      }
    }
  }

  [Method.right]
    + Habit.all.map(habit => Method.single(habit))
    + pairs
      .sorted_by(((first, second)) => (Int(first), Int(second)))
      .map(((first, second)) => Method.pair(Pair(first, second) else panic("it's no pair")))
}

// The answer as it's shown, or none if the method gets stuck.
pub fn Question.answer(self, method: Method) -> Text? {
  habits = habits_of(method)
  match @operator {
    :minus => "{try difference(@first, @second, habits)}"
    :times => "{product(@first, @second, habits)}"
    :divided_by => {
      (quotient, remainder) = quotient_and_remainder(@first, @second, habits)
      if remainder == 0 { "{quotient}" } else { "{quotient} r {remainder}" }
    }
  }
}

// What a 1 in this place stands for.
pub fn worth(place: Int) -> i128 {
  if place <= 0 { 1 } else { 10 * worth(place - 1) }
}

pub fn length(n: i128) -> Size { "{n}".size }

pub fn digit(n: i128, place: Int) -> Int { Int(n / worth(place) % 10) }

// The program looks ahead for a lender and rewrites the top number. This never looks ahead: a
// column that needs ten just takes it, and leaves a debt for the columns to its left.
pub fn difference(top: Int, bottom: Int, habits: [Habit]) -> i128? {
  require top >= bottom

  var answer = "", debt = 0
  for place in 0..length(top) {
    (above, unpaid) = pay(digit(top, place), debt, digit(top, place + 1), habits)
    below = digit(bottom, place)
    (written, borrowed) = if above >= below {
      (above - below, 0)
    } else if above == 0 and habits.has(:zero_minus_n_is_n) {
      (below, 0)
    } else if above == 0 and habits.has(:zero_minus_n_is_zero) {
      (0, 0)
    } else if habits.has(:smaller_from_larger) {
      (below - above, 0)
    } else if habits.has(:zero_if_too_small) {
      (0, 0)
    } else {
      is_next_zero = place + 1 < length(top) and digit(top, place + 1) <= unpaid
      meets_zero = is_next_zero and habits.any(habit => about_borrowing_from_zeros.has(habit))
      (above + 10 - below, if habits.has(:borrows_for_free) and not meets_zero { 0 } else { 1 })
    }

    answer = "{written}{answer}"  // Even a 10 is written whole.
    debt = unpaid + borrowed
  }

  if debt == 0 { i128(int_of(answer)) } else { none }
}

// What a top digit becomes when a debt reaches it, and how much of the debt goes on to the next.
fn pay(own: Int, debt: Int, next: Int, habits: [Habit]) -> (Int, Int) {
  if own >= debt { return (own - debt, 0) }
  if habits.has(:zeros_to_nines) {
    return (9, if next == 0 { 1 } else { 0 })
  }

  if habits.has(:zeros_to_tens) { return (10, 1) }
  if habits.has(:jumps_over_zeros) { return (0, debt - own) }
  if habits.has(:stops_at_zero) { return (0, 0) }
  (9, 1)
}

pub fn product(top: Int, bottom: Int, habits: [Habit]) -> i128 {
  rows = product_rows(top, bottom, habits)
  if not habits.has(:adds_without_carry) { return rows.sum() }

  // The last column has nowhere to carry to, so its whole sum is written.
  last = length(rows.max() else panic("there are no rows")) - 1
  var total: i128 = 0
  for place in 0..=last {
    column = rows.sum(row => digit(row, place))
    total += (if place == last { column } else { column % 10 }) * worth(place)
  }

  total
}

// What each row of a long multiplication stands for, going by the columns that it's written in.
pub fn product_rows(top: Int, bottom: Int, habits: [Habit]) -> List<i128> {
  if habits.has(:column_by_column) {
    columns = List.filled_by(length(max(top, bottom)), place => {
      (digit_or_first(top, place), digit_or_first(bottom, place))
    })

    return [row_of(columns, habits)]
  }

  List.filled_by(if habits.has(:ones_digit_only) { 1 } else { length(bottom) }, row => {
    columns = List.filled_by(length(top), place => (digit(top, place), digit(bottom, row)))
    row_of(columns, habits) * if habits.has(:no_placeholder) { 1 } else { worth(row) }
  })
}

fn digit_or_first(n: Int, place: Int) -> Int { digit(n, min(place, length(n) - 1)) }

// Multiplies the two digits of the first column, and then writes the rest of the row to the left.
fn row_of(columns: [(Int, Int)], habits: [Habit], carry: Int = 0) -> i128 {
  if not habits.any(habit => about_carrying.has(habit) or habit == :times_zero_is_n) {
    return List.filled_by(columns.size, i => columns[i].0 * columns[i].1 * worth(i)).sum()
  }

  (top, by) = columns[0]
  (factor, extra) = if habits.has(:adds_carry_first) { (top + carry, 0) } else { (top, carry) }
  total = extra
    + if habits.has(:times_zero_is_n) and factor * by == 0 { factor + by } else { factor * by }
  if columns.size == 1 { return total }

  (written, carried) = if habits.has(:never_carries) {
    (total, 0)
  } else if habits.has(:carries_wrong_digit) and total > 9 {
    (total / 10, total % 10)
  } else {
    (total % 10, if habits.has(:forgets_carry) { 0 } else { total / 10 })
  }

  row_of(columns[1..], habits, carried) * worth(length(written)) + written
}

// Most habits of division only spoil the way that the true answer is written.
pub fn quotient_and_remainder(dividend: Int, divisor: Int, habits: [Habit]) -> (Int, Int) {
  is_digit_by_digit = habits.has(:divides_each_digit)
  (quotient, remainder) = if is_digit_by_digit or habits.has(:forgets_leftovers) {
    forgetful_division(dividend, divisor)
  } else {
    (dividend / divisor, dividend % divisor)
  }

  var digits = "{quotient}"
  if is_digit_by_digit and divisor < 10 {
    digits = "{dividend}".bytes.map(each => "{(each - '0') / divisor}").join("")
  }

  if habits.has(:skips_zeros) { digits = digits.replace("0", "") }
  if habits.has(:skips_last_zero) and digits.ends_with("0") { _ = digits.pop() }
  if habits.has(:writes_backwards) {
    digits = digits.char_list().reversed().map(each => "{each}").join("")
  }

  (int_of(digits), if is_digit_by_digit or habits.has(:drops_remainder) { 0 } else { remainder })
}

// Divides the fewest first digits that the divisor goes into, and then each later digit alone.
fn forgetful_division(dividend: Int, divisor: Int) -> (Int, Int) {
  (front, ones) = (dividend / 10, dividend % 10)
  if front < divisor { return (dividend / divisor, dividend % divisor) }
  (forgetful_division(front, divisor).0 * 10 + ones / divisor, ones % divisor)
}

fn int_of(digits: Str) -> Int { "0{digits}".to_int() else panic("{digits} isn't a number") }
