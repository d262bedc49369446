// Whole numbers of any length, kept as the digits that a child would write.
//
// A digit's position in a list is its place, so the ones come first.
part proofs/number

pub type Digit = Int where 0 <= it <= 9

// There are no zeros at the front, so two Numbers are equal only if they match digit for digit.
pub type Number { pub readonly digits: List<Digit> }
  claim @digits.size >= 1
  claim @digits.size == 1 or @digits[@digits.size - 1] != 0

// What a 1 in this place stands for.
pub spec fn unit(place: Int) -> Int {
  claim result >= 1

  if place <= 0 { 1 } else { 10 * unit(place - 1) }
}

// What the columns to the right of `place` stand for. A column may hold more than 9 after a borrow.
pub spec fn value_below(columns: [Int], place: Int) -> Int {
  if place <= 0 { return 0 }
  value_below(columns, place - 1) + (columns.get(place - 1) else 0) * unit(place - 1)
}

pub spec fn value(columns: [Int]) -> Int { value_below(columns, columns.size) }

pub spec fn Number.value(self) -> Int { value(@digits) }

// Drops the zeros at the front. No digits at all make 0.
pub fn Number.new(take digits: List<Digit>) -> Number {
  claim result.value() == value(old digits)
  claim result.digits.size == max((old digits).size, 1) - front_zeros(old digits)

  while digits.size > 1 and digits[digits.size - 1] == 0 { _ = digits.pop() }

  Number { digits: if digits.is_empty() { [0] } else { digits } }
}

// Reads digits such as "1003", or "1,003" if the commas are in their usual places.
pub fn parse_digits(text: Str) -> List<Digit>? {
  groups = text.split(',').list()
  var digits = List<Digit>()
  for index, group in groups {
    is_whole_group = if index == 0 { 1 <= group.size <= 3 } else { group.size == 3 }
    if group.is_empty() or (groups.size > 1 and not is_whole_group) { return none }
    for byte in group.bytes { digits.push(try byte.to_digit(10)) }
  }

  digits.reversed()
}

// How many zeros at the front could be left off. The ones digit always stays.
pub fn front_zeros(digits: [Digit]) -> Size {
  claim if digits.size <= 1 or digits[digits.size - 1] != 0 { result == 0 }

  if digits.is_empty() { return 0 }
  digits.size - 1 - (digits.find_last_where(digit => digit != 0) else 0)
}

pub fn Number.is_zero(self) -> Bool {
  claim result == (@value() == 0)

  @digits == [0]
}

// A column to the left of a number's digits counts as 0.
pub fn digit_at(digits: [Digit], place: Size) -> Digit { digits.get(place) else 0 }

pub fn digits_text(digits: [Digit]) -> Text { digits.reversed().map(digit => "{digit}").join("") }

pub Number is Shown {
  fn text(self) -> Text { digits_text(@digits) }
}
