fn reread(text: Str) -> Text? { parse_digits(text).map(digits => "{Number(digits)}") }

test "zeros at the front are dropped, and others are kept" {
  expect reread("00500") == "500"
  expect reread("000") == "0"
  expect "{Number([])}" == "0"
}

test "commas have to be in their usual places" {
  expect reread("12,345,678") == "12345678"
  expect reread(each("1,5", "1234,567", ",123", "123,", "1,,234", "1,2345")) is none
}

test "anything but digits is refused" {
  expect reread(each("", "-1", "+1", "1.5", "1 2", "a", "٣")) is none
}

test "a number reads back as it was written" (n: u64) { expect reread("{n}") == "{n}" }

test "each digit is read into its place and printed from it, with or without commas" (
  digits: [Digit; 40],
  extra: u8,
) {
  ones_first = digits[..extra % 41] + [7]
  var plain = "", grouped = ""
  for place, digit in reverse ones_first {
    plain.add("{digit}")
    grouped.add(if place > 0 and place % 3 == 0 { "{digit}," } else { "{digit}" })
  }

  for text in [plain, grouped] {
    expect parse_digits(text) == ones_first
    expect reread(text) == plain
  }
}
