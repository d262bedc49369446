import ./helpers { entry_of }

fn findings_for(lines: [Str]) -> List<Finding> { findings(lines.map(line => entry_of(line))) }

test "a habit is found, with the number of problems that it explains" {
  expect findings_for(["52 - 38 = 26", "431 - 256 = 225", "70 - 19 = 3", "6 x 7 = 42"])
    == [Finding { habit: :smaller_from_larger, explained: 2, against: 0 }]
}

test "an answer that's one digit off a habit's isn't explained" {
  expect findings_for([each("431 - 256 = 226", "431 - 256 = 2250", "431 - 256 = 25")]) == []
}

test "the remainder has to match too" {
  expect findings_for(["619 / 6 = 13 r 1"]).map(found => found.habit) == [:skips_zeros]
  expect findings_for([each("619 / 6 = 13 r 2", "619 / 6 = 13")]) == []
}

test "a right answer isn't explained, even by a habit that gives it" {
  expect findings_for(["58 - 32 = 26", "11 x 11 = 121", "84 / 4 = 21"]) == []
}

test "a right quotient without its remainder is wrong" {
  expect not entry_of("17 / 5 = 3").is_right()
  expect not entry_of("17 / 5 = 2 r 7").is_right()
  expect entry_of("17 / 5 = 03 r 2").is_right()
}

test "the habit that explains the most comes first" {
  expect findings_for(["52 - 38 = 26", "47 x 3 = 121", "28 x 4 = 82"]).map(found => found.habit)
    == [:forgets_carry, :smaller_from_larger]
}

test "in a tie, a habit that a right answer speaks against comes later" {
  expect findings_for(["70 - 19 = 69", "52 - 38 = 14"]) == [
    Finding { habit: :zero_minus_n_is_n, explained: 1, against: 0 },
    Finding { habit: :smaller_from_larger, explained: 1, against: 1 },
  ]
}

test "no problems give no findings" { expect findings([]) == [] }
