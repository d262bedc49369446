import ./number { Number }

pub fn number_of(n: i128) -> Number { Number.parse("{n}") else panic("{n} is negative") }
