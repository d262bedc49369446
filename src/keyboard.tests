// What the terminal library is given for one burst of keys. E stands for Esc.
fn passed_on(keys: Str) -> Text {
  passed = with_alt_escapes(keys.replace("E", "\x1b"))
  passed.utf8_lossy().replace(alt_escape, "(Alt-Esc)").replace("\x1b", "E")
}

test "one Esc is left as it is, alone or before a key" {
  keys = each("", "q", "E", "qE", "Eq", "E[A", "EqE")
  expect passed_on(keys) == keys
}

test "two Escs are Alt-Esc, and a third is another" {
  expect passed_on("EE") == "(Alt-Esc)"
  expect passed_on("qEE") == "q(Alt-Esc)"
  expect passed_on("EEE") == "(Alt-Esc)(Alt-Esc)"
}

test "a letter behind two Escs keeps one of them, and so counts as pressed with Alt" {
  expect passed_on("EEq") == "(Alt-Esc)Eq"
  expect passed_on("EEEq") == "(Alt-Esc)(Alt-Esc)Eq"
}

test "Alt with an arrow is left as it is" {
  arrow = each("E[D", "EOD")
  expect passed_on("E{arrow}") == "E{arrow}"
  expect passed_on("EE{arrow}") == "(Alt-Esc)E{arrow}"
}
