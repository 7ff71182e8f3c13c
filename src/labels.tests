test "any name can be tidied, and only its whitespace changes" (typed: Label) {
  tidied = tidy(typed)
  expect not tidied.contains("  ") and tidy(tidied) == tidied
  expect without_spaces(tidied) == without_spaces(unicode.trim(typed))
}

fn without_spaces(name: Str) -> Text {
  var kept = ""
  for char in name.chars {
    if not char.is_space() { kept.push_char(char) }
  }

  kept
}
