fn are_one(one: Str, other: Str) -> Bool { not differ(named(one), named(other)) }

test "every character is one with its capital, its small letter and its decomposed form" {
  set_time_limit(120s)
  for code in 0..0x20000 {
    c = Char.of(u32(code)) else continue
    name = "{c}"
    expect [unicode.upper(name), unicode.lower(name), unicode.nfd(name)].all(
      other => are_one(name, other)
    )
  }
}

test "spaces inside a name count, and so does a dot on any other letter" {
  (one, other) = each(("Jo Ann", "JoAnn"), ("Jo Ann", "Jo  Ann"), ("iż", "iz"), (" ", "Ann"))
  expect not are_one(one, other)
}
