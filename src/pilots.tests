import ./samples { at, landing, open_flights, takeoff, tow }

fn are_one(one: Str, other: Str) -> Bool { not differ(named(one), named(other)) }

test "every character is one with its capital, its small letter and its decomposed form" {
  set_time_limit(120s)
  for code in 0..0x20000 {
    c = Char.of(u32(code)) else continue
    name = "{c}"
    expect [unicode.upper(name), unicode.lower(name), unicode.nfd(name)].all(
      other => are_one(name, other)
    )
  }
}

test "spaces inside a name count, and so does a dot on any other letter" {
  (one, other) = each(("Jo Ann", "JoAnn"), ("Jo Ann", "Jo  Ann"), ("iż", "iz"), (" ", "Ann"))
  expect not are_one(one, other)
}

// Each row has the ways to write one letter, and no two rows are the same letter.
const letters: List<List<Text>> = [
  ["a", "A"],
  ["å", "Å", "a\u{30a}", "A\u{30a}", "\u{212b}"],
  ["u", "U"],
  ["ü", "Ü", "u\u{308}", "U\u{308}"],
  ["ss", "SS", "sS", "ß", "ẞ"],
  ["ş", "Ş", "s\u{327}", "S\u{327}"],
  ["i", "I", "ı", "İ", "I\u{307}", "i\u{307}"],
  ["í", "Í", "i\u{301}", "ı\u{301}", "İ\u{301}"],
  ["í\u{307}", "I\u{301}\u{307}"],
  ["į", "Į", "ı\u{328}", "İ\u{328}", "Į\u{307}"],
  ["z", "Z"],
  ["ż", "Ż", "z\u{307}"],
  ["ệ", "Ệ", "e\u{323}\u{302}", "E\u{302}\u{323}"],
  ["σ", "ς", "Σ"],
  ["ι", "Ι"],
  ["ί", "Ί", "Ι\u{301}"],
  ["ж", "Ж"],
  ["-a", "-A"],
  ["a a", "A a"],
]

const ends: List<Text> = ["", " ", "  ", "\t", "\u{a0}"]

// Whether a tow and a landing both take these names for one pilot, or else both for two.
fn expect_pilots(first: Str, second: Str, are_one: Bool) {
  up = takeoff("K8", at(10, 0), first)
  down = landing("K8", at(11, 0), second)
  expect open_flights([up, tow("K8", at(10, 1), second)]) == if are_one { [1] } else { [1, 2] }
  expect open_flights([up, down]).is_empty() == are_one
}

test "two names are one pilot exactly when they have the same letters" {
  (one, other) = (each(0..letters.size), each(0..letters.size))
  for first in letters[one] {
    for second in letters[other] { expect_pilots("N{first}n", "n{second}N", one == other) }
  }
}

type Choices = List<(u8, u8, u8)> where 1 <= it.size <= 8

test "a name is one pilot however it's written, and another with a letter more" (
  choices: Choices,
  padding: [u8; 4],
) {
  var first = "", second = ""
  for (letter, one, other) in choices {
    spellings = letters[Int(letter) % letters.size]
    first.add(spellings[Int(one) % spellings.size])
    second.add(spellings[Int(other) % spellings.size])
  }

  pads = padding.map(choice => ends[Int(choice) % ends.size])
  expect_pilots("{pads[0]}{first}{pads[1]}", "{pads[2]}{second}{pads[3]}", true)
  expect_pilots("{pads[0]}{first}{pads[1]}", "{pads[2]}{second}e{pads[3]}", false)
}
