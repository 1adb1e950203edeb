import ./entries { Action, Sender }
import ./flights { Aerotow }
import ./samples { at, book_of, correction, entry, landing, pair, takeoff, tow, withdrawal }
import ./steps { Step, Vocabulary }

fn open_flights(actions: [Action]) -> List<Int> {
  all = book_of(actions).outcome().flights
  all.filter(flight => flight.landing is none).map(flight => flight.takeoff.number).sorted()
}

test "entries are numbered in the order that they arrive" {
  var logbook = Book.new()
  expect logbook.add(entry("a", takeoff("K8", at(10, 0)))) == 1
  expect logbook.add(entry("b", landing("K8", at(10, 30)))) == 2
}

test "a retry is a repeat, even from a later process of the same program" {
  logbook = book_of([takeoff("K8", at(10, 0))])
  retry = Entry {
    ..entry("id-0", takeoff("K8", at(10, 0))),
    sender: Sender { program: "screen", is_attended: true, process: 200 },
    received: at(23, 30),
  }

  expect logbook.review(retry) == :repeat(1)
}

test "an id can't be used for something else" {
  logbook = book_of([takeoff("K8", at(10, 0))])
  other = each(takeoff("K8", at(10, 1)), takeoff("K13", at(10, 0)), landing("K8", at(10, 0)))
  expect logbook.review(entry("id-0", other)) == :refused(:id_taken(1))
}

test "each program has its own ids" {
  logbook = book_of([takeoff("K8", at(10, 0))])
  expect logbook.review(entry("id-0", takeoff("K13", at(10, 5)), program: "tow")) == :fresh
}

test "a landing only closes its own glider's flight" {
  day = [takeoff("K8", at(10, 0)), takeoff("K13", at(10, 5)), landing("K8", at(10, 30))]
  expect open_flights(day) == [2]
  expect book_of(day).outcome_for("K8").flights.map(flight => flight.landing?.number) == [3]
}

test "correcting a landing's glider reopens one flight and closes the other" {
  day = [takeoff("K8", at(10, 0)), takeoff("K13", at(10, 5)), landing("K8", at(10, 30))]
  expect open_flights(day + [correction(3, glider: "K13")]) == [1]
}

test "a corrected time is matched afresh" {
  day = [takeoff("K8", at(10, 0)), landing("K8", at(9, 30))]
  expect open_flights(day) == [1]
  expect open_flights(day + [correction(2, time: at(10, 30))]) == []
  expect open_flights(day + [correction(2, time: at(10, 30)), correction(1, time: at(11, 0))])
    == [1]
}

test "a landing that was dated ahead stays in doubt until its time is given again" {
  var logbook = book_of([takeoff("K8", at(22, 0)), landing("K8", at(23, 30))])
  _ = logbook.add(Entry { ..entry("a", correction(2, glider: "K8")), received: at(24, 0) })
  expect logbook.outcome().held.size == 1
  _ = logbook.add(Entry { ..entry("b", correction(2, time: at(23, 30))), received: at(24, 0) })
  expect logbook.outcome().held.is_empty()
}

test "withdrawing a landing reopens its flight" {
  expect open_flights([takeoff("K8", at(10, 0)), landing("K8", at(10, 30)), withdrawal(2)]) == [1]
}

test "withdrawing a second report of a takeoff lets the landing close the first" {
  day = [takeoff("K8", at(10, 0)), takeoff("K8", at(10, 1)), landing("K8", at(10, 30))]
  expect open_flights(day) == [1, 2]
  expect open_flights(day + [withdrawal(2)]) == []
}

test "only a takeoff, a tow or a landing that still stands can be changed" {
  first = each(takeoff("K8", at(10, 0)), tow("K8", at(10, 0)), landing("K8", at(10, 0)))
  logbook = book_of([first, withdrawal(1)])
  number = each(-1, 0, 1, 2, 3)
  action = each(withdrawal(number), correction(number, glider: "K13"))
  expect logbook.review(entry("new", action)) == :refused(:no_such_movement(number))
}

test "a correction has to change something" {
  logbook = book_of([takeoff("K8", at(10, 0))])
  expect logbook.review(entry("new", correction(1))) == :refused(:nothing_to_change)
}

test "a retried withdrawal is a repeat, although its takeoff is gone" {
  logbook = book_of([takeoff("K8", at(10, 0)), withdrawal(1)])
  expect logbook.review(entry("id-1", withdrawal(1))) == :repeat(2)
}

// The landing, which is entry 3, could end flight 1 or flight 2.
fn doubtful_day() -> List<Action> {
  [takeoff("K8", at(10, 0)), takeoff("K8", at(11, 0)), landing("K8", at(11, 30))]
}

fn doubts(actions: [Action]) -> List<Text> {
  book_of(actions).outcome().held.map(held => "{held.landing.number}:{held.doubt.name}")
}

test "a person's pairing closes that flight and no other" {
  expect open_flights(doubtful_day() + [pair(1, 3)]) == [2]
  expect open_flights(doubtful_day() + [pair(2, 3)]) == [1]
  expect doubts(doubtful_day() + [pair(1, 3)]) == []
}

test "a new pairing replaces the old one" {
  expect open_flights(doubtful_day() + [pair(1, 3), pair(2, 3)]) == [1]

  day = doubtful_day() + [landing("K8", at(12, 0)), pair(2, 3), pair(2, 4)]
  expect open_flights(day) == [1] and doubts(day) == ["3:pairing_undone"]
}

test "a correction to either half undoes a pairing" {
  day = doubtful_day() + [pair(2, 3), correction(each(2, 3), time: at(11, 15))]
  expect open_flights(day) == [1, 2] and doubts(day).size == 1
}

test "a flight that a person closed takes no second landing" {
  day = [takeoff("K8", at(10, 0)), landing("K8", at(12, 0)), pair(1, 2), landing("K8", at(11, 0))]
  expect open_flights(day) == [] and doubts(day) == ["4:takeoff_paired"]
}

test "a person can pair a cable break that began and ended in the same minute" {
  expect open_flights([takeoff("K8", at(10, 0)), landing("K8", at(10, 0)), pair(1, 2)]) == []
}

test "a person can't pair what can't be one flight" {
  others = [landing("K13", at(12, 0)), landing("K8", at(10, 30)), landing("K8", at(23, 3))]
  logbook = book_of(doubtful_day() + others)
  expect logbook.review(entry("a", pair(3, 1))) == :refused(:impossible_pair(:wrong_kinds))
  expect logbook.review(entry("a", pair(1, 1))) == :refused(:impossible_pair(:wrong_kinds))
  expect logbook.review(entry("a", pair(1, 4))) == :refused(:impossible_pair(:two_gliders))
  expect logbook.review(entry("a", pair(2, 5))) == :refused(:impossible_pair(:backward))
  expect logbook.review(entry("a", pair(2, 6))) == :refused(:impossible_pair(:in_the_future))
  expect logbook.review(entry("a", pair(2, 9))) == :refused(:no_such_movement(9))
}

test "a script can correct a time, but can't settle a doubt" {
  logbook = book_of(doubtful_day())
  expect logbook.review(entry("a", correction(1, time: at(9, 0)), is_attended: false)) == :fresh

  action = each(pair(2, 3), withdrawal(1), correction(1, glider: "K13"))
  expect logbook.review(entry("a", action, is_attended: false)) == :refused(:needs_a_person)
}

// Each closed flight, as the numbers of its takeoff and its landing.
fn matches(logbook: Book) -> List<(Int, Int)> {
  logbook.outcome().flights
    .filter_map(flight => (flight.takeoff.number, try flight.landing?.number))
}

// Each join, as the numbers of its takeoff and its tow.
fn joined(logbook: Book) -> List<(Int, Int)> {
  logbook.outcome().flights
    .filter_map(flight => (flight.takeoff.number, try flight.takeoff.tow?.number))
    .filter(((flight, towed)) => flight != towed)
}

// Tries corrections to every movement, and compares each with what it does when a person sends it.
fn check_corrections_by_script(logbook: Book) {
  // These fall before, on, between and after the times of the steps below.
  times = [at(-4, 0), at(7, 30), at(9, 0), at(9, 30), at(10, 2), at(22, 30), at(23, 30)]
  before = matches(logbook)
  joined_before = joined(logbook)
  for number, _ in logbook.movements {
    actions = times.map(time => correction(number, time: time)) + [
      correction(number, pilot: "ann"),
      correction(number, pilot: "bob"),
      correction(number, time: at(9, 30), pilot: "bob"),
    ]
    for action in actions {
      // By now, a landing that was dated ahead could have happened.
      by_person = Entry { ..entry("new", action), received: at(24, 0) }
      by_script = Entry { ..by_person, sender: Sender { ..by_person.sender, is_attended: false } }
      var corrected = copy logbook
      _ = corrected.add(by_person)
      if joined(corrected).any(found => not joined_before.has(found)) {
        expect logbook.review(by_script) == :refused(:makes_a_join)
      } else if matches(corrected).all(found => before.has(found)) {
        expect logbook.review(by_script) == :fresh
      } else {
        expect logbook.review(by_script) == :refused(:makes_a_match)
      }
    }
  }
}

const vocabulary = Vocabulary {
  gliders: ["K8", "K8", "K8", "K8", "K8", "K13"],
  pilots: [none, "ann", "bob"],
  // The last of these is still to come when its entry arrives.
  times: [at(8, 0), at(9, 0), at(10, 0), at(10, 3), at(23, 30)],
  last_entry: 5,
}

type Steps = List<Step> where it.size <= 12

// Tries withdrawing every entry, and compares each with what it does when a person sends it. The
// screen sent them all, and is no longer attended.
fn check_withdrawals_by_script(logbook: Book) {
  for i, target in logbook.entries {
    number = i + 1
    by_sender = logbook.review(entry("new", withdrawal(number), is_attended: false))
    by_other = logbook.review(entry("new", withdrawal(number), "treasurer", is_attended: false))
    if not logbook.movements.has(number) {
      expect by_sender == :refused(:no_such_movement(number)) and by_other == by_sender
      continue
    }

    expect by_other == :refused(:needs_a_person)
    var withdrawn = copy logbook
    _ = withdrawn.add(entry("new", withdrawal(number)))
    if target.request.action is not :tow(_) {
      expect by_sender == :refused(:needs_a_person)
    } else if joined(withdrawn).any(found => not joined(logbook).has(found)) {
      expect by_sender == :refused(:makes_a_join)
    } else if matches(withdrawn).any(found => not matches(logbook).has(found)) {
      expect by_sender == :refused(:makes_a_match)
    } else if logbook.outcome().flights
        .any(flight => flight.takeoff.number == number and flight.landing is none) {
      expect by_sender == :refused(:drops_an_open_flight)
    } else {
      expect by_sender == :fresh
    }
  }
}

test "a script's correction is refused exactly when it would make a join or a match" (
  steps: Steps,
) {
  after_each(steps, check_corrections_by_script)
}

test "a script withdraws only its own tow, and only if that leaves every doubt for a person" (
  steps: Steps,
) {
  after_each(steps, check_withdrawals_by_script)
}

fn after_each(steps: Steps, check: fn(Book)) {
  var logbook = Book.new()
  for i, step in steps {
    next = entry("id-{i}", vocabulary.action(step))
    if logbook.review(next) is :fresh { _ = logbook.add(next) }
    check(logbook)
  }
}

test "the same goes for the doubts that drawn steps seldom reach" {
  one_flight = [takeoff("K8", at(8, 0)), landing("K8", at(9, 0))]
  check_corrections_by_script(
    book_of(
      each(
        // Moving a third entry out of the way closes a flight.
        doubtful_day(),
        one_flight + [landing("K8", at(10, 0))],
        // Undoing a pairing leaves the flight to another landing, and as many flights are closed.
        [takeoff("K8", at(8, 0)), landing("K8", at(9, 0)), landing("K8", at(22, 0)), pair(1, 3)],
        // A person's pairing is half undone already.
        one_flight + [pair(1, 2), correction(1, pilot: "ann")],
        // A landing that was dated ahead is given the same time again.
        [takeoff("K8", at(22, 0)), landing("K8", at(23, 30))],
      )
    )
  )
}

test "a script can't make a join by getting something else out of the way" {
  launch = [takeoff("K8", at(10, 0)), tow("K8", at(10, 2))]
  (third, change) = each(
    (tow("K8", at(10, 1)), correction(3, time: at(12, 0))),
    (takeoff("K8", at(10, 1)), correction(1, time: at(12, 0))),
    (landing("K8", at(10, 1)), correction(3, time: at(9, 0))),
  )

  logbook = book_of(launch + [third])
  expect logbook.review(entry("a", change, is_attended: false)) == :refused(:makes_a_join)
  check_corrections_by_script(logbook)
}

test "nor by undoing a tow's pairing" {
  logbook =
    book_of([tow("K8", at(10, 0)), landing("K8", at(10, 0)), pair(1, 2), takeoff("K8", at(9, 0))])
  expect logbook.review(entry("a", correction(1, time: at(9, 0)), is_attended: false))
    == :refused(:makes_a_join)
}

test "a script may undo a join, unless that closes a flight" {
  logbook = book_of([takeoff("K8", at(10, 0)), tow("K8", at(10, 1)), landing("K8", at(11, 0))])
  expect logbook.review(entry("a", correction(2, time: at(12, 0)), is_attended: false)) == :fresh
  expect logbook.review(entry("a", correction(1, time: at(12, 0)), is_attended: false))
    == :refused(:makes_a_match)
}

test "withdrawing a tow that has landed can still settle another flight's doubt" {
  // A person gave the tow a landing of its own, but it still casts doubt on the next flight's.
  paired: List<Action> = [
    tow("K8", at(9, 0)),
    landing("K8", at(22, 30)),
    pair(1, 2),
    takeoff("K8", at(10, 0)),
    landing("K8", at(11, 0)),
  ]

  // The landing is too late for the takeoff, so it closes the second of the two tows that fit it.
  doubled: List<Action> = [
    tow("K8", at(10, 2)),
    landing("K8", at(22, 1)),
    takeoff("K8", at(10, 0)),
    tow("K8", at(10, 0)),
  ]
  (day, refusal) = each((paired, Refusal.makes_a_match), (doubled, Refusal.makes_a_join))
  logbook = book_of(day)
  expect matches(logbook) == [(1, 2)]
  expect logbook.review(entry("a", withdrawal(1), is_attended: false)) == :refused(refusal)
  check_withdrawals_by_script(logbook)
}

test "a saved entry is restored unless it's a double, or no version would have taken it" {
  var logbook = book_of(doubtful_day())
  expect not logbook.restore(entry("id-0", takeoff("K8", at(10, 0))))
  expect not logbook.restore(entry("a", correction(9, pilot: "Ann")))
  expect not logbook.restore(entry("a", pair(2, 3), is_attended: false))

  expect logbook.restore(entry("a", correction(1, time: at(12, 0)), is_attended: false))
  expect matches(logbook) == [(2, 3)] and logbook.entries.size == 4
}

test "a tow by itself is matched, corrected and withdrawn as a takeoff is" {
  day = [tow("K8", at(10, 0), pilot: "Ann"), landing("K8", at(10, 30))]
  expect open_flights(day[..1]) == [1] and open_flights(day) == []
  expect doubts(day + [correction(2, pilot: "Bob")]) == ["2:another_pilot"]
  expect doubts(day + [takeoff("K8", at(9, 0))]) == ["2:two_takeoffs"]
  expect doubts(day + [correction(1, glider: "K13")]) == ["2:no_takeoff"]
  expect doubts(day + [withdrawal(1)]) == ["2:no_takeoff"]
  expect book_of(day + [correction(1, time: at(10, 31))]).review(entry("a", pair(1, 2)))
    == :refused(:impossible_pair(:backward))
}

test "a tow only joins its own glider's takeoff, and lends it a pilot if it has none" {
  expect open_flights([takeoff("K8", at(10, 0)), tow("K13", at(10, 0))]) == [1, 2]

  day = [takeoff("K8", at(10, 0)), tow("K8", at(10, 1), pilot: "Ann"), landing("K8", at(11, 0))]
  expect open_flights(day + [correction(3, pilot: "ann")]) == []
  expect doubts(day + [correction(3, pilot: "Bob")]) == ["3:another_pilot"]
}

test "a joined tow plays no other part in matching" {
  expect doubts([tow("K8", at(10, 1)), landing("K8", at(11, 0)), takeoff("K8", at(10, 0))])
    == ["2:late_takeoff"]
  expect doubts([takeoff("K8", at(10, 0)), tow("K8", at(10, 3)), landing("K8", at(22, 1))])
    == ["3:too_long"]
  expect doubts([takeoff("K8", at(10, 0)), tow("K8", at(9, 57)), landing("K8", at(22, 0))]) == []
}

test "a tow that a person has paired stays apart until it's corrected itself" {
  day = [tow("K8", at(10, 0)), landing("K8", at(11, 0)), pair(1, 2), takeoff("K8", at(10, 0))]
  expect open_flights(day) == [4]
  expect open_flights(day + [withdrawal(2)]) == [1, 4]
  expect open_flights(day + [withdrawal(2), correction(1, pilot: "Ann")]) == [4]
}

test "a tug or a height is corrected by any program, and alone undoes no pairing" {
  day = [tow("K8", at(11, 0)), landing("K8", at(11, 0)), pair(1, 2)]
  var logbook = book_of(day)
  _ = logbook.add(entry("a", correction(1, height: 300), is_attended: false))
  _ = logbook.add(entry("b", correction(1, tug: "G-PULL"), is_attended: false))
  expect logbook.movements[1].tow
    == Aerotow { number: 1, program: "screen", tug: "G-PULL", height: 300 }
  expect matches(logbook) == [(1, 2)]
  expect open_flights(day + [correction(1, pilot: "Ann", height: 300)]) == [1]
}

test "only a tow has a tug or a height, and its takeoff doesn't" {
  logbook = book_of([takeoff("K8", at(11, 0)), landing("K8", at(12, 0)), tow("K8", at(11, 0))])
  number = each(1, 2)
  action = each(correction(number, tug: "G-PULL"), correction(number, pilot: "Ann", height: 0))
  expect logbook.review(entry("a", action)) == :refused(:not_a_tow(number))
  expect logbook.review(entry("a", correction(9, height: 0))) == :refused(:no_such_movement(9))
}

// Each row has the ways to write one letter, and no two rows are the same letter.
const letters: List<List<Text>> = [
  ["a", "A"],
  ["å", "Å", "a\u{30a}", "A\u{30a}", "\u{212b}"],
  ["u", "U"],
  ["ü", "Ü", "u\u{308}", "U\u{308}"],
  ["ss", "SS", "sS", "ß", "ẞ"],
  ["ş", "Ş", "s\u{327}", "S\u{327}"],
  ["i", "I", "ı", "İ", "I\u{307}", "i\u{307}"],
  ["í", "Í", "i\u{301}", "ı\u{301}", "İ\u{301}"],
  ["í\u{307}", "I\u{301}\u{307}"],
  ["į", "Į", "ı\u{328}", "İ\u{328}", "Į\u{307}"],
  ["z", "Z"],
  ["ż", "Ż", "z\u{307}"],
  ["ệ", "Ệ", "e\u{323}\u{302}", "E\u{302}\u{323}"],
  ["σ", "ς", "Σ"],
  ["ι", "Ι"],
  ["ί", "Ί", "Ι\u{301}"],
  ["ж", "Ж"],
  ["-a", "-A"],
  ["a a", "A a"],
]

const ends: List<Text> = ["", " ", "  ", "\t", "\u{a0}"]

// Whether a tow and a landing both take these names for one pilot, or else both for two.
fn expect_pilots(first: Str, second: Str, are_one: Bool) {
  up = takeoff("K8", at(10, 0), first)
  down = landing("K8", at(11, 0), second)
  expect open_flights([up, tow("K8", at(10, 1), second)]) == if are_one { [1] } else { [1, 2] }
  expect open_flights([up, down]).is_empty() == are_one
}

test "two names are one pilot exactly when they have the same letters" {
  (one, other) = (each(0..letters.size), each(0..letters.size))
  for first in letters[one] {
    for second in letters[other] { expect_pilots("N{first}n", "n{second}N", one == other) }
  }
}

type Choices = List<(u8, u8, u8)> where 1 <= it.size <= 8

test "a name is one pilot however it's written, and another with a letter more" (
  choices: Choices,
  padding: [u8; 4],
) {
  var first = "", second = ""
  for (letter, one, other) in choices {
    spellings = letters[Int(letter) % letters.size]
    first.add(spellings[Int(one) % spellings.size])
    second.add(spellings[Int(other) % spellings.size])
  }

  pads = padding.map(choice => ends[Int(choice) % ends.size])
  expect_pilots("{pads[0]}{first}{pads[1]}", "{pads[2]}{second}{pads[3]}", true)
  expect_pilots("{pads[0]}{first}{pads[1]}", "{pads[2]}{second}e{pads[3]}", false)
}
