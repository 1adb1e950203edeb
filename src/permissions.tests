import ./book { Book }
import ./entries { Action, Sender }
import ./samples {
  at, book_of, correction, doubtful_day, entry, landing, matches, pair, takeoff, tow, withdrawal,
}
import ./steps { Step, Vocabulary }

// Each join, as the numbers of its takeoff and its tow.
fn joined(logbook: Book) -> List<(Int, Int)> {
  logbook.outcome().flights
    .filter_map(flight => (flight.takeoff.number, try flight.takeoff.joined_tow()))
}

// Tries corrections to every movement, and compares each with what it does when a person sends it.
fn check_corrections_by_script(logbook: Book) {
  // These fall before, on, between and after the times of the steps below.
  times = [at(-4, 0), at(7, 30), at(9, 0), at(9, 30), at(10, 2), at(22, 30), at(23, 30)]
  before = matches(logbook)
  joined_before = joined(logbook)
  for number, _ in logbook.movements {
    actions = times.map(time => correction(number, time: time)) + [
      correction(number, pilot: "ann"),
      correction(number, pilot: "bob"),
      correction(number, time: at(9, 30), pilot: "bob"),
    ]
    for action in actions {
      // By now, a landing that was dated ahead could have happened.
      by_person = Entry { ..entry("new", action), received: at(24, 0) }
      by_script = Entry { ..by_person, sender: Sender { ..by_person.sender, is_attended: false } }
      var corrected = copy logbook
      _ = corrected.add(by_person)
      if joined(corrected).any(found => not joined_before.has(found)) {
        expect logbook.review(by_script) == :refused(:makes_a_join)
      } else if matches(corrected).all(found => before.has(found)) {
        expect logbook.review(by_script) == :fresh
      } else {
        expect logbook.review(by_script) == :refused(:makes_a_match)
      }
    }
  }
}

// Tries withdrawing every entry, and compares each with what it does when a person sends it. The
// screen sent them all, and is no longer attended.
fn check_withdrawals_by_script(logbook: Book) {
  for i, target in logbook.entries {
    number = i + 1
    by_sender = logbook.review(entry("new", withdrawal(number), is_attended: false))
    by_other = logbook.review(entry("new", withdrawal(number), "treasurer", is_attended: false))
    if not logbook.movements.has(number) {
      expect by_sender == :refused(:no_such_movement(number)) and by_other == by_sender
      continue
    }

    expect by_other == :refused(:needs_a_person)
    var withdrawn = copy logbook
    _ = withdrawn.add(entry("new", withdrawal(number)))
    if target.request.action is not :tow(_) {
      expect by_sender == :refused(:needs_a_person)
    } else if joined(withdrawn).any(found => not joined(logbook).has(found)) {
      expect by_sender == :refused(:makes_a_join)
    } else if matches(withdrawn).any(found => not matches(logbook).has(found)) {
      expect by_sender == :refused(:makes_a_match)
    } else if logbook.outcome().flights
        .any(flight => flight.takeoff.number == number and flight.landing is none) {
      expect by_sender == :refused(:drops_an_open_flight)
    } else {
      expect by_sender == :fresh
    }
  }
}

const vocabulary = Vocabulary {
  gliders: ["K8", "K8", "K8", "K8", "K8", "K13"],
  pilots: [none, "ann", "bob"],
  // The last of these is still to come when its entry arrives.
  times: [at(8, 0), at(9, 0), at(10, 0), at(10, 3), at(23, 30)],
  last_entry: 5,
}

type Steps = List<Step> where it.size <= 12

fn after_each(steps: Steps, check: fn(Book)) {
  var logbook = Book.new()
  for i, step in steps {
    next = entry("id-{i}", vocabulary.action(step))
    if logbook.review(next) is :fresh { _ = logbook.add(next) }
    check(logbook)
  }
}

test "a script can correct a time, but can't settle a doubt" {
  logbook = book_of(doubtful_day())
  expect logbook.review(entry("a", correction(1, time: at(9, 0)), is_attended: false)) == :fresh

  action = each(pair(2, 3), withdrawal(1), correction(1, glider: "K13"))
  expect logbook.review(entry("a", action, is_attended: false)) == :refused(:needs_a_person)
}

test "a script's correction is refused exactly when it would make a join or a match" (
  steps: Steps,
) {
  after_each(steps, check_corrections_by_script)
}

test "a script withdraws only its own tow, and only if that leaves every doubt for a person" (
  steps: Steps,
) {
  after_each(steps, check_withdrawals_by_script)
}

test "the same goes for the doubts that drawn steps seldom reach" {
  one_flight = [takeoff("K8", at(8, 0)), landing("K8", at(9, 0))]
  check_corrections_by_script(
    book_of(
      each(
        // Moving a third entry out of the way closes a flight.
        doubtful_day(),
        one_flight + [landing("K8", at(10, 0))],
        // Undoing a pairing leaves the flight to another landing, and as many flights are closed.
        [takeoff("K8", at(8, 0)), landing("K8", at(9, 0)), landing("K8", at(22, 0)), pair(1, 3)],
        // A person's pairing is half undone already.
        one_flight + [pair(1, 2), correction(1, pilot: "ann")],
        // A landing that was dated ahead is given the same time again.
        [takeoff("K8", at(22, 0)), landing("K8", at(23, 30))],
      )
    )
  )
}

test "a script can't make a join by getting something else out of the way" {
  launch = [takeoff("K8", at(10, 0)), tow("K8", at(10, 2))]
  (third, change) = each(
    (tow("K8", at(10, 1)), correction(3, time: at(12, 0))),
    (takeoff("K8", at(10, 1)), correction(1, time: at(12, 0))),
    (landing("K8", at(10, 1)), correction(3, time: at(9, 0))),
  )

  logbook = book_of(launch + [third])
  expect logbook.review(entry("a", change, is_attended: false)) == :refused(:makes_a_join)
  check_corrections_by_script(logbook)
}

test "nor by undoing a tow's pairing" {
  logbook =
    book_of([tow("K8", at(10, 0)), landing("K8", at(10, 0)), pair(1, 2), takeoff("K8", at(9, 0))])
  expect logbook.review(entry("a", correction(1, time: at(9, 0)), is_attended: false))
    == :refused(:makes_a_join)
}

test "a script may undo a join, unless that closes a flight" {
  logbook = book_of([takeoff("K8", at(10, 0)), tow("K8", at(10, 1)), landing("K8", at(11, 0))])
  expect logbook.review(entry("a", correction(2, time: at(12, 0)), is_attended: false)) == :fresh
  expect logbook.review(entry("a", correction(1, time: at(12, 0)), is_attended: false))
    == :refused(:makes_a_match)
}

test "withdrawing a tow that has landed can still settle another flight's doubt" {
  // A person gave the tow a landing of its own, but it still casts doubt on the next flight's.
  paired: List<Action> = [
    tow("K8", at(9, 0)),
    landing("K8", at(22, 30)),
    pair(1, 2),
    takeoff("K8", at(10, 0)),
    landing("K8", at(11, 0)),
  ]

  // The landing is too late for the takeoff, so it closes the second of the two tows that fit it.
  doubled: List<Action> = [
    tow("K8", at(10, 2)),
    landing("K8", at(22, 1)),
    takeoff("K8", at(10, 0)),
    tow("K8", at(10, 0)),
  ]
  (day, refusal) = each((paired, Refusal.makes_a_match), (doubled, Refusal.makes_a_join))
  logbook = book_of(day)
  expect matches(logbook) == [(1, 2)]
  expect logbook.review(entry("a", withdrawal(1), is_attended: false)) == :refused(refusal)
  check_withdrawals_by_script(logbook)
}
