import ./entries { Action, Sender }
import ./flights { Aerotow }
import ./samples {
  at, book_of, correction, doubtful_day, entry, landing, matches, open_flights, pair, takeoff, tow,
  withdrawal,
}

test "entries are numbered in the order that they arrive" {
  var logbook = Book.new()
  expect logbook.add(entry("a", takeoff("K8", at(10, 0)))) == 1
  expect logbook.add(entry("b", landing("K8", at(10, 30)))) == 2
}

test "a retry is a repeat, even from a later process of the same program" {
  logbook = book_of([takeoff("K8", at(10, 0))])
  retry = Entry {
    ..entry("id-0", takeoff("K8", at(10, 0))),
    sender: Sender { program: "screen", is_attended: true, process: 200 },
    received: at(23, 30),
  }

  expect logbook.review(retry) == :repeat(1)
}

test "an id can't be used for something else" {
  logbook = book_of([takeoff("K8", at(10, 0))])
  other = each(takeoff("K8", at(10, 1)), takeoff("K13", at(10, 0)), landing("K8", at(10, 0)))
  expect logbook.review(entry("id-0", other)) == :refused(:id_taken(1))
}

test "each program has its own ids" {
  logbook = book_of([takeoff("K8", at(10, 0))])
  expect logbook.review(entry("id-0", takeoff("K13", at(10, 5)), program: "tow")) == :fresh
}

test "a landing only closes its own glider's flight" {
  day = [takeoff("K8", at(10, 0)), takeoff("K13", at(10, 5)), landing("K8", at(10, 30))]
  expect open_flights(day) == [2]
  expect book_of(day).outcome_for("K8").flights.map(flight => flight.landing?.number) == [3]
}

test "correcting a landing's glider reopens one flight and closes the other" {
  day = [takeoff("K8", at(10, 0)), takeoff("K13", at(10, 5)), landing("K8", at(10, 30))]
  expect open_flights(day + [correction(3, glider: "K13")]) == [1]
}

test "a corrected time is matched afresh" {
  day = [takeoff("K8", at(10, 0)), landing("K8", at(9, 30))]
  expect open_flights(day) == [1]
  expect open_flights(day + [correction(2, time: at(10, 30))]) == []
  expect open_flights(day + [correction(2, time: at(10, 30)), correction(1, time: at(11, 0))])
    == [1]
}

test "a landing that was dated ahead stays in doubt until its time is given again" {
  var logbook = book_of([takeoff("K8", at(22, 0)), landing("K8", at(23, 30))])
  _ = logbook.add(Entry { ..entry("a", correction(2, glider: "K8")), received: at(24, 0) })
  expect logbook.outcome().held.size == 1
  _ = logbook.add(Entry { ..entry("b", correction(2, time: at(23, 30))), received: at(24, 0) })
  expect logbook.outcome().held.is_empty()
}

test "withdrawing a landing reopens its flight" {
  expect open_flights([takeoff("K8", at(10, 0)), landing("K8", at(10, 30)), withdrawal(2)]) == [1]
}

test "withdrawing a second report of a takeoff lets the landing close the first" {
  day = [takeoff("K8", at(10, 0)), takeoff("K8", at(10, 1)), landing("K8", at(10, 30))]
  expect open_flights(day) == [1, 2]
  expect open_flights(day + [withdrawal(2)]) == []
}

test "only a takeoff, a tow or a landing that still stands can be changed" {
  first = each(takeoff("K8", at(10, 0)), tow("K8", at(10, 0)), landing("K8", at(10, 0)))
  logbook = book_of([first, withdrawal(1)])
  number = each(-1, 0, 1, 2, 3)
  action = each(withdrawal(number), correction(number, glider: "K13"))
  expect logbook.review(entry("new", action)) == :refused(:no_such_movement(number))
}

test "a correction has to change something" {
  logbook = book_of([takeoff("K8", at(10, 0))])
  expect logbook.review(entry("new", correction(1))) == :refused(:nothing_to_change)
}

test "a retried withdrawal is a repeat, although its takeoff is gone" {
  logbook = book_of([takeoff("K8", at(10, 0)), withdrawal(1)])
  expect logbook.review(entry("id-1", withdrawal(1))) == :repeat(2)
}

fn doubts(actions: [Action]) -> List<Text> {
  book_of(actions).outcome().held.map(held => "{held.landing.number}:{held.doubt.name}")
}

test "a person's pairing closes that flight and no other" {
  expect open_flights(doubtful_day() + [pair(1, 3)]) == [2]
  expect open_flights(doubtful_day() + [pair(2, 3)]) == [1]
  expect doubts(doubtful_day() + [pair(1, 3)]) == []
}

test "a new pairing replaces the old one" {
  expect open_flights(doubtful_day() + [pair(1, 3), pair(2, 3)]) == [1]

  day = doubtful_day() + [landing("K8", at(12, 0)), pair(2, 3), pair(2, 4)]
  expect open_flights(day) == [1] and doubts(day) == ["3:pairing_undone"]
}

test "a correction to either half undoes a pairing" {
  day = doubtful_day() + [pair(2, 3), correction(each(2, 3), time: at(11, 15))]
  expect open_flights(day) == [1, 2] and doubts(day).size == 1
}

test "a flight that a person closed takes no second landing" {
  day = [takeoff("K8", at(10, 0)), landing("K8", at(12, 0)), pair(1, 2), landing("K8", at(11, 0))]
  expect open_flights(day) == [] and doubts(day) == ["4:takeoff_paired"]
}

test "a person can pair a cable break that began and ended in the same minute" {
  expect open_flights([takeoff("K8", at(10, 0)), landing("K8", at(10, 0)), pair(1, 2)]) == []
}

test "a person can't pair what can't be one flight" {
  others = [landing("K13", at(12, 0)), landing("K8", at(10, 30)), landing("K8", at(23, 3))]
  logbook = book_of(doubtful_day() + others)
  expect logbook.review(entry("a", pair(3, 1))) == :refused(:impossible_pair(:wrong_kinds))
  expect logbook.review(entry("a", pair(1, 1))) == :refused(:impossible_pair(:wrong_kinds))
  expect logbook.review(entry("a", pair(1, 4))) == :refused(:impossible_pair(:two_gliders))
  expect logbook.review(entry("a", pair(2, 5))) == :refused(:impossible_pair(:backward))
  expect logbook.review(entry("a", pair(2, 6))) == :refused(:impossible_pair(:in_the_future))
  expect logbook.review(entry("a", pair(2, 9))) == :refused(:no_such_movement(9))
}

test "a saved entry is restored unless it's a double, or no version would have taken it" {
  var logbook = book_of(doubtful_day())
  expect not logbook.restore(entry("id-0", takeoff("K8", at(10, 0))))
  expect not logbook.restore(entry("a", correction(9, pilot: "Ann")))
  expect not logbook.restore(entry("a", pair(2, 3), is_attended: false))

  expect logbook.restore(entry("a", correction(1, time: at(12, 0)), is_attended: false))
  expect matches(logbook) == [(2, 3)] and logbook.entries.size == 4
}

test "a tow by itself is matched, corrected and withdrawn as a takeoff is" {
  day = [tow("K8", at(10, 0), pilot: "Ann"), landing("K8", at(10, 30))]
  expect open_flights(day[..1]) == [1] and open_flights(day) == []
  expect doubts(day + [correction(2, pilot: "Bob")]) == ["2:another_pilot"]
  expect doubts(day + [takeoff("K8", at(9, 0))]) == ["2:two_takeoffs"]
  expect doubts(day + [correction(1, glider: "K13")]) == ["2:no_takeoff"]
  expect doubts(day + [withdrawal(1)]) == ["2:no_takeoff"]
  expect book_of(day + [correction(1, time: at(10, 31))]).review(entry("a", pair(1, 2)))
    == :refused(:impossible_pair(:backward))
}

test "a tow only joins its own glider's takeoff, and lends it a pilot if it has none" {
  expect open_flights([takeoff("K8", at(10, 0)), tow("K13", at(10, 0))]) == [1, 2]

  day = [takeoff("K8", at(10, 0)), tow("K8", at(10, 1), pilot: "Ann"), landing("K8", at(11, 0))]
  expect open_flights(day + [correction(3, pilot: "ann")]) == []
  expect doubts(day + [correction(3, pilot: "Bob")]) == ["3:another_pilot"]
}

test "a joined tow plays no other part in matching" {
  expect doubts([tow("K8", at(10, 1)), landing("K8", at(11, 0)), takeoff("K8", at(10, 0))])
    == ["2:late_takeoff"]
  expect doubts([takeoff("K8", at(10, 0)), tow("K8", at(10, 3)), landing("K8", at(22, 1))])
    == ["3:too_long"]
  expect doubts([takeoff("K8", at(10, 0)), tow("K8", at(9, 57)), landing("K8", at(22, 0))]) == []
}

test "a tow that a person has paired stays apart until it's corrected itself" {
  day = [tow("K8", at(10, 0)), landing("K8", at(11, 0)), pair(1, 2), takeoff("K8", at(10, 0))]
  expect open_flights(day) == [4]
  expect open_flights(day + [withdrawal(2)]) == [1, 4]
  expect open_flights(day + [withdrawal(2), correction(1, pilot: "Ann")]) == [4]
}

test "a tug or a height is corrected by any program, and alone undoes no pairing" {
  day = [tow("K8", at(11, 0)), landing("K8", at(11, 0)), pair(1, 2)]
  var logbook = book_of(day)
  _ = logbook.add(entry("a", correction(1, height: 300), is_attended: false))
  _ = logbook.add(entry("b", correction(1, tug: "G-PULL"), is_attended: false))
  expect logbook.movements[1].kind
    == :tow(Aerotow { number: 1, program: "screen", tug: "G-PULL", height: 300 })
  expect matches(logbook) == [(1, 2)]
  expect open_flights(day + [correction(1, pilot: "Ann", height: 300)]) == [1]
}

test "only a tow has a tug or a height, and its takeoff doesn't" {
  logbook = book_of([takeoff("K8", at(11, 0)), landing("K8", at(12, 0)), tow("K8", at(11, 0))])
  number = each(1, 2)
  action = each(correction(number, tug: "G-PULL"), correction(number, pilot: "Ann", height: 0))
  expect logbook.review(entry("a", action)) == :refused(:not_a_tow(number))
  expect logbook.review(entry("a", correction(9, height: 0))) == :refused(:no_such_movement(9))
}
