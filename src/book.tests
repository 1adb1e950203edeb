import ./entries { Sender }
import ./samples { at, book_of, entry, landing, takeoff }

test "entries are numbered in the order that they arrive" {
  var logbook = Book.new()
  expect logbook.add(entry("a", takeoff("K8", at(10, 0)))) == 1
  expect logbook.add(entry("b", landing("K8", at(10, 30)))) == 2
}

test "a retry is a repeat, even from a later process of the same program" {
  logbook = book_of([takeoff("K8", at(10, 0))])
  retry = Entry {
    ..entry("id-0", takeoff("K8", at(10, 0))),
    sender: Sender { program: "screen", process: 200 },
    received: at(23, 30),
  }

  expect logbook.review(retry) == :repeat(1)
}

test "an id can't be used for something else" {
  logbook = book_of([takeoff("K8", at(10, 0))])
  other = each(takeoff("K8", at(10, 1)), takeoff("K13", at(10, 0)), landing("K8", at(10, 0)))
  expect logbook.review(entry("id-0", other)) == :refused(:id_taken(1))
}

test "each program has its own ids" {
  logbook = book_of([takeoff("K8", at(10, 0))])
  expect logbook.review(entry("id-0", takeoff("K13", at(10, 5)), program: "tow")) == :fresh
}
