// The lemmas behind the book's claims, and the terms that only they use. None of this runs.
part of book

spec fn is_untouched(before: Movements, after: Movements, glider: Glider) -> Bool {
  every number: Int {
    after.get(number) == before.get(number)
      or (after.get(number)?.glider != glider and before.get(number)?.glider != glider)
  }
}

// A withdrawal reorders the other gliders' movements, but that changes nothing for them.
proof fn untouched_glider_is_safe(before: Movements, after: Movements, glider: Glider) {
  require every number, movement in before { movement.number == number }
  require every number, movement in after { movement.number == number }
  require is_untouched(before, after, glider)
  claim is_safe_for_a_script(before, after, glider)

  was = before.values().filter(movement => movement.glider == glider)
  now = after.values().filter(movement => movement.glider == glider)

  // Each is still under its own number. These steps make the proof quick and steady.
  prove every movement in was { after.get(movement.number) == movement }
  prove every movement in now { before.get(movement.number) == movement }
  joins.order_is_ignored(was, now)
  joins.keeps_numbers_distinct(was)
  joins.keeps_numbers_distinct(now)
  flights.order_is_ignored(joins.folded(was), joins.folded(now))
}

// Whether a movement in `Book.joined` is one that the book has, but for a tow that has joined it.
spec fn agrees_with_its_entry(logbook: Book, glider: Glider, now: Movement) -> Bool {
  now.glider == glider
    and logbook.movements.get(now.number) is some(was)
    and joins.is_made_from(now, was)
}

// Whether a landing is still in `Book.joined`, or a takeoff or a tow is part of a launch there.
spec fn survives_joining(logbook: Book, was: Movement) -> Bool {
  own = logbook.joined(was.glider)
  if was.kind is :landing {
    own.has(was)
  } else {
    any now in own { now.is_launch() and now.stands_for(was.number) }
  }
}

spec fn has_each_tow_once(joined: [Movement]) -> Bool {
  every one in joined {
    every other in joined {
      if one.aerotow() is some(tow) and other.stands_for(tow.number) { one == other }
    }
  }
}

// Whether the flight's tow, if it has one, is in the book for the same glider, and is no later than
// the flight's landing.
spec fn agrees_with_its_tow(logbook: Book, flight: Flight) -> Bool {
  if flight.takeoff.aerotow() is some(kept) {
    logbook.movements.get(kept.number) is some(tow)
      and tow.kind == :tow(kept)
      and tow.glider == flight.takeoff.glider
      and flight.takeoff.stands_for(kept.number)
      and if flight.landing is some(landing) { landing.at >= tow.at }
  }
}

proof fn has_its_entries(logbook: Book, glider: Glider) {
  claim joins.are_entries(logbook.movements_of(glider))
  claim every movement in logbook.movements_of(glider) {
    movement.glider == glider and logbook.movements.get(movement.number) == movement
  }
}

proof fn each_glider_has_its_own(logbook: Book, glider: Glider) {
  claim flights.has_distinct_numbers(logbook.joined(glider))
  claim every movement in logbook.joined(glider) {
    agrees_with_its_entry(logbook, glider, movement)
  }

  claim has_each_tow_once(logbook.joined(glider))

  joins.keeps_numbers_distinct(logbook.movements_of(glider))
  joins.makes_nothing_up(logbook.movements_of(glider))
  joins.hides_no_launch(logbook.movements_of(glider))
}

proof fn each_survives_joining(logbook: Book, movement: Movement) {
  require logbook.movements.get(movement.number) == movement
  claim survives_joining(logbook, movement)

  joins.loses_nothing(logbook.movements_of(movement.glider))
}

proof fn each_flight_agrees_with_its_tow(logbook: Book, flight: Flight) {
  require logbook.joined(flight.takeoff.glider).has(flight.takeoff)
  require if flight.landing is some(landing) {
    logbook.joined(flight.takeoff.glider).has(landing)
      and flights.ends_flight(logbook.joined(flight.takeoff.glider), flight.takeoff, landing)
  }

  claim agrees_with_its_tow(logbook, flight)

  glider = flight.takeoff.glider
  has_its_entries(logbook, glider)
  joins.hides_no_launch(logbook.movements_of(glider))
  prove if flight.landing is some(landing) {
    landing.at >= flight.takeoff.at and logbook.movements_of(glider).has(landing)
  }
}

pub proof fn no_glider_gains_a_match(before: Book, after: Book) {
  claim if every glider: Glider {
    flights.has_no_new_match(
      gliders.outcome(before.movements, glider),
      gliders.outcome(after.movements, glider),
    )
  } {
    flights.has_no_new_match(before.outcome(), after.outcome())
  }
}

pub proof fn no_glider_loses_an_open_flight(before: Book, after: Book) {
  claim if every glider: Glider {
    flights.keeps_open_flights(
      gliders.outcome(before.movements, glider),
      gliders.outcome(after.movements, glider),
    )
  } {
    flights.keeps_open_flights(before.outcome(), after.outcome())
  }
}
