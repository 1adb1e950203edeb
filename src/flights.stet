// Decides which landing closes which flight.
//
// Matches aren't saved. They're worked out from all that's known about a glider, so an entry that
// arrives late and casts doubt on a match reopens that flight.
import ./entries { Glider, Height, Label }
import ./pilots { Pilot }

pub const longest_flight = 12h

// Two landings this close together may be one landing that two people saw.
pub const shortest_turnaround = 5m

// How far the watch at the launch point may be ahead of the computer's clock.
pub const clock_tolerance = 2m

// All but a landing are launches, and matching treats them alike.
pub type Kind =
  | takeoff                 // a takeoff by itself
  | tow(Aerotow)            // a tow by itself
  | towed_takeoff(Aerotow)  // a takeoff that a tow has joined, which only `joins.fold_in` makes
  | landing

// What a tow says that a takeoff doesn't. `number` and `program` are the tow's entry's.
pub data Aerotow { number: Int, program: Label, tug: Glider, height: Height }

// A launch or a landing. `number` and `program` are its entry's, or in a join, the takeoff's.
pub data Movement {
  number: Int,
  program: Label,
  kind: Kind,
  glider: Glider,
  at: Moment,
  pilot: Frozen<Pilot>?,
  reported: Moment,
  // The movement that a person paired this one with. It counts only while each names the other.
  paired_with: Int? = none,
}

// The takeoffs, tows and landings that haven't been withdrawn, by number and as corrected.
pub type Movements = Map<Int, Movement>

pub fn Movement.is_launch(self) -> Bool {
  claim result == (@kind is :takeoff | :tow(_) | :towed_takeoff(_))

  @kind is not :landing
}

// The tow to bill for this launch, whether it's by itself or has joined a takeoff.
pub fn Movement.aerotow(self) -> read Aerotow? {
  claim if @kind is :tow(tow) | :towed_takeoff(tow) { result == tow } else { result is none }

  match @kind {
    :tow(tow) | :towed_takeoff(tow) => tow
    :takeoff | :landing => none
  }
}

// The number of the tow that has joined this takeoff.
pub fn Movement.joined_tow(self) -> Int? {
  if @kind is :towed_takeoff(tow) { tow.number } else { none }
}

// Whether this is the entry with that number, or has been joined by it.
pub fn Movement.stands_for(self, number: Int) -> Bool {
  @number == number or @joined_tow() == number
}

pub table Doubt  | reason: Str {
  no_takeoff     | "no open flight comes before it"
  in_the_future  | "it was reported before it could have happened"
  too_long       | "the flight would be over 12 hours long"
  same_time      | "the glider has a takeoff at the same time"
  two_takeoffs   | "more than one flight was open"
  two_landings   | "another landing could end the same flight"
  repeated       | "it may be a second report of the landing before"
  late_takeoff   | "it was reported before the takeoff was"
  another_pilot  | "the takeoff names another pilot"
  pairing_undone | "an entry has changed since a person paired it"
  takeoff_paired | "a person paired its takeoff with another landing"
}

// A glider is unaccounted for while it has a flight with no landing. `takeoff` is any launch.
pub data Flight { takeoff: Movement, landing: Movement? }

// A landing that closes no flight, and waits for a person.
pub data Held { landing: Movement, doubt: Doubt }

pub data Outcome { flights: List<Flight> = [], held: List<Held> = [] }

pub spec fn name_each_other(one: Movement, other: Movement) -> Bool {
  one.paired_with == other.number and other.paired_with == one.number
}

// Whether each flight that's closed in `after` was closed by the same landing in `before`.
pub spec fn has_no_new_match(before: Outcome, after: Outcome) -> Bool {
  every flight in after.flights {
    if flight.landing is some(landing) {
      any was in before.flights {
        was.takeoff.number == flight.takeoff.number and was.landing?.number == landing.number
      }
    }
  }
}

// Whether each flight that's open in `before` is still there in `after`, and still open.
pub spec fn keeps_open_flights(before: Outcome, after: Outcome) -> Bool {
  every was in before.flights {
    if was.landing is none {
      any now in after.flights {
        now.takeoff.number == was.takeoff.number and now.landing is none
      }
    }
  }
}

// The rule for a match that needs no person, in terms of all of the glider's movements.
pub spec fn is_beyond_doubt(all: [Movement], takeoff: Movement, landing: Movement) -> Bool {
  takeoff.is_launch()
    and landing.kind is :landing
    and takeoff.number <= landing.number
    and 0s < landing.at - takeoff.at <= 12h
    and landing.at - landing.reported <= 2m
    and pilots.could_be_one(takeoff.pilot, landing.pilot)
    and every other in all {
      other == takeoff or other == landing or is_unrelated(all, other, takeoff, landing)
    }
}

// Whether `other` can't be either end of this flight. It's too far away, or it has another movement
// to go with.
spec fn is_unrelated(
  all: [Movement],
  other: Movement,
  takeoff: Movement,
  landing: Movement,
) -> Bool {
  if other.at < takeoff.at {
    if other.is_launch() {
      landing.at - other.at > 12h
        or any end in all { end.kind is :landing and other.at <= end.at < takeoff.at }
    } else {
      landing.at - other.at > 5m
    }
  } else {
    other.at > landing.at
      and (other.is_launch()
        or other.at - takeoff.at > 12h
        or any start in all { start.is_launch() and landing.at < start.at <= other.at })
  }
}

// The whole rule. Once a person has paired a movement, the times no longer decide for it.
pub spec fn ends_flight(all: [Movement], takeoff: Movement, landing: Movement) -> Bool {
  if takeoff.paired_with is none and landing.paired_with is none {
    is_beyond_doubt(all, takeoff, landing)
  } else {
    takeoff.is_launch() and landing.kind is :landing and name_each_other(takeoff, landing)
  }
}

pub spec fn has_distinct_numbers(all: [Movement]) -> Bool {
  every i in 0..all.size {
    every j in 0..all.size { i == j or all[i].number != all[j].number }
  }
}

pub spec fn has_same_members(one: [Movement], other: [Movement]) -> Bool {
  (every movement in one { other.has(movement) }) and every movement in other { one.has(movement) }
}

// Matches the takeoffs and landings of one glider, which may be in any order.
pub fn match_up(movements: [Movement]) -> Outcome {
  // A flight is closed only by a person, or by a landing that's beyond doubt.
  claim every flight in result.flights {
    if flight.landing is some(landing) {
      movements.has(landing) and ends_flight(movements, flight.takeoff, landing)
    }
  }

  // And such a landing does close it, so holding every landing won't do.
  claim if has_distinct_numbers(movements) {
    every flight in result.flights {
      every landing in movements {
        if ends_flight(movements, flight.takeoff, landing) { flight.landing == landing }
      }
    }
  }

  // Only a landing that ends no flight is held.
  claim if has_distinct_numbers(movements) {
    every held in result.held {
      every takeoff in movements { not ends_flight(movements, takeoff, held.landing) }
    }
  }

  claim every flight in result.flights {
    movements.has(flight.takeoff) and flight.takeoff.is_launch()
  }

  claim every held in result.held {
    movements.has(held.landing) and held.landing.kind is :landing
  }

  // No takeoff drops off the sheet.
  claim every takeoff in movements {
    if takeoff.is_launch() {
      any flight in result.flights { flight.takeoff == takeoff }
    }
  }

  // Nor does a landing.
  claim every landing in movements {
    if landing.kind is :landing {
      (any held in result.held { held.landing == landing })
        or any flight in result.flights { flight.landing?.number == landing.number }
    }
  }

  // The harm: if a glider's last news is a takeoff, and nobody has stepped in, it isn't home.
  claim every flight in result.flights {
    if flight.takeoff.paired_with is none
        and every other in movements { other.is_launch() or other.at <= flight.takeoff.at } {
      flight.landing is none
    }
  }

  // Nor does one landing ever bring two flights home.
  claim every one in result.flights {
    every other in result.flights {
      if one.landing is not none and one.landing == other.landing {
        one.takeoff.number == other.takeoff.number
      }
    }
  }

  // In a tie the takeoff comes first, so that a cable break leaves the flights around it alone.
  timeline = movements.sorted_by(movement => (movement.at, movement.kind is :landing))
  var outcome = Outcome {}
  for position, movement in timeline {
    invariant every i in 0..position {
      if timeline[i].is_launch() {
        outcome.flights.has(Flight { takeoff: timeline[i], landing: landing_of(timeline, i) })
      } else {
        doubt_about(timeline, i) is none or any held in outcome.held { held.landing == timeline[i] }
      }
    }

    if movement.is_launch() {
      outcome.flights.push(Flight { takeoff: movement, landing: landing_of(timeline, position) })
    } else if doubt_about(timeline, position) is some(doubt) {
      outcome.held.push(Held { landing: movement, doubt })
    }
  }

  prove every i in 0..timeline.size {
    if timeline[i].kind is :landing and doubt_about(timeline, i) is none {
      any j in 0..timeline.size {
        timeline[j].is_launch() and landing_of(timeline, j)?.number == timeline[i].number
      }
    }
  } by {
    closes_a_flight(timeline, i)
  }

  outcome
}

pub proof fn order_is_ignored(one: [Movement], other: [Movement]) {
  require has_same_members(one, other) and has_distinct_numbers(one) and has_distinct_numbers(other)
  claim has_no_new_match(match_up(one), match_up(other))
  claim keeps_open_flights(match_up(one), match_up(other))

  prove every takeoff in one {
    every landing in one {
      ends_flight(one, takeoff, landing) == ends_flight(other, takeoff, landing)
    }
  }
}

// A landing that isn't held is some takeoff's landing.
proof fn closes_a_flight(timeline: [Movement], position: Size) {
  require timeline.size <= 1 << 48
  claim if position < timeline.size
      and timeline[position].kind is :landing
      and doubt_about(timeline, position) is none {
    any j in 0..timeline.size {
      timeline[j].is_launch() and landing_of(timeline, j)?.number == timeline[position].number
    }
  }
}

fn landing_of(timeline: [Movement], position: Size) -> Movement? {
  if timeline[position].paired_with is not none { return partner_of(timeline, timeline[position]) }
  next = try timeline.get(position + 1)
  if next.paired_with is not none { return none }
  if next.kind is :landing and doubt_about(timeline, position + 1) is none { next } else { none }
}

fn partner_of(timeline: [Movement], movement: Movement) -> Movement? {
  copy timeline.first_where(other => {
    other.is_launch() != movement.is_launch()
      and other.paired_with == movement.number
      and movement.paired_with == other.number
  })
}

// Returns none if a person has paired the landing at `position`, or if it certainly ends the flight
// that starts just before it.
fn doubt_about(timeline: [Movement], position: Size) -> Doubt? {
  landing = timeline[position]
  if landing.paired_with is not none {
    return if partner_of(timeline, landing) is none { :pairing_undone } else { none }
  }

  if landing.at - landing.reported > clock_tolerance { return :in_the_future }
  takeoff = timeline.get(position - 1) else return :no_takeoff
  if not takeoff.is_launch() { return :no_takeoff }
  if landing.at == takeoff.at { return :same_time }
  if landing.at - takeoff.at > longest_flight { return :too_long }
  if takeoff.paired_with is not none { return :takeoff_paired }
  if takeoff.number > landing.number { return :late_takeoff }
  if pilots.differ(takeoff.pilot, landing.pilot) { return :another_pilot }

  if timeline.get(position - 2) is some(earlier) {
    gap = landing.at - earlier.at
    if earlier.is_launch() and gap <= longest_flight { return :two_takeoffs }
    if earlier.kind is :landing and gap <= shortest_turnaround { return :repeated }
  }

  if timeline.get(position + 1) is some(later) {
    if later.kind is :landing and later.at - takeoff.at <= longest_flight { return :two_landings }
  }

  none
}

pub fn gains_a_match(before: Outcome, after: Outcome) -> Bool {
  claim result == not has_no_new_match(before, after)

  known = Set.of(before.flights.map(flight => (flight.takeoff.number, flight.landing?.number)))
  after.flights.any(flight => {
    flight.landing is not none and not known.has((flight.takeoff.number, flight.landing?.number))
  })
}

pub fn loses_an_open_flight(before: Outcome, after: Outcome) -> Bool {
  claim result == not keeps_open_flights(before, after)

  still_open = Set.of(
    after.flights.filter(flight => flight.landing is none).map(flight => flight.takeoff.number)
  )
  before.flights.any(flight => flight.landing is none and not still_open.has(flight.takeoff.number))
}
