// Decides which landing closes which flight.
//
// Matches aren't saved. They're worked out from all that's known about a glider, so an entry that
// arrives late and casts doubt on a match reopens that flight.
import ./entries { Glider, Label }

pub const longest_flight = 12h

// Two landings this close together may be one landing that two people saw.
pub const shortest_turnaround = 5m

// How far the watch at the launch point may be ahead of the computer's clock.
pub const clock_tolerance = 2m

pub type Kind = takeoff | landing

// A takeoff or a landing. `number` and `program` are its entry's.
pub data Movement {
  number: Int,
  program: Label,
  kind: Kind,
  glider: Glider,
  at: Moment,
  pilot: Label?,
  reported: Moment,
  // The movement that a person paired this one with. It counts only while each names the other.
  paired_with: Int? = none,
}

pub table Doubt  | reason: Str {
  no_takeoff     | "no open flight comes before it"
  in_the_future  | "it was reported before it could have happened"
  too_long       | "the flight would be over 12 hours long"
  same_time      | "the glider has a takeoff at the same time"
  two_takeoffs   | "more than one flight was open"
  two_landings   | "another landing could end the same flight"
  repeated       | "it may be a second report of the landing before"
  late_takeoff   | "it was reported before the takeoff was"
  another_pilot  | "the takeoff names another pilot"
  pairing_undone | "an entry has changed since a person paired it"
  takeoff_paired | "a person paired its takeoff with another landing"
}

// A glider is unaccounted for while it has a flight with no landing.
pub data Flight { takeoff: Movement, landing: Movement? }

// A landing that closes no flight, and waits for a person.
pub data Held { landing: Movement, doubt: Doubt }

pub data Outcome { flights: List<Flight> = [], held: List<Held> = [] }

// Matches the takeoffs and landings of one glider, which may be in any order.
pub fn match_up(movements: [Movement]) -> Outcome {
  // In a tie the takeoff comes first, so that a cable break leaves the flights around it alone.
  timeline = movements.sorted_by(movement => (movement.at, Int(movement.kind)))
  var outcome = Outcome {}
  for position, movement in timeline {
    match movement.kind {
      :takeoff =>
        outcome.flights.push(Flight { takeoff: movement, landing: landing_of(timeline, position) })
      :landing => if doubt_about(timeline, position) is some(doubt) {
        outcome.held.push(Held { landing: movement, doubt })
      }
    }
  }

  outcome
}

fn landing_of(timeline: [Movement], position: Size) -> Movement? {
  if timeline[position].paired_with is not none { return partner_of(timeline, timeline[position]) }
  next = try timeline.get(position + 1)
  if next.paired_with is not none { return none }
  if next.kind is :landing and doubt_about(timeline, position + 1) is none { next } else { none }
}

fn partner_of(timeline: [Movement], movement: Movement) -> Movement? {
  copy timeline.first_where(other => is_pair(movement, other) or is_pair(other, movement))
}

fn is_pair(takeoff: Movement, landing: Movement) -> Bool {
  takeoff.paired_with == landing.number and landing.paired_with == takeoff.number
}

// Returns none if a person has paired the landing at `position`, or if it certainly ends the flight
// that starts just before it.
fn doubt_about(timeline: [Movement], position: Size) -> Doubt? {
  landing = timeline[position]
  if landing.paired_with is not none {
    return if partner_of(timeline, landing) is none { :pairing_undone } else { none }
  }

  if landing.at - landing.reported > clock_tolerance { return :in_the_future }
  takeoff = timeline.get(position - 1) else return :no_takeoff
  if takeoff.kind is not :takeoff { return :no_takeoff }
  if landing.at == takeoff.at { return :same_time }
  if landing.at - takeoff.at > longest_flight { return :too_long }
  if takeoff.paired_with is not none { return :takeoff_paired }
  if takeoff.number > landing.number { return :late_takeoff }
  if names_differ(takeoff.pilot, landing.pilot) { return :another_pilot }

  if timeline.get(position - 2) is some(earlier) {
    gap = landing.at - earlier.at
    if earlier.kind is :takeoff and gap <= longest_flight { return :two_takeoffs }
    if earlier.kind is :landing and gap <= shortest_turnaround { return :repeated }
  }

  if timeline.get(position + 1) is some(later) {
    if later.kind is :landing and later.at - takeoff.at <= longest_flight { return :two_landings }
  }

  none
}

fn names_differ(first: Label?, second: Label?) -> Bool {
  first is some(one) and second is some(other) and not one.equals_no_case_ascii(other)
}
