// What a script may change. A script is any program that isn't attended. One that's attended stands
// for a person, and nothing here holds it back.
//
// A script may send any takeoff, tow or landing. It may also correct anything but a glider, and
// withdraw a tow that it sent, unless that would make a join, close a flight or drop an open one.
import ./changes
import ./entries { Correction, Entry, Glider, Withdrawal }
import ./flights { Movements }
import ./gliders
import ./joins
import ./refusals { Refusal }

// Objects to what a script may never ask for. Each of these can take a glider off the list of those
// that are missing, with no certain landing.
pub fn objection_to_action(movements: Movements, entry: Entry) -> Refusal? {
  if entry.sender.is_attended { return none }

  needs_a_person = match entry.request.action {
    :takeoff(_) | :tow(_) | :landing(_) => false
    :correct(correction) => correction.glider is not none
    :withdraw(withdrawal) => movements.get(withdrawal.entry) is some(movement)
      and not (movement.kind is :tow(tow) and tow.program == entry.sender.program)
    :pair(_) => true
  }

  if needs_a_person { :needs_a_person } else { none }
}

// Tries a script's correction or withdrawal, and objects to what it would do to the flights. The
// change has to be a possible one, and `number` is what the entry would get.
pub fn objection_to_effect(movements: Movements, entry: Entry, number: Int) -> Refusal? {
  if entry.sender.is_attended { return none }

  match entry.request.action {
    :correct(Correction { entry: target, .. }) | :withdraw(Withdrawal { entry: target, .. }) =>
      objection_to_difference(
        movements,
        changes.applied(movements, entry, number),
        movements[target].glider,
      )
    :takeoff(_) | :tow(_) | :landing(_) | :pair(_) => none
  }
}

// The difference needn't be in the changed entry's own flight, so this goes over all of its
// glider's movements again.
fn objection_to_difference(before: Movements, after: Movements, glider: Glider) -> Refusal? {
  claim if result is some(refusal) {
    refusal is :makes_a_join | :makes_a_match | :drops_an_open_flight
  }

  claim (result is none) == is_safe_for_a_script(before, after, glider)

  joined_before = gliders.joined(before, glider)
  joined_after = gliders.joined(after, glider)
  if joins.gains_a_join(joined_before, joined_after) { return :makes_a_join }

  was = flights.match_up(joined_before)
  now = flights.match_up(joined_after)
  if flights.gains_a_match(was, now) { return :makes_a_match }
  if flights.loses_an_open_flight(was, now) { return :drops_an_open_flight }
  none
}

// Whether the glider has no new join and no new match, and each of its open flights is still open.
pub spec fn is_safe_for_a_script(before: Movements, after: Movements, glider: Glider) -> Bool {
  opaque
  joins.has_no_new_join(gliders.joined(before, glider), gliders.joined(after, glider))
    and flights.has_no_new_match(gliders.outcome(before, glider), gliders.outcome(after, glider))
    and flights.keeps_open_flights(gliders.outcome(before, glider), gliders.outcome(after, glider))
}
