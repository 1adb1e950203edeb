// Why the book turns an entry down, and how its sender is told.
import ./entries { Action }

pub type Refusal =
  | id_taken(Int)
  | no_such_movement(Int)
  | nothing_to_change
  | not_a_tow(Int)
  | needs_a_person
  | makes_a_join
  | makes_a_match
  | drops_an_open_flight
  | joined_tow(flight: Int)
  | impossible_pair(Mismatch)

pub table Mismatch | reason: Str {
  wrong_kinds      | "a pair is a takeoff and then a landing"
  two_gliders      | "those are two different gliders, so correct the wrong one first"
  backward         | "that landing is earlier than that takeoff"
  in_the_future    | "that landing's time hasn't come yet"
}

// `action` is what was refused.
pub fn Refusal.reason(self, action: Action) -> Text {
  for_a_person = if action is :withdraw(_) {
    "a person has to withdraw this tow, since that"
  } else {
    "a person has to make this correction, since it"
  }

  match self {
    :id_taken(number) => "this program already used that id for entry {number}, which differs"
    :no_such_movement(number) =>
      "entry {number} isn't a takeoff, a tow or a landing, or was withdrawn"
    :nothing_to_change => "a correction needs a glider, a time or a pilot, or a tow's tug or height"
    :not_a_tow(number) => "entry {number} isn't a tow, so it has no tug or height"
    :needs_a_person => "only an attended program may pair, change the glider, "
      + "or withdraw a takeoff, a landing or another program's tow"
    :makes_a_join => "{for_a_person} would join a tow to a takeoff"
    :joined_tow(flight) => "that tow is part of flight {flight}, so pair that flight instead"
    :makes_a_match => "{for_a_person} would close a flight"
    :drops_an_open_flight =>
      "a person has to withdraw this tow, since it's a flight of its own and has no landing"
    :impossible_pair(mismatch) => mismatch.reason
  }
}
