// Takes saved entries back into the book, when the logbook is read from its files.
part of book

// What some version of the daemon may have acknowledged. This can grow, but must never shrink.
spec fn Book.could_have_taken(self, entry: Entry) -> Bool {
  is_person = entry.sender.is_attended
  (every earlier in @entries { not has_same_id(earlier, entry) }) and match entry.request.action {
    :takeoff(_) | :tow(_) | :landing(_) => true
    :correct(change) => @movements.has(change.entry)
      and ((change.tug is none and change.height is none)
        or @movements[change.entry].kind is :tow(_))
      and if change.glider is none {
        change.at is not none
          or change.pilot is not none
          or change.tug is not none
          or change.height is not none
      } else {
        is_person
      }
    :withdraw(withdrawal) => @movements.has(withdrawal.entry)
      and (is_person or is_own_tow(@entries, withdrawal.entry, entry.sender.program))
    :pair(pairing) => is_person
      and @movements.get(pairing.takeoff) is some(takeoff)
      and @movements.get(pairing.landing) is some(landing)
      and takeoff.is_launch()
      and landing.kind is :landing
      and takeoff.glider == landing.glider
      and takeoff.at <= landing.at
      and landing.at - entry.received <= 2m
  }
}

// Puts back a saved entry, or returns false if no version of the daemon could have saved it.
// Earlier ones let a script's correction make a match, and what they acknowledged has to stay.
pub fn Book.restore(edit self, take entry: Entry) -> Bool {
  claim result == (old self).could_have_taken(old entry)
  claim result
    == ((old self).review(old entry) is :fresh
      | :refused(:makes_a_join | :makes_a_match | :drops_an_open_flight | :joined_tow(_)))
  claim @entries == if result { old @entries + [old entry] } else { old @entries }

  if @positions.has(identity(entry)) or objection(@movements, entry) is not none { return false }
  @append(entry)
  true
}
