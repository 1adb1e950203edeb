// The logbook in memory. Entries are numbered from 1, and are never changed or removed.
import ./changes
import ./entries { Correction, Entry, Glider, Pairing, Withdrawal }
import ./flights { Flight, Kind, Movement, Movements, Outcome }
import ./gliders
import ./joins
import ./permissions { is_safe_for_a_script }
import ./refusals { Refusal }

// What the book would do with an entry.
pub type Review = fresh | repeat(Int) | refused(Refusal)

// Each program has its own ids, so two that both count from 1 don't collide.
data Identity { program: Text, id: Text }

fn identity(entry: Entry) -> Identity {
  Identity { program: entry.sender.program, id: entry.request.id }
}

pub type Book {
  pub readonly entries: List<Entry> = [],
  positions: Map<Identity, Size> = Map(),
  pub readonly movements: Movements = Map(),
}
  // An entry appears once.
  claim every i in 0..@entries.size {
    every j in 0..i { not has_same_id(@entries[i], @entries[j]) }
  }
  claim every i in 0..@entries.size { @positions.get(identity(@entries[i])) == i }
  claim every key, i in @positions { i < @entries.size and identity(@entries[i]) == key }
  claim every number, movement in @movements {
    1 <= number <= @entries.size and movement.number == number
  }
  claim every number, movement in @movements {
    (movement.tow is not none) == (@entries[number - 1].request.action is :tow(_))
      and if movement.tow is some(tow) { tow.number == number and movement.kind is :takeoff }
  }
  claim every number, movement in @movements {
    if movement.tow is some(tow) { tow.program == @entries[number - 1].sender.program }
  }
  // What's withdrawn never comes back.
  claim every entry in @entries {
    if entry.request.action is :withdraw(withdrawal) {
      withdrawal.entry <= @entries.size and not @movements.has(withdrawal.entry)
    }
  }
  // A takeoff, a tow or a landing stands until a person withdraws it, or a tow's own program does.
  claim every i in 0..@entries.size {
    match @entries[i].request.action {
      :takeoff(_) | :tow(_) =>
        @movements.get(i + 1)?.kind == Kind.takeoff or is_withdrawn(@entries, i + 1)
      :landing(_) => @movements.get(i + 1)?.kind == Kind.landing or is_withdrawn(@entries, i + 1)
      else => not @movements.has(i + 1)
    }
  }
  // Only a person pairs, even in a logbook that has been replayed.
  claim every number, movement in @movements {
    if movement.paired_with is some(other) { is_paired(@entries, number, other) }
  }
  // The harm: however it's corrected, a pair that stands is one glider's, and lands after it
  // starts.
  claim every _, one in @movements {
    every _, other in @movements {
      if flights.name_each_other(one, other) {
        one.glider == other.glider
          and one.kind != other.kind
          and (one.kind is :landing or one.at <= other.at)
      }
    }
  }

spec fn has_same_id(one: Entry, other: Entry) -> Bool {
  one.sender.program == other.sender.program and one.request.id == other.request.id
}

pub spec fn is_withdrawn(all: [Entry], number: Int) -> Bool {
  any entry in all {
    entry.request.action is :withdraw(withdrawal)
      and withdrawal.entry == number
      and (entry.sender.is_attended or is_own_tow(all, number, entry.sender.program))
  }
}

// Whether the entry with this number is a tow, and is stamped with this program's name.
spec fn is_own_tow(all: [Entry], number: Int, program: Str) -> Bool {
  all.get(number - 1) is some(entry)
    and entry.request.action is :tow(_)
    and entry.sender.program == program
}

spec fn is_paired(all: [Entry], one: Int, other: Int) -> Bool {
  any entry in all {
    entry.sender.is_attended
      and entry.request.action is :pair(Pairing { takeoff, landing })
      and ((takeoff == one and landing == other) or (takeoff == other and landing == one))
  }
}

pub fn Book.new() -> Book { Book {} }

pub fn Book.review(self, entry: Entry) -> Review {
  // A retry gets the first entry's number, and nothing else passes for a retry.
  claim every i in 0..@entries.size {
    if @entries[i].sender.program == entry.sender.program and @entries[i].request == entry.request {
      result is :repeat(number) and number == i + 1
    }
  }

  claim if result is :repeat(number) {
    1 <= number <= @entries.size
      and @entries[number - 1].sender.program == entry.sender.program
      and @entries[number - 1].request == entry.request
  }

  // A takeoff, a tow or a landing with a new id is never refused.
  claim if entry.request.action is :takeoff(_) | :tow(_) | :landing(_)
      and every earlier in @entries { not has_same_id(earlier, entry) } {
    result is :fresh
  }

  // A program may withdraw its own tow, unless that settles something that's for a person.
  claim if entry.request.action is :withdraw(withdrawal)
      and is_own_tow(@entries, withdrawal.entry, entry.sender.program)
      and @movements.get(withdrawal.entry) is some(tow)
      and (every earlier in @entries { not has_same_id(earlier, entry) })
      and is_safe_for_a_script(@movements, @movements_after(entry), tow.glider) {
    result is :fresh
  }

  if @positions.get(identity(entry)) is some(position) {
    if @entries[position].request == entry.request { return :repeat(position + 1) }
    return :refused(:id_taken(position + 1))
  }

  if objection(@movements, entry) is some(refusal) { return :refused(refusal) }
  if permissions.objection_to_effect(@movements, entry, @entries.size + 1) is some(refusal) {
    return :refused(refusal)
  }

  if entry.request.action is :pair(pairing)
      and gliders.flight_joined_by(@movements, pairing.takeoff) is some(flight) {
    return :refused(:joined_tow(flight))
  }

  :fresh
}

spec fn Book.movements_after(self, entry: Entry) -> Movements {
  changes.applied(@movements, entry, @entries.size + 1)
}

// Saved entries are held to these rules too, so a stricter one belongs in `review`.
fn objection(movements: Movements, entry: Entry) -> Refusal? {
  permissions.objection_to_action(movements, entry) else changes.objection(movements, entry)
}

spec fn is_untouched(before: Movements, after: Movements, glider: Glider) -> Bool {
  every number: Int {
    after.get(number) == before.get(number)
      or (after.get(number)?.glider != glider and before.get(number)?.glider != glider)
  }
}

// A withdrawal reorders the other gliders' movements, but that changes nothing for them.
proof fn untouched_glider_is_safe(before: Movements, after: Movements, glider: Glider) {
  require every number, movement in before { movement.number == number }
  require every number, movement in after { movement.number == number }
  require is_untouched(before, after, glider)
  claim is_safe_for_a_script(before, after, glider)

  was = before.values().filter(movement => movement.glider == glider)
  now = after.values().filter(movement => movement.glider == glider)

  // Each is still under its own number. These steps make the proof quick and steady.
  prove every movement in was { after.get(movement.number) == movement }
  prove every movement in now { before.get(movement.number) == movement }
  joins.order_is_ignored(was, now)
  joins.keeps_numbers_distinct(was)
  joins.keeps_numbers_distinct(now)
  flights.order_is_ignored(joins.folded(was), joins.folded(now))
}

// Returns the entry's number.
pub fn Book.add(edit self, take entry: Entry) -> Int {
  require @review(entry) is :fresh
  claim @entries == old @entries + [old entry] and result == @entries.size
  claim changes.has_effect(old entry, result, old @movements, @movements)

  // The harm: a script can't move anything to another glider or pair it, and all that it can make
  // vanish is a tow that it sent.
  claim if not (old entry).sender.is_attended {
    every number, was in old @movements {
      if @movements.get(number) is some(now) {
        now.kind == was.kind
          and now.glider == was.glider
          and (now.paired_with is none or now.paired_with == was.paired_with)
      } else {
        is_own_tow(old @entries, number, (old entry).sender.program)
      }
    }
  }

  // Nor can its correction or withdrawal join a tow to a takeoff, match a landing to a flight, or
  // take an open flight off the sheet.
  claim if (old entry).request.action is :correct(_) | :withdraw(_)
      and not (old entry).sender.is_attended {
    every glider: Glider { is_safe_for_a_script(old @movements, @movements, glider) }
  }

  spec before = self
  @append(entry)

  // The review tried this very change on one glider, and no other glider is touched.
  prove identical(@movements, before.movements_after(old entry))
  prove if (old entry).request.action is :correct(Correction { entry: number, .. })
        | :withdraw(Withdrawal { entry: number, .. })
      and not (old entry).sender.is_attended {
    before.movements.get(number) is some(changed)
      and is_safe_for_a_script(before.movements, @movements, changed.glider)
      and every glider: Glider {
        glider == changed.glider or is_untouched(before.movements, @movements, glider)
      }
  }

  prove every glider: Glider {
    if is_untouched(before.movements, @movements, glider) {
      is_safe_for_a_script(before.movements, @movements, glider)
    }
  } by {
    untouched_glider_is_safe(before.movements, @movements, glider)
  }

  @entries.size
}

// What some version of the daemon may have acknowledged. This can grow, but must never shrink.
spec fn Book.could_have_taken(self, entry: Entry) -> Bool {
  is_person = entry.sender.is_attended
  (every earlier in @entries { not has_same_id(earlier, entry) }) and match entry.request.action {
    :takeoff(_) | :tow(_) | :landing(_) => true
    :correct(change) => @movements.has(change.entry)
      and ((change.tug is none and change.height is none)
        or @movements[change.entry].tow is not none)
      and if change.glider is none {
        change.at is not none
          or change.pilot is not none
          or change.tug is not none
          or change.height is not none
      } else {
        is_person
      }
    :withdraw(withdrawal) => @movements.has(withdrawal.entry)
      and (is_person or is_own_tow(@entries, withdrawal.entry, entry.sender.program))
    :pair(pairing) => is_person
      and @movements.get(pairing.takeoff) is some(takeoff)
      and @movements.get(pairing.landing) is some(landing)
      and takeoff.kind is :takeoff
      and landing.kind is :landing
      and takeoff.glider == landing.glider
      and takeoff.at <= landing.at
      and landing.at - entry.received <= 2m
  }
}

// Puts back a saved entry, or returns false if no version of the daemon could have saved it.
// Earlier ones let a script's correction make a match, and what they acknowledged has to stay.
pub fn Book.restore(edit self, take entry: Entry) -> Bool {
  claim result == (old self).could_have_taken(old entry)
  claim result
    == ((old self).review(old entry) is :fresh
      | :refused(:makes_a_join | :makes_a_match | :drops_an_open_flight | :joined_tow(_)))
  claim @entries == if result { old @entries + [old entry] } else { old @entries }

  if @positions.has(identity(entry)) or objection(@movements, entry) is not none { return false }
  @append(entry)
  true
}

fn Book.append(edit self, take entry: Entry) {
  require not @positions.has(identity(entry)) and objection(@movements, entry) is none

  @positions[identity(entry)] = @entries.size
  changes.apply(edit @movements, entry, @entries.size + 1)
  @entries.push(entry)
}

// One glider's flights, and its landings that wait for a person.
pub fn Book.outcome_for(self, glider: Glider) -> Outcome {
  claim every flight in result.flights {
    if flight.landing is some(landing) {
      flight.takeoff.glider == glider
        and @joined(glider).has(flight.takeoff)
        and @movements.get(landing.number) == landing
        and @is_match(flight.takeoff, landing)
    }
  }

  proof each_glider_has_its_own(self, glider)
  gliders.outcome(@movements, glider)
}

pub spec fn Book.movements_of(self, glider: Glider) -> [Movement] {
  @movements.values().filter(movement => movement.glider == glider)
}

pub spec fn Book.joined(self, glider: Glider) -> [Movement] { joins.folded(@movements_of(glider)) }

// Whether this landing ends that takeoff's flight, going by all that's known of the glider.
pub spec fn Book.is_match(self, takeoff: Movement, landing: Movement) -> Bool {
  takeoff.glider == landing.glider
    and flights.ends_flight(@joined(takeoff.glider), takeoff, landing)
}

// The same for every glider.
pub fn Book.outcome(self) -> Outcome {
  // Every takeoff and every tow that stands is in a flight.
  claim every _, takeoff in @movements {
    if takeoff.kind is :takeoff {
      any flight in result.flights { flight.takeoff.stands_for(takeoff.number) }
    }
  }

  // The harm: a tow is in no second flight, and no landing before it closes its own.
  claim every one in result.flights {
    every other in result.flights {
      if one.takeoff.tow is some(tow) and other.takeoff.tow?.number == tow.number {
        one.takeoff == other.takeoff
      }
    }
  }

  claim every flight in result.flights {
    if flight.takeoff.tow is some(kept) {
      @movements.get(kept.number) is some(tow)
        and tow.tow == kept
        and tow.glider == flight.takeoff.glider
        and if flight.landing is some(landing) { landing.at >= tow.at }
    }
  }

  // Nor is a withdrawn tow in any flight, where the treasurer's list would find it.
  claim every entry in @entries {
    if entry.request.action is :withdraw(withdrawal) {
      every flight in result.flights { flight.takeoff.tow?.number != withdrawal.entry }
    }
  }

  // Every landing that stands is held or closes a flight, and it's only held if it ends none.
  claim every _, landing in @movements {
    if landing.kind is :landing {
      (any held in result.held { held.landing == landing })
        or any flight in result.flights { flight.landing?.number == landing.number }
    }
  }

  claim every held in result.held {
    every takeoff in @joined(held.landing.glider) { not @is_match(takeoff, held.landing) }
  }

  // A flight is closed by the landing that ends it, and is open if there's none.
  claim every flight in result.flights {
    every _, landing in @movements {
      (flight.landing == landing) == @is_match(flight.takeoff, landing)
    }
  }

  // Nothing is made up.
  claim every flight in result.flights {
    flight.takeoff.kind is :takeoff
      and @joined(flight.takeoff.glider).has(flight.takeoff)
      and if flight.landing is some(landing) { @movements.get(landing.number) == landing }
  }

  claim every held in result.held {
    held.landing.kind is :landing and @movements.get(held.landing.number) == held.landing
  }

  // The harm: one glider's landing never marks another as home.
  claim every flight in result.flights {
    if flight.landing is some(landing) { landing.glider == flight.takeoff.glider }
  }

  // The flights are those that each glider has by itself.
  claim every flight in result.flights {
    gliders.outcome(@movements, flight.takeoff.glider).flights.has(flight)
  }

  claim every glider: Glider {
    every flight in gliders.outcome(@movements, glider).flights { result.flights.has(flight) }
  }

  // So are the held landings.
  claim every held in result.held {
    gliders.outcome(@movements, held.landing.glider).held.has(held)
  }

  claim every glider: Glider {
    every held in gliders.outcome(@movements, glider).held { result.held.has(held) }
  }

  var all = Outcome {}
  by_glider = @movements.values().group_by(movement => movement.glider)
  prove every _, movement in @movements { by_glider[movement.glider].has(movement) }
  for _, movements in by_glider {
    invariant every flight in all.flights {
      gliders.outcome(@movements, flight.takeoff.glider).flights.has(flight)
    }

    invariant every glider: Glider {
      _rest.has(glider)
        or every flight in gliders.outcome(@movements, glider).flights { all.flights.has(flight) }
    }

    invariant every held in all.held {
      gliders.outcome(@movements, held.landing.glider).held.has(held)
    }

    invariant every glider: Glider {
      _rest.has(glider)
        or every held in gliders.outcome(@movements, glider).held { all.held.has(held) }
    }

    outcome = flights.match_up(joins.fold_in(movements))
    all.flights.extend(outcome.flights)
    all.held.extend(outcome.held)
  }

  prove every glider: Glider { flights.has_distinct_numbers(@joined(glider)) } by {
    each_glider_has_its_own(self, glider)
  }

  prove every glider: Glider {
    every movement in @joined(glider) { is_from(self, glider, movement) }
  } by {
    each_glider_has_its_own(self, glider)
  }

  prove every _, movement in @movements { is_kept(self, movement) } by {
    each_is_kept(self, movement)
  }

  prove every flight in all.flights { is_sound(self, flight) } by {
    each_flight_is_sound(self, flight)
  }

  prove every glider: Glider { has_each_tow_once(@joined(glider)) } by {
    each_glider_has_its_own(self, glider)
  }

  prove every _, takeoff in @movements {
    if takeoff.kind is :takeoff {
      any flight in gliders.outcome(@movements, takeoff.glider).flights {
        flight.takeoff.stands_for(takeoff.number)
      }
    }
  }

  prove every _, landing in @movements {
    if landing.kind is :landing {
      own = gliders.outcome(@movements, landing.glider)
      (any held in own.held { held.landing == landing })
        or any flight in own.flights { flight.landing?.number == landing.number }
    }
  }

  all
}

// Whether a movement in `Book.joined` has its entry's time and pairing, and a landing is unchanged.
spec fn is_from(logbook: Book, glider: Glider, now: Movement) -> Bool {
  now.glider == glider
    and logbook.movements.get(now.number) is some(was)
    and (was.kind, was.glider, was.at, was.paired_with)
      == (now.kind, now.glider, now.at, now.paired_with)
    and (now.kind is :takeoff or now == was)
}

spec fn is_kept(logbook: Book, was: Movement) -> Bool {
  own = logbook.joined(was.glider)
  if was.kind is :landing {
    own.has(was)
  } else {
    any now in own { now.kind is :takeoff and now.stands_for(was.number) }
  }
}

spec fn has_each_tow_once(joined: [Movement]) -> Bool {
  every one in joined {
    every other in joined {
      if one.tow is some(tow) and other.stands_for(tow.number) { one == other }
    }
  }
}

spec fn is_sound(logbook: Book, flight: Flight) -> Bool {
  if flight.takeoff.tow is some(kept) {
    logbook.movements.get(kept.number) is some(tow)
      and tow.tow == kept
      and tow.glider == flight.takeoff.glider
      and if flight.landing is some(landing) { landing.at >= tow.at }
  }
}

proof fn has_its_entries(logbook: Book, glider: Glider) {
  claim joins.are_entries(logbook.movements_of(glider))
  claim every movement in logbook.movements_of(glider) {
    movement.glider == glider and logbook.movements.get(movement.number) == movement
  }
}

proof fn each_glider_has_its_own(logbook: Book, glider: Glider) {
  claim flights.has_distinct_numbers(logbook.joined(glider))
  claim every movement in logbook.joined(glider) { is_from(logbook, glider, movement) }
  claim has_each_tow_once(logbook.joined(glider))

  joins.keeps_numbers_distinct(logbook.movements_of(glider))
  joins.makes_nothing_up(logbook.movements_of(glider))
  joins.hides_no_launch(logbook.movements_of(glider))
}

proof fn each_is_kept(logbook: Book, movement: Movement) {
  require logbook.movements.get(movement.number) == movement
  claim is_kept(logbook, movement)

  joins.loses_nothing(logbook.movements_of(movement.glider))
}

proof fn each_flight_is_sound(logbook: Book, flight: Flight) {
  require logbook.joined(flight.takeoff.glider).has(flight.takeoff)
  require if flight.landing is some(landing) {
    logbook.joined(flight.takeoff.glider).has(landing)
      and flights.ends_flight(logbook.joined(flight.takeoff.glider), flight.takeoff, landing)
  }

  claim is_sound(logbook, flight)

  glider = flight.takeoff.glider
  has_its_entries(logbook, glider)
  each_glider_has_its_own(logbook, glider)
  joins.hides_no_launch(logbook.movements_of(glider))
  prove if flight.landing is some(landing) {
    landing.at >= flight.takeoff.at and logbook.movements_of(glider).has(landing)
  }
}

pub proof fn no_glider_gains_a_match(before: Book, after: Book) {
  claim if every glider: Glider {
    flights.has_no_new_match(
      gliders.outcome(before.movements, glider),
      gliders.outcome(after.movements, glider),
    )
  } {
    flights.has_no_new_match(before.outcome(), after.outcome())
  }
}

pub proof fn no_glider_loses_an_open_flight(before: Book, after: Book) {
  claim if every glider: Glider {
    flights.keeps_open_flights(
      gliders.outcome(before.movements, glider),
      gliders.outcome(after.movements, glider),
    )
  } {
    flights.keeps_open_flights(before.outcome(), after.outcome())
  }
}
