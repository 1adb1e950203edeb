// The logbook in memory. Entries are numbered from 1, and are never changed or removed.
//
// permissions.stet says what a script may change, and changes.stet what each entry does.
part book/lemmas, book/outcome, book/restoring

import ./changes
import ./entries { Correction, Entry, Glider, Pairing, Withdrawal }
import ./flights { Flight, Kind, Movement, Movements, Outcome }
import ./gliders
import ./joins
import ./permissions { is_safe_for_a_script }
import ./refusals { Refusal }

// What the book would do with an entry.
pub type Review = fresh | repeat(Int) | refused(Refusal)

// Each program has its own ids, so two that both count from 1 don't collide.
data Identity { program: Text, id: Text }

fn identity(entry: Entry) -> Identity {
  Identity { program: entry.sender.program, id: entry.request.id }
}

pub type Book {
  pub readonly entries: List<Entry> = [],
  positions: Map<Identity, Size> = Map(),
  pub readonly movements: Movements = Map(),
}
  // An entry appears once.
  claim every i in 0..@entries.size {
    every j in 0..i { not has_same_id(@entries[i], @entries[j]) }
  }
  claim every i in 0..@entries.size { @positions.get(identity(@entries[i])) == i }
  claim every key, i in @positions { i < @entries.size and identity(@entries[i]) == key }
  claim every number, movement in @movements {
    1 <= number <= @entries.size and movement.number == number
  }
  // Joins aren't kept here, so each tow is still by itself.
  claim every number, movement in @movements {
    movement.kind is not :towed_takeoff(_)
      and (movement.kind is :tow(_)) == (@entries[number - 1].request.action is :tow(_))
      and if movement.kind is :tow(tow) { tow.number == number }
  }
  claim every number, movement in @movements {
    if movement.kind is :tow(tow) { tow.program == @entries[number - 1].sender.program }
  }
  // What's withdrawn never comes back.
  claim every entry in @entries {
    if entry.request.action is :withdraw(withdrawal) {
      withdrawal.entry <= @entries.size and not @movements.has(withdrawal.entry)
    }
  }
  // A takeoff, a tow or a landing stands until a person withdraws it, or a tow's own program does.
  claim every i in 0..@entries.size {
    match @entries[i].request.action {
      :takeoff(_) => @movements.get(i + 1)?.kind == Kind.takeoff or is_withdrawn(@entries, i + 1)
      :tow(_) => @movements.get(i + 1)?.kind is some(:tow(_)) or is_withdrawn(@entries, i + 1)
      :landing(_) => @movements.get(i + 1)?.kind == Kind.landing or is_withdrawn(@entries, i + 1)
      else => not @movements.has(i + 1)
    }
  }
  // Only a person pairs, even in a logbook that has been replayed.
  claim every number, movement in @movements {
    if movement.paired_with is some(other) { is_paired(@entries, number, other) }
  }
  // The harm: however it's corrected, a pair that stands is one glider's, and lands after it
  // starts.
  claim every _, one in @movements {
    every _, other in @movements {
      if flights.name_each_other(one, other) {
        one.glider == other.glider
          and one.is_launch() != other.is_launch()
          and (one.kind is :landing or one.at <= other.at)
      }
    }
  }

spec fn has_same_id(one: Entry, other: Entry) -> Bool {
  one.sender.program == other.sender.program and one.request.id == other.request.id
}

pub spec fn is_withdrawn(all: [Entry], number: Int) -> Bool {
  any entry in all {
    entry.request.action is :withdraw(withdrawal)
      and withdrawal.entry == number
      and (entry.sender.is_attended or is_own_tow(all, number, entry.sender.program))
  }
}

// Whether the entry with this number is a tow, and is stamped with this program's name.
spec fn is_own_tow(all: [Entry], number: Int, program: Str) -> Bool {
  all.get(number - 1) is some(entry)
    and entry.request.action is :tow(_)
    and entry.sender.program == program
}

spec fn is_paired(all: [Entry], one: Int, other: Int) -> Bool {
  any entry in all {
    entry.sender.is_attended
      and entry.request.action is :pair(Pairing { takeoff, landing })
      and ((takeoff == one and landing == other) or (takeoff == other and landing == one))
  }
}

pub fn Book.new() -> Book { Book {} }

pub fn Book.review(self, entry: Entry) -> Review {
  // A retry gets the first entry's number, and nothing else passes for a retry.
  claim every i in 0..@entries.size {
    if @entries[i].sender.program == entry.sender.program and @entries[i].request == entry.request {
      result is :repeat(number) and number == i + 1
    }
  }

  claim if result is :repeat(number) {
    1 <= number <= @entries.size
      and @entries[number - 1].sender.program == entry.sender.program
      and @entries[number - 1].request == entry.request
  }

  // A takeoff, a tow or a landing with a new id is never refused.
  claim if entry.request.action is :takeoff(_) | :tow(_) | :landing(_)
      and every earlier in @entries { not has_same_id(earlier, entry) } {
    result is :fresh
  }

  // A program may withdraw its own tow, unless that settles something that's for a person.
  claim if entry.request.action is :withdraw(withdrawal)
      and is_own_tow(@entries, withdrawal.entry, entry.sender.program)
      and @movements.get(withdrawal.entry) is some(tow)
      and (every earlier in @entries { not has_same_id(earlier, entry) })
      and is_safe_for_a_script(@movements, @movements_after(entry), tow.glider) {
    result is :fresh
  }

  if @positions.get(identity(entry)) is some(position) {
    if @entries[position].request == entry.request { return :repeat(position + 1) }
    return :refused(:id_taken(position + 1))
  }

  if objection(@movements, entry) is some(refusal) { return :refused(refusal) }
  if permissions.objection_to_effect(@movements, entry, @entries.size + 1) is some(refusal) {
    return :refused(refusal)
  }

  if entry.request.action is :pair(pairing)
      and gliders.flight_joined_by(@movements, pairing.takeoff) is some(flight) {
    return :refused(:joined_tow(flight))
  }

  :fresh
}

spec fn Book.movements_after(self, entry: Entry) -> Movements {
  changes.applied(@movements, entry, @entries.size + 1)
}

// Saved entries are held to these rules too, so a stricter one belongs in `review`.
fn objection(movements: Movements, entry: Entry) -> Refusal? {
  permissions.objection_to_action(movements, entry) else changes.objection(movements, entry)
}

// Returns the entry's number.
pub fn Book.add(edit self, take entry: Entry) -> Int {
  require @review(entry) is :fresh
  claim @entries == old @entries + [old entry] and result == @entries.size
  claim changes.has_effect(old entry, result, old @movements, @movements)

  // The harm: a script can't move anything to another glider or pair it, and all that it can make
  // vanish is a tow that it sent.
  claim if not (old entry).sender.is_attended {
    every number, was in old @movements {
      if @movements.get(number) is some(now) {
        now.is_launch() == was.is_launch()
          and now.glider == was.glider
          and (now.paired_with is none or now.paired_with == was.paired_with)
      } else {
        is_own_tow(old @entries, number, (old entry).sender.program)
      }
    }
  }

  // Nor can its correction or withdrawal join a tow to a takeoff, match a landing to a flight, or
  // take an open flight off the sheet.
  claim if (old entry).request.action is :correct(_) | :withdraw(_)
      and not (old entry).sender.is_attended {
    every glider: Glider { is_safe_for_a_script(old @movements, @movements, glider) }
  }

  spec before = self
  @append(entry)

  // The review tried this very change on one glider, and no other glider is touched.
  prove identical(@movements, before.movements_after(old entry))
  prove if (old entry).request.action is :correct(Correction { entry: number, .. })
        | :withdraw(Withdrawal { entry: number, .. })
      and not (old entry).sender.is_attended {
    before.movements.get(number) is some(changed)
      and is_safe_for_a_script(before.movements, @movements, changed.glider)
      and every glider: Glider {
        glider == changed.glider or is_untouched(before.movements, @movements, glider)
      }
  }

  prove every glider: Glider {
    if is_untouched(before.movements, @movements, glider) {
      is_safe_for_a_script(before.movements, @movements, glider)
    }
  } by {
    untouched_glider_is_safe(before.movements, @movements, glider)
  }

  @entries.size
}

fn Book.append(edit self, take entry: Entry) {
  require not @positions.has(identity(entry)) and objection(@movements, entry) is none

  @positions[identity(entry)] = @entries.size
  changes.apply(edit @movements, entry, @entries.size + 1)
  @entries.push(entry)
}
