// Answers one request from a program whose ancestry has been confirmed.
import error
import json
import server/wal
import ./book { Book }
import ./entries { Action, Entry, Request, Sender }
import ./journal { Journal }
import ./protocol { Recorded, Reply, State, Why }
import ./refusals { Refusal }

pub fn answer(edit logbook: Journal, sender: Sender, line: [u8]) -> Reply {
  // Nothing is acknowledged unless the journal has it.
  claim if result is :recorded(_) { Journal.record returned _ }
  claim before Journal.record(_, entry) { entry.sender == sender }

  // An entry is what the line says, and has the time that it came in. That time is all that shows
  // a landing to be dated ahead.
  claim before Journal.record(_, entry) {
    json.decode_strict<Request>(line) returned entry.request and Clock.now returned entry.received
  }

  // A sender is never told to give up on an entry that the log was asked to keep.
  claim if result is :refused(_) { wal.BlockingLog.append never called }

  // The reply has the journal's number, and only says "landed" if the sheet would agree.
  claim if result is :recorded(recorded) {
    any Journal.record(_, entry) returned receipt {
      recorded.entry == receipt.number
        and (recorded.state is not :landed
          or has_landed(logbook.book, subject(entry.request.action, receipt.number)))
    }
  }

  request = json.decode_strict<Request>(line) catch e {
    return :refused(Why { reason: "the request can't be read: {e}" })
  }

  receipt = logbook.record(Entry { sender, received: Clock.now(), request }) catch e {
    return match e {
      Refusal(refusal) => :refused(Why { reason: refusal.reason(request.action) })
      error.Error(cause) => :try_again(Why {
        reason: "the logbook can't be written (see the daemon's log): {cause.detail()}",
      })
    }
  }

  (state, message) = describe(logbook.book, subject(request.action, receipt.number))
  :recorded(Recorded {
    entry: receipt.number,
    program: sender.program,
    is_repeat: receipt.is_repeat,
    state,
    message,
  })
}

// The number of the takeoff, the tow or the landing that an entry is about.
fn subject(action: Action, own_number: Int) -> Int {
  match action {
    :takeoff(_) | :tow(_) | :landing(_) => own_number
    :correct(correction) => correction.entry
    :withdraw(withdrawal) => withdrawal.entry
    :pair(pairing) => pairing.landing
  }
}

// Whether the takeoff, the tow or the landing with this number is part of a closed flight.
spec fn has_landed(logbook: Book, number: Int) -> Bool {
  logbook.movements.get(number) is some(own) and any takeoff in logbook.joined(own.glider) {
    any _, landing in logbook.movements {
      logbook.is_match(takeoff, landing)
        and (takeoff.stands_for(number) or landing.number == number)
    }
  }
}

fn describe(logbook: Book, number: Int) -> (State, Text) {
  claim if result.0 is :landed { has_landed(logbook, number) }

  movement = logbook.movements.get(number) else return (:withdrawn, "entry {number} is withdrawn")
  glider = movement.glider
  outcome = logbook.outcome_for(glider)
  if outcome.held.first_where(held => held.landing.number == number) is some(held) {
    return (:held, "{glider}'s landing is HELD for a person to check: {held.doubt.reason}")
  }

  flight = outcome.flights.first_where(flight => {
    flight.takeoff.stands_for(number) or flight.landing?.number == number
  }) else panic("a movement that isn't held is part of a flight")

  others = outcome.flights.count(other => other.landing is none and other != flight)
  warning = if others == 0 {
    ""
  } else {
    ", and it has {others.with_noun("other flight", "other flights")} open"
  }

  if flight.landing is none {
    (:open, "{glider}'s flight {flight.takeoff.number} is open{warning}")
  } else {
    (:landed, "{glider}'s flight {flight.takeoff.number} has landed{warning}")
  }
}
