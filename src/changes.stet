// What each kind of entry does to the movements, and which changes are impossible.
import ./entries { Correction, Entry, Pairing, Report }
import ./flights { Aerotow, Kind, Movement, Movements }
import ./pilots
import ./refusals { Mismatch, Refusal }

// Objects to a change that not even a person can make. A takeoff, a tow or a landing is never
// refused, however odd it looks. It goes on the sheet.
pub fn objection(movements: Movements, entry: Entry) -> Refusal? {
  match entry.request.action {
    :takeoff(_) | :tow(_) | :landing(_) => none
    :correct(Correction { glider: none, at: none, pilot: none, tug: none, height: none, .. }) =>
      :nothing_to_change
    :correct(Correction { entry: number, tug: none, height: none, .. }) =>
      missing(movements, number)
    :correct(Correction { entry: number, .. }) => {
      movement = movements.get(number) else return :no_such_movement(number)
      if movement.kind is not :tow(_) { :not_a_tow(number) } else { none }
    }
    :withdraw(withdrawal) => missing(movements, withdrawal.entry)
    :pair(pairing) => {
      takeoff = movements.get(pairing.takeoff) else return :no_such_movement(pairing.takeoff)
      landing = movements.get(pairing.landing) else return :no_such_movement(pairing.landing)
      :impossible_pair(try mismatch(takeoff, landing, entry.received))
    }
  }
}

// A person may overrule a doubt, but not pair what can't be one flight.
fn mismatch(takeoff: Movement, landing: Movement, now: Moment) -> Mismatch? {
  if not takeoff.is_launch() or landing.kind is not :landing { return :wrong_kinds }
  if takeoff.glider != landing.glider { return :two_gliders }
  if landing.at < takeoff.at { return :backward }
  if landing.at - now > flights.clock_tolerance { return :in_the_future }
  none
}

fn missing(movements: Movements, number: Int) -> Refusal? {
  if movements.has(number) { none } else { :no_such_movement(number) }
}

// `number` is the entry's own.
pub fn apply(edit movements: Movements, entry: Entry, number: Int) {
  match entry.request.action {
    :takeoff(report) => movements[number] = movement_of(:takeoff, report, entry, number)
    :landing(report) => movements[number] = movement_of(:landing, report, entry, number)
    :tow(tow) => {
      aerotow = Aerotow { number, program: entry.sender.program, tug: tow.tug, height: tow.height }
      movements[number] = movement_of(:tow(aerotow), tow.report(), entry, number)
    }
    :correct(correction) => correct(edit movements[correction.entry], correction, entry.received)
    :withdraw(withdrawal) => _ = movements.swap_remove(withdrawal.entry)
    :pair(Pairing { takeoff, landing }) => {
      movements[takeoff].paired_with = landing
      movements[landing].paired_with = takeoff
    }
  }
}

// What the movements would be after `apply`.
pub fn applied(take movements: Movements, entry: Entry, number: Int) -> Movements {
  apply(edit movements, entry, number)
  movements
}

fn movement_of(take kind: Kind, report: Report, entry: Entry, number: Int) -> Movement {
  Movement {
    number,
    program: entry.sender.program,
    kind,
    glider: report.glider,
    at: report.at,
    pilot: report.pilot.map(name => pilots.named(name)),
    reported: entry.received,
  }
}

fn correct(edit movement: Movement, correction: Correction, received: Moment) {
  if correction is not Correction { glider: none, at: none, pilot: none, .. } {
    movement.paired_with = none  // The person who paired it was looking at something else.
  }

  if correction.glider is some(glider) { movement.glider = glider }
  if correction.pilot is some(name) { movement.pilot = pilots.named(name) }
  if correction.at is some(time) {
    movement.at = time
    movement.reported = received
  }

  if edit movement.kind is :tow(tow) {
    if correction.tug is some(tug) { tow.tug = tug }
    if correction.height is some(height) { tow.height = height }
  }
}

// Whether the entry with this number does what it says, and nothing else.
pub spec fn has_effect(entry: Entry, number: Int, before: Movements, after: Movements) -> Bool {
  match entry.request.action {
    :takeoff(report) | :landing(report) => after.get(number) is some(now)
      and (if entry.request.action is :takeoff(_) {
        now.kind is :takeoff
      } else {
        now.kind is :landing
      })
      and (now.glider, now.at, now.pilot?.name) == (report.glider, report.at, report.pilot)
      and (now.program, now.reported) == (entry.sender.program, entry.received)
      and now.paired_with is none
      and differs_only_at(before, after, number, number)
    :tow(tow) => after.get(number) is some(now)
      and (now.glider, now.at, now.pilot?.name) == (tow.glider, tow.at, tow.pilot)
      and (now.program, now.reported) == (entry.sender.program, entry.received)
      and now.paired_with is none
      and now.kind is :tow(kept)
      and (kept.number, kept.program) == (number, entry.sender.program)
      and (kept.tug, kept.height) == (tow.tug, tow.height)
      and differs_only_at(before, after, number, number)
    :correct(correction) => before.get(correction.entry) is some(was)
      and after.get(correction.entry) is some(now)
      and (correction.pilot is none or now.pilot?.name == correction.pilot)
      and now == Movement {
        ..was,
        glider: correction.glider else was.glider,
        at: correction.at else was.at,
        pilot: if correction.pilot is none { was.pilot } else { now.pilot },
        reported: if correction.at is none { was.reported } else { entry.received },
        paired_with: if correction.glider is none
            and correction.at is none
            and correction.pilot is none {
          was.paired_with
        } else {
          none
        },
        kind: if was.kind is :tow(tow) {
          :tow(Aerotow {
            ..tow,
            tug: correction.tug else tow.tug,
            height: correction.height else tow.height,
          })
        } else {
          was.kind
        },
      }
      and differs_only_at(before, after, correction.entry, correction.entry)
    :withdraw(withdrawal) => not after.has(withdrawal.entry)
      and differs_only_at(before, after, withdrawal.entry, withdrawal.entry)
    :pair(Pairing { takeoff, landing }) => before.get(takeoff) is some(start)
      and before.get(landing) is some(end)
      and after.get(takeoff) == Movement { ..start, paired_with: landing }
      and after.get(landing) == Movement { ..end, paired_with: takeoff }
      and differs_only_at(before, after, takeoff, landing)
  }
}

spec fn differs_only_at(before: Movements, after: Movements, one: Int, other: Int) -> Bool {
  every number: Int {
    number == one or number == other or after.get(number) == before.get(number)
  }
}
