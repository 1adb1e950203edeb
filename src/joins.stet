// Decides which tow and which takeoff are two reports of one launch.
//
// Like matches, joins aren't saved, so a later entry can make or undo one.
import unicode
import ./flights { Movement }

const widest_gap = 3m

// Whether they could be one launch, in terms of all of the glider's movements.
spec fn is_fit(all: [Movement], takeoff: Movement, tow: Movement) -> Bool {
  takeoff.kind is :takeoff
    and takeoff.tow is none
    and tow.kind is :takeoff
    and tow.tow is not none
    and takeoff.at - tow.at <= 3m
    and tow.at - takeoff.at <= 3m
    and tow.paired_with is none
    and (if takeoff.pilot is some(one) and tow.pilot is some(other) {
      unicode.equals_no_case(one, other)
    })
    and every other in all {
      other.kind is :takeoff
        or (other.at < takeoff.at and other.at < tow.at)
        or (other.at > takeoff.at and other.at > tow.at)
    }
}

// The whole rule: they fit each other, and neither fits any other.
pub spec fn is_join(all: [Movement], takeoff: Movement, tow: Movement) -> Bool {
  is_fit(all, takeoff, tow) and every other in all {
    (other == tow or not is_fit(all, takeoff, other))
      and (other == takeoff or not is_fit(all, other, tow))
  }
}

// One glider's movements by kind, each in order of time, so that a season's can be joined quickly.
data Timelines { takeoffs: List<Movement>, tows: List<Movement>, landings: List<Movement> }

// Returns one glider's movements, with each joined tow folded into its takeoff.
pub fn fold_in(take movements: List<Movement>) -> List<Movement> {
  if movements.all(movement => movement.tow is none) { return movements }

  in_order = movements.sorted_by(movement => movement.at)
  timelines = Timelines {
    takeoffs: in_order.filter(movement => movement.kind is :takeoff and movement.tow is none),
    tows: in_order.filter(movement => movement.kind is :takeoff and movement.tow is not none),
    landings: in_order.filter(movement => movement.kind is :landing),
  }

  movements.filter_map(movement => {
    other = timelines.partner_of(movement) else return movement
    if movement.tow is not none { return none }
    Movement { ..movement, pilot: movement.pilot else other.pilot, tow: other.tow }
  })
}

// The tow that a takeoff joins, or the takeoff that a tow joins.
fn Timelines.partner_of(self, movement: Movement) -> read Movement? {
  if movement.kind is :landing { return none }
  other = try @only_fit(movement)
  if @only_fit(other) is none { none } else { other }
}

fn Timelines.only_fit(self, launch: Movement) -> read Movement? {
  others = if launch.tow is none { @tows[..] } else { @takeoffs[..] }
  near = between(others, launch.at - widest_gap, launch.at + widest_gap)
  first = try near.first_where(other => @fits(launch, other))
  if near.any(other => other != first and @fits(launch, other)) { none } else { first }
}

// For a takeoff and a tow that are near enough in time, in either order.
fn Timelines.fits(self, one: Movement, other: Movement) -> Bool {
  (takeoff, tow) = if one.tow is none { (one, other) } else { (other, one) }
  if tow.paired_with is not none { return false }
  if takeoff.pilot is some(first) and tow.pilot is some(second) {
    if not unicode.equals_no_case(first, second) { return false }
  }

  between(@landings, min(one.at, other.at), max(one.at, other.at)).is_empty()
}

// Both ends are included.
fn between(timeline: [Movement], from: Moment, to: Moment) -> [Movement] {
  rest = timeline[timeline.partition_point(movement => movement.at < from)..]
  rest[..rest.partition_point(movement => movement.at <= to)]
}

// Whether each tow that's folded into a takeoff in `after` was folded into the same one in
// `before`.
pub spec fn has_no_new_join(before: [Movement], after: [Movement]) -> Bool {
  every now in after {
    if now.tow is some(tow) and tow.number != now.number {
      any was in before { was.number == now.number and was.tow?.number == tow.number }
    }
  }
}

pub fn gains_a_join(before: [Movement], after: [Movement]) -> Bool {
  claim result == not has_no_new_join(before, after)

  known = Set.of(before.map(was => (was.number, was.tow?.number)))
  after.any(now => {
    now.tow is some(tow)
      and tow.number != now.number
      and not known.has((now.number, some(tow.number)))
  })
}
