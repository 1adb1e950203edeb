// Decides which tow and which takeoff are two reports of one launch.
//
// Like matches, joins aren't saved, so a later entry can make or undo one.
import ./flights { Movement }
import ./pilots

const widest_gap = 3m

// Whether they could be one launch, in terms of all of the glider's movements.
spec fn is_fit(all: [Movement], takeoff: Movement, tow: Movement) -> Bool {
  takeoff.kind is :takeoff
    and tow.kind is :tow(_)
    and takeoff.at - tow.at <= 3m
    and tow.at - takeoff.at <= 3m
    and tow.paired_with is none
    and pilots.could_be_one(takeoff.pilot, tow.pilot)
    and every other in all {
      other.is_launch()
        or (other.at < takeoff.at and other.at < tow.at)
        or (other.at > takeoff.at and other.at > tow.at)
    }
}

// The whole rule: they fit each other, and neither fits any other.
pub spec fn is_join(all: [Movement], takeoff: Movement, tow: Movement) -> Bool {
  is_fit(all, takeoff, tow) and every other in all {
    (other == tow or not is_fit(all, takeoff, other))
      and (other == takeoff or not is_fit(all, other, tow))
  }
}

// One glider's movements, with each joined tow folded into its takeoff.
pub spec fn folded(all: [Movement]) -> [Movement] {
  all.filter_map(movement => what_stands(all, movement))
}

spec fn what_stands(all: [Movement], movement: Movement) -> Movement? {
  if any takeoff in all { is_join(all, takeoff, movement) } { return none }
  if all.first_where(other => is_join(all, movement, other)) is some(tow)
      and tow.kind is :tow(aerotow) {
    Movement { ..movement, kind: :towed_takeoff(aerotow), pilot: movement.pilot else tow.pilot }
  } else {
    movement
  }
}

spec fn is_in_order(timeline: [Movement]) -> Bool {
  every i in 0..timeline.size {
    every j in 0..i { timeline[j].at <= timeline[i].at }
  }
}

// One glider's movements by kind, each in order of time, so that a season's can be joined quickly.
type Timelines {
  all: [Movement],
  takeoffs: List<Movement>,
  tows: List<Movement>,
  landings: List<Movement>,
}
  claim is_in_order(@takeoffs) and is_in_order(@tows) and is_in_order(@landings)
  claim every one in @takeoffs { @all.has(one) and one.kind is :takeoff }
  claim every one in @tows { @all.has(one) and one.kind is :tow(_) }
  claim every one in @landings { @all.has(one) and one.kind is :landing }
  claim every one in @all {
    @takeoffs.has(one) or @tows.has(one) or @landings.has(one) or one.kind is :towed_takeoff(_)
  }

fn Timelines.new(all: [Movement]) -> Timelines {
  Timelines {
    all,
    takeoffs: by_time(all.filter(movement => movement.kind is :takeoff)),
    tows: by_time(all.filter(movement => movement.kind is :tow(_))),
    landings: by_time(all.filter(movement => movement.kind is :landing)),
  }
}

fn by_time(take movements: List<Movement>) -> List<Movement> {
  movements.sort_by(movement => movement.at)
  movements
}

// Takes one glider's movements, in any order.
pub fn fold_in(take movements: List<Movement>) -> List<Movement> {
  claim result == folded(old movements)

  // Without tows there's nothing to sort.
  if movements.all(movement => movement.kind is not :tow(_)) { return movements }
  fold_each(movements)
}

fn fold_each(movements: [Movement]) -> List<Movement> {
  claim result == folded(movements)

  timelines = Timelines.new(movements)

  // This step makes the proof quick and steady.
  prove every movement in movements { timelines.fold(movement) == what_stands(movements, movement) }
  movements.filter_map(movement => timelines.fold(movement))
}

// Returns none for a tow that has joined a takeoff.
fn Timelines.fold(self, movement: Movement) -> Movement? {
  claim if @all.has(movement) { result == what_stands(@all, movement) }

  other = @partner_of(movement) else return movement
  :tow(aerotow) = other.kind else return none
  Movement { ..movement, kind: :towed_takeoff(aerotow), pilot: movement.pilot else other.pilot }
}

// The tow that a takeoff joins, or the takeoff that a tow joins.
fn Timelines.partner_of(self, movement: Movement) -> read Movement? {
  claim if result is some(other) { @all.has(other) }
  claim if @all.has(movement) {
    every other in @all {
      (result == other) == (is_join(@all, movement, other) or is_join(@all, other, movement))
    }
  }

  if movement.kind is not :takeoff | :tow(_) { return none }
  other = try @only_fit(movement)
  if @only_fit(other) is none { none } else { other }
}

spec fn fit_each_other(all: [Movement], one: Movement, other: Movement) -> Bool {
  is_fit(all, one, other) or is_fit(all, other, one)
}

fn Timelines.only_fit(self, launch: Movement) -> read Movement? {
  require launch.kind is :takeoff | :tow(_)
  claim if result is some(only) {
    @all.has(only)
      and fit_each_other(@all, launch, only)
      and every other in @all { other == only or not fit_each_other(@all, launch, other) }
  }

  claim if result is none {
    every one in @all {
      not fit_each_other(@all, launch, one)
        or any other in @all { other != one and fit_each_other(@all, launch, other) }
    }
  }

  near = @near(launch)
  first = try near.first_where(other => @fits(launch, other))
  if near.any(other => other != first and @fits(launch, other)) { none } else { first }
}

// The tows around a takeoff, or the takeoffs around a tow.
fn Timelines.near(self, launch: Movement) -> [Movement] {
  require launch.kind is :takeoff | :tow(_)
  claim every other in result { @all.has(other) and are_near(launch, other) }
  claim every other in @all {
    if are_near(launch, other) { result.has(other) }
  }

  others = if launch.kind is :takeoff { @tows[..] } else { @takeoffs[..] }
  between(others, launch.at - widest_gap, launch.at + widest_gap)
}

spec fn are_near(launch: Movement, other: Movement) -> Bool {
  (launch.kind, other.kind) is (:takeoff, :tow(_)) | (:tow(_), :takeoff)
    and launch.at - other.at <= 3m
    and other.at - launch.at <= 3m
}

// For a takeoff and a tow that are near enough in time, in either order.
fn Timelines.fits(self, one: Movement, other: Movement) -> Bool {
  claim if are_near(one, other) { result == fit_each_other(@all, one, other) }

  (takeoff, tow) = if one.kind is :takeoff { (one, other) } else { (other, one) }
  if tow.paired_with is not none or pilots.differ(takeoff.pilot, tow.pilot) { return false }
  between(@landings, min(one.at, other.at), max(one.at, other.at)).is_empty()
}

// Both ends are included.
fn between(timeline: [Movement], from: Moment, to: Moment) -> [Movement] {
  proved require is_in_order(timeline)
  claim every one in result { timeline.has(one) and from <= one.at <= to }
  claim every one in timeline {
    if from <= one.at <= to { result.has(one) }
  }

  rest = timeline[timeline.partition_point(movement => movement.at < from)..]
  rest[..rest.partition_point(movement => movement.at <= to)]
}

// What the book guarantees of the movements that it passes in.
pub spec fn are_entries(all: [Movement]) -> Bool {
  flights.has_distinct_numbers(all) and every one in all {
    one.kind is not :towed_takeoff(_) and if one.kind is :tow(tow) { tow.number == one.number }
  }
}

// Whether it's the same movement, or the same takeoff with a tow and perhaps the tow's pilot.
pub spec fn is_made_from(now: Movement, was: Movement) -> Bool {
  now == was
    or (was.kind is :takeoff
      and now.kind is :towed_takeoff(_)
      and now == Movement { ..was, kind: now.kind, pilot: now.pilot })
}

pub proof fn makes_nothing_up(all: [Movement]) {
  claim every now in folded(all) {
    any was in all { is_made_from(now, was) }
  }
}

pub proof fn order_is_ignored(one: [Movement], other: [Movement]) {
  require flights.has_same_members(one, other)
  claim flights.has_same_members(folded(one), folded(other))

  prove every takeoff in one {
    every tow in one { is_join(one, takeoff, tow) == is_join(other, takeoff, tow) }
  }

  prove every movement in one { what_stands(one, movement) == what_stands(other, movement) }
}

pub proof fn keeps_numbers_distinct(all: [Movement]) {
  require flights.has_distinct_numbers(all)
  claim flights.has_distinct_numbers(folded(all))

  keeps_first_numbers(all, all.size)
}

proof fn keeps_first_numbers(all: [Movement], count: Int) {
  require flights.has_distinct_numbers(all) and 0 <= count <= all.size
  decreases count
  claim flights.has_distinct_numbers(all[..count].filter_map(one => what_stands(all, one)))
  claim every now in all[..count].filter_map(one => what_stands(all, one)) {
    any i in 0..count { all[i].number == now.number }
  }

  if count > 0 { keeps_first_numbers(all, count - 1) }
}

pub proof fn loses_nothing(all: [Movement]) {
  require are_entries(all)
  claim every was in all {
    if was.kind is :landing { folded(all).has(was) }
  }

  claim every was in all {
    if was.is_launch() {
      any now in folded(all) { now.is_launch() and now.stands_for(was.number) }
    }
  }
}

// The harm: a tow goes into one takeoff, and never one that has landed before the tow began.
pub proof fn hides_no_launch(all: [Movement]) {
  require are_entries(all)
  claim every one in folded(all) {
    every other in folded(all) {
      if one.aerotow() is some(tow) and other.stands_for(tow.number) { one == other }
    }
  }

  claim every now in folded(all) {
    if now.aerotow() is some(kept) {
      any tow in all {
        tow.kind == :tow(kept) and tow.number == kept.number and every landing in all {
          landing.is_launch() or landing.at < now.at or landing.at >= tow.at
        }
      }
    }
  }
}

// Whether each tow that's folded into a takeoff in `after` was folded into the same one in
// `before`.
pub spec fn has_no_new_join(before: [Movement], after: [Movement]) -> Bool {
  every now in after {
    if now.kind is :towed_takeoff(tow) {
      any was in before {
        was.number == now.number and was.kind is :towed_takeoff(same) and same.number == tow.number
      }
    }
  }
}

pub fn gains_a_join(before: [Movement], after: [Movement]) -> Bool {
  claim result == not has_no_new_join(before, after)

  known = Set.of(before.map(was => (was.number, was.joined_tow())))
  after.any(now => now.kind is :towed_takeoff(_) and not known.has((now.number, now.joined_tow())))
}
