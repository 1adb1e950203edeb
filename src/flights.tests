import ./sample_movements { down, movement, numbered, up }
import ./samples { at }

// "1-2" is a flight that landed, "3-" is an open one, and "4:why" is a landing that's held.
fn summary(movements: [Movement]) -> Text {
  outcome = match_up(numbered(movements))
  flights = outcome.flights.map(flight => {
    "{flight.takeoff.number}-{flight.landing.map(landing => "{landing.number}") else ""}"
  })

  (flights + outcome.held.map(held => "{held.landing.number}:{held.doubt.name}")).join(" ")
}

test "an ordinary day's landings close their flights" {
  expect summary([]) == ""
  expect summary([up(10, 0), down(10, 6), up(10, 9), down(11, 0), up(12, 0)]) == "1-2 3-4 5-"
}

test "a flight that's copied in later from paper finds its place" {
  expect summary([up(14, 0), up(10, 0), down(10, 30)]) == "2-3 1-"
}

test "a landing with no flight to close is held" {
  expect summary([down(10, 0)]) == "1:no_takeoff"
  expect summary([up(11, 0), down(10, 30)]) == "1- 2:no_takeoff"
}

test "a landing doesn't choose between two open flights" {
  expect summary([up(10, 0), up(11, 0), down(11, 30)]) == "1- 2- 3:two_takeoffs"
}

test "a late takeoff reopens the flight that it casts doubt on" {
  expect summary([up(10, 0), down(11, 30), up(11, 0)]) == "1- 3- 2:late_takeoff"
}

test "a second landing reopens the flight, since the first may have been another glider's" {
  expect summary([up(10, 0), down(10, 30), down(12, 0)]) == "1- 2:two_landings 3:no_takeoff"
}

test "a second report of a landing is held within 5 minutes, but then closes the next flight" {
  expect summary([up(10, 0), down(10, 30), up(10, 33), down(10, 35)]) == "1-2 3- 4:repeated"
  expect summary([up(10, 0), down(10, 30), up(10, 33), down(10, 36)]) == "1-2 3-4"
}

test "yesterday's open flight isn't closed by today's landing, and doesn't hold it up" {
  expect summary([up(10, 0), down(22, 0)]) == "1-2"
  expect summary([up(10, 0), down(22, 1)]) == "1- 2:too_long"
  expect summary([up(10, 0), up(34, 0), down(34, 30)]) == "1- 2-3"
}

test "a tie is doubtful" {
  expect summary([up(10, 0), down(10, 0)]) == "1- 2:same_time"
  expect summary([up(9, 0), down(10, 0), up(10, 0), down(11, 0)])
    == "1- 3- 2:same_time 4:no_takeoff"
}

test "a cable break within one minute doesn't put the flights around it in doubt" {
  expect summary([up(9, 0), down(9, 30), up(10, 0), down(10, 0), up(10, 20), down(11, 0)])
    == "1-2 3- 5-6 4:same_time"
}

test "a landing that hadn't happened yet is held" {
  landing = Movement { ..down(11, 0), reported: at(10, 58) }
  expect summary([up(10, 0), landing]) == "1-2"
  expect summary([up(10, 0), Movement { ..landing, at: at(11, 1) }]) == "1- 2:in_the_future"
}

test "a landing that names another pilot is held" {
  takeoff = up(10, 0, "Ann")
  expect summary([takeoff, down(11, 0)]) == "1-2"
  expect summary([takeoff, down(11, 0, "ann")]) == "1-2"
  expect summary([takeoff, down(11, 0, "Bo")]) == "1- 2:another_pilot"
}

// The rule again, slowly: it compares a pair with every other movement, and sorts nothing.
fn model_matches(all: [Movement], takeoff: Movement, landing: Movement) -> Bool {
  if takeoff.kind is :landing or landing.kind is not :landing { return false }
  if not (0s < landing.at - takeoff.at <= 12h) or landing.number < takeoff.number { return false }
  others = all.filter(other => other.number != takeoff.number and other.number != landing.number)
  others.all(other => {
    is_apart = other.at < takeoff.at or other.at > landing.at
    is_apart and match other.kind {
      :takeoff | :tow(_) | :towed_takeoff(_) => other.at > landing.at
        or landing.at - other.at > 12h
        or all.any(end => end.kind is :landing and other.at <= end.at < takeoff.at)
      :landing => if other.at < takeoff.at {
        landing.at - other.at > 5m
      } else {
        other.at - takeoff.at > 12h
          or all.any(start => start.kind is not :landing and landing.at < start.at <= other.at)
      }
    }
  })
}

test "every day of up to four movements agrees with the model" {
  set_time_limit(120s)

  // The gaps between these times fall on both sides of each limit.
  times = [at(8, 0), at(8, 2), at(8, 5), at(8, 6), at(20, 2), at(20, 6)]
  choices = times.flat_map(time => [movement(:takeoff, time), movement(:landing, time)])
  size = each(1..=4)
  for code in 0..choices.size.pow(size) {
    all = numbered(List.filled_by(size, i => choices[code / choices.size.pow(i) % choices.size]))
    outcome = match_up(all)
    for flight in outcome.flights {
      expected = all.filter(other => model_matches(all, flight.takeoff, other))
      expect expected.size <= 1 and flight.landing == expected.first()
    }

    landed = outcome.flights.count(flight => flight.landing is not none)
    expect outcome.flights.size + landed + outcome.held.size == size
  }
}
