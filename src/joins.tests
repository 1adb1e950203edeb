import unicode
import ./sample_movements { down, numbered, towed, up }
import ./samples { at }

// "1+2" is takeoff 1 joined by tow 2, and "3" is a movement that stands alone.
fn summary(movements: [Movement]) -> Text {
  fold_in(numbered(movements))
    .map(one => if one.joined_tow() is some(tow) { "{one.number}+{tow}" } else { "{one.number}" })
    .join(" ")
}

test "a tow joins a takeoff that's at most 3 minutes away" {
  expect summary([up(10, 0), towed(10, each(-3, 0, 3))]) == "1+2"
  expect summary([up(10, 0), Movement { ..towed(10, 0), at: at(10, 0) + each(-1, 1) * (3m + 1ms) }])
    == "1 2"
}

test "a landing at either time, or between them, keeps them apart" {
  expect summary([up(10, 0), towed(10, 2), down(10, each(0, 1, 2))]) == "1 2 3"
  expect summary([up(10, 2), towed(10, 0), down(10, each(-1, 3))]) == "1+2 3"
}

test "different pilots keep them apart, but capitals don't" {
  expect summary([up(10, 0, "Ann"), towed(10, 0, "Bob")]) == "1 2"
  expect summary([up(10, 0, "Ann"), towed(10, 0, "ANN")]) == "1+2"
  expect summary([up(10, 0, "Åsa"), towed(10, 0, "åsa")]) == "1+2"
}

test "only the tow's pairing keeps them apart" {
  expect summary([up(10, 0), Movement { ..towed(10, 0), paired_with: 9 }]) == "1 2"
  expect summary([Movement { ..up(10, 0), paired_with: 9 }, towed(10, 0)]) == "1+2"
}

test "nothing joins if it fits two" {
  expect summary([up(10, 0), towed(10, 0), towed(10, 1)]) == "1 2 3"
  expect summary([up(10, 0), up(10, 1), towed(10, 0)]) == "1 2 3"
  expect summary([up(10, 0), towed(10, 3), up(10, 6), towed(10, 9)]) == "1 2 3 4"
  expect summary([up(10, 0, "Ann"), up(10, 0, "Bob"), towed(10, 0, "bob"), towed(10, 0, "ann")])
    == "1+4 2+3"
}

// The rule as README.md words it, slowly: it compares every pair, and sorts nothing.
fn model_fits(all: [Movement], takeoff: Movement, tow: Movement) -> Bool {
  if takeoff.kind is not :takeoff or tow.kind is not :tow(_) { return false }
  (early, late) = (min(takeoff.at, tow.at), max(takeoff.at, tow.at))
  names = [takeoff, tow].filter_map(one => {
    one.pilot.map(pilot => unicode.nfd(unicode.upper(pilot.name.trim())).replace("I\u{307}", "I"))
  })

  late - early <= 3m
    and not all.any(other => other.kind is :landing and early <= other.at <= late)
    and Set.of(names).size <= 1
    and tow.paired_with is none
}

fn model_joins(all: [Movement], takeoff: Movement, tow: Movement) -> Bool {
  model_fits(all, takeoff, tow)
    and all.count(other => model_fits(all, takeoff, other)) == 1
    and all.count(other => model_fits(all, other, tow)) == 1
}

test "every launch of up to four movements agrees with the model" {
  set_time_limit(120s)

  choices = [0, 3, 4].flat_map(minute => [up(10, minute), towed(10, minute), down(10, minute)]) + [
    up(10, 1, "Işık"),
    towed(10, 1, "IŞIK "),
    towed(10, 1, "Bob"),
    Movement { ..towed(10, 1), paired_with: 9 },
  ]
  size = each(1..=4)
  for code in 0..choices.size.pow(size) {
    all = numbered(List.filled_by(size, i => choices[code / choices.size.pow(i) % choices.size]))
    var expected = all.filter(tow => not all.any(takeoff => model_joins(all, takeoff, tow)))
    for edit takeoff in expected {
      tow = all.first_where(other => model_joins(all, takeoff, other)) else continue
      :tow(aerotow) = tow.kind else panic("only a tow joins a takeoff")
      takeoff.kind = :towed_takeoff(aerotow)
      if takeoff.pilot is none { takeoff.pilot = tow.pilot }
    }

    expect fold_in(all) == expected
  }
}
