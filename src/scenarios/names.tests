// Which spellings of a name are one pilot.
import server/scenarios { run_command }
import ../callers { Callers }
import ../main {
  FakeCallers, billed, entry_count, form, left_to_a_person, open_numbers, restart_with, rows_under,
  screen, seen, with_daemon,
}

with scenarios, Callers = FakeCallers {}

const one_pilot: List<(Text, Text)> = [
  ("Yılmaz", "YILMAZ"),
  ("Strauß", "STRAUSS"),
  ("Şahin", "ŞAHİN"),
  ("Ann", "Ann "),
  ("Åsa", "A\u{30a}sa"),
  ("Νίκος", "ΝΊΚΟΣ"),
]

// Entries 1 to 3: a takeoff and a tow that name these pilots, and a landing.
fn fly_towed(on_takeoff: Str, on_tow: Str) {
  _ = seen("takeoff", "10:00", "--pilot \"{on_takeoff}\"")
  _ = form("tow K8 2027-01-05T10:01 --tug G-TUG --height 2000 --id a --pilot \"{on_tow}\"")
  _ = seen("landing", "10:45")
}

fn expect_one_landed_flight(pilot: Str) {
  expect rows_under("Flights").map(row => row.ends_with("10:45 3 screen 0:45")) == [true]
  expect run_command("sheet 2027-01-05").exit_code == 0
  expect billed() == ["2027-01-05,10:00,2,1,K8,{pilot},G-TUG,2000,landed"]
}

test "a tow joins a takeoff that spells its pilot another way" {
  (first, second) = each(one_pilot)
  with_daemon(() => {
    fly_towed(first, second)
    expect_one_landed_flight(first)
    expect run_command("entries").stdout.lines()[1].contains("\"pilot\":\"{second}\"")
  })
}

test "a tow doesn't join a takeoff whose pilot has another accent" {
  with_daemon(() => {
    fly_towed("Müller", "Muller")
    expect open_numbers() == ["1", "2"]
    expect rows_under("LANDINGS").map(row => copy row[..4]) == ["3 K8"]
  })
}

test "a landing closes a flight that spells its pilot another way, but not another pilot's" {
  (first, second) = each(one_pilot + [("Müller", "Muller"), ("Ann", "Anne")])
  with_daemon(() => {
    _ = seen("takeoff", "10:00", "--pilot \"{first}\"")
    reply = seen("landing", "10:45", "--pilot \"{second}\"")
    expect reply.ends_with(
      if one_pilot.has((first, second)) { "flight 1 has landed" } else { "names another pilot" }
    )
  })
}

test "an older logbook's names are compared in the same way, and its pairings stand" {
  is_paired = each(false, true)
  with_daemon(() => {
    restart_with(if is_paired { :two_spellings_paired } else { :two_spellings })
    if is_paired {
      expect screen("pair 2 3 --id b")
        == "0 entry 4 was already recorded: K8's flight 2 has landed, and it has 1 other flight open"
      expect entry_count() == 4 and open_numbers() == ["1"]
      expect billed() == ["2027-01-05,10:01,2,2,K8,YILMAZ,G-TUG,2000,landed"]
    } else {
      expect_one_landed_flight("Yılmaz")
    }
  })
}

test "a retry has to spell the pilot as its first try did" {
  with_daemon(() => {
    _ = seen("takeoff", "10:00", "--pilot Ann")
    expect seen("takeoff", "10:00", "--pilot ANN")
      == "1 logbook: refused: this program already used that id for entry 1, which differs"
    expect seen("takeoff", "10:00", "--pilot Ann")
      == "0 entry 1 was already recorded: K8's flight 1 is open"
    expect entry_count() == 1
  })
}

test "only a person closes a flight by correcting a name to another spelling of its pilot's" {
  with_daemon(() => {
    _ = seen("takeoff", "10:00", "--pilot Strauß")
    expect seen("landing", "10:45", "--pilot Straus").contains("HELD")
    correction = "correct 2 --id a --pilot STRAUSS --reason typo"
    expect form(correction) == "{left_to_a_person}, since it would close a flight"
    expect screen(correction) == "0 entry 3 recorded: K8's flight 1 has landed"
    expect rows_under("Flights") == ["1 K8 Strauß 10:00 screen 10:45 2 screen 0:45"]
  })
}
