// Corrections, and the doubts that a script has to leave for a person.
import tasks
import server/scenarios { run_command }
import ../callers { Callers }
import ../main {
  FakeCallers, billed, entry_count, form, left_to_a_person, open_numbers, restart_with, rows_under,
  said, screen, seen, tow_at, treasurer, with_daemon,
}

with scenarios, Callers = FakeCallers {}

test "a script may correct one flight while another is in doubt" {
  with_daemon(() => {
    _ = screen("takeoff K8 2027-01-05T09:00 --id a")
    _ = screen("landing K8 2027-01-05T09:30 --id b")
    _ = screen("takeoff K8 2027-01-05T14:00 --id c --pilot Ann")
    _ = screen("landing K8 2027-01-05T15:00 --id d --pilot Bob")
    expect treasurer("correct 1 --id e --pilot Cy --reason billing")
      == "0 entry 5 recorded: K8's flight 1 has landed, and it has 1 other flight open"
    expect rows_under("Flights")
      == ["1 K8 Cy 09:00 screen 09:30 2 screen 0:30", "3 K8 Ann 14:00 screen NONE"]
    expect rows_under("LANDINGS") == ["4 K8 Bob 15:00 screen the takeoff names another pilot"]
  })
}

test "a script's late landing may fill a gap, and so clear a doubt" {
  with_daemon(() => {
    _ = screen("takeoff K8 2027-01-05T10:00 --id a")
    _ = screen("takeoff K8 2027-01-05T11:00 --id b")
    expect screen("landing K8 2027-01-05T11:30 --id c").contains("HELD")
    expect treasurer("landing K8 2027-01-05T10:30 --id d")
      == "0 entry 4 recorded: K8's flight 1 has landed"
    expect rows_under("Flights")
      == ["1 K8 - 10:00 screen 10:30 4 treasurer 0:30", "2 K8 - 11:00 screen 11:30 3 screen 0:30"]
  })
}

test "a script can't mark a glider as home by correcting a pilot" {
  with_daemon(() => {
    _ = screen("takeoff LS8 2027-01-05T14:00 --id a --pilot Ann")
    _ = screen("landing LS8 2027-01-05T15:00 --id b --pilot Bob")
    expect treasurer("correct 1 --id c --pilot Bob --reason billing").starts_with(left_to_a_person)
    expect treasurer("correct 2 --id d --pilot Ann --reason billing").starts_with(left_to_a_person)
    expect entry_count() == 2
    expect rows_under("UNACCOUNTED") == ["1 LS8 Ann 14:00 screen"]
    expect rows_under("LANDINGS") == ["2 LS8 Bob 15:00 screen the takeoff names another pilot"]
    expect run_command("sheet 2027-01-05").exit_code == 4

    // Once a person has made the match, the refused correction goes in under its own id.
    expect screen("correct 2 --id e --pilot Ann --reason misheard")
      == "0 entry 3 recorded: LS8's flight 1 has landed"
    expect rows_under("Flights") == ["1 LS8 Ann 14:00 screen 15:00 2 screen 1:00"]
    expect treasurer("correct 2 --id d --pilot Ann --reason billing")
      == "0 entry 4 recorded: LS8's flight 1 has landed"
  })
}

test "a script can't mark a glider as home by correcting a time" {
  with_daemon(() => {
    _ = screen("takeoff LS4 2027-01-05T14:00 --id a")
    expect screen("landing LS4 2027-01-05T13:00 --id b").contains("HELD")
    expect treasurer("correct 1 --id c --time 2027-01-05T12:00 --reason billing")
      .starts_with(left_to_a_person)
    expect treasurer("correct 2 --id d --time 2027-01-05T13:30 --reason billing")
      .starts_with("0 entry 3 recorded: LS4's landing is HELD")
  })
}

test "a script may reopen a flight, but can't close it again" {
  with_daemon(() => {
    _ = screen("takeoff K8 2027-01-05T10:00 --id a")
    _ = screen("landing K8 2027-01-05T10:30 --id b")
    later_landing = "correct 2 --id c --time 2027-01-05T10:40 --reason billing"
    expect treasurer(later_landing) == "0 entry 3 recorded: K8's flight 1 has landed"
    expect rows_under("Flights") == ["1 K8 - 10:00 screen 10:40 2 screen 0:40"]
    expect treasurer("correct 1 --id d --time 2027-01-05T11:00 --reason billing")
      == "0 entry 4 recorded: K8's flight 1 is open"
    expect treasurer("correct 1 --id e --time 2027-01-05T10:00 --reason billing")
      .starts_with(left_to_a_person)
    expect treasurer(later_landing).starts_with("0 entry 3 was already recorded")
  })
}

test "of two corrections at once that would together make a match, one is refused" {
  with_daemon(() => {
    _ = screen("takeoff LS8 2027-01-05T14:00 --id a --pilot Ann")
    _ = screen("landing LS8 2027-01-05T13:00 --id b --pilot Bob")
    changes = ["1 --id c --pilot Bob", "2 --id d --time 2027-01-05T15:00"]
    replies = simulate(only: [], () => {
      tasks.map_index(2, i => treasurer("correct {changes[i]} --reason billing"))
    })

    expect replies.count(reply => reply.starts_with("0 entry 3 recorded")) == 1
    expect replies.count(reply => reply.starts_with(left_to_a_person)) == 1
    expect rows_under("UNACCOUNTED").size == 1
  })
}

test "only a person's correction makes a join" {
  with_daemon(() => {
    _ = seen("takeoff", "10:00")
    _ = tow_at("10:03:01", "a")
    expect seen("landing", "10:45").contains("HELD")
    expect open_numbers() == ["1", "2"]

    correction = "correct 2 --id b --time 2027-01-05T10:03:00 --reason watch"
    expect form(correction) == "{left_to_a_person}, since it would join a tow to a takeoff"
    expect entry_count() == 3
    expect screen(correction) == "0 entry 4 recorded: K8's flight 1 has landed"
    expect rows_under("Flights") == ["1 K8 - 10:00 screen 10:45 3 screen 0:45"]
  })
}

test "the form corrects a paired tow's height, and the flight stays closed" {
  with_daemon(() => {
    _ = tow_at("11:00", "a")
    expect seen("landing", "11:00").contains("HELD")
    expect screen("pair 1 2 --id b") == "0 entry 3 recorded: K8's flight 1 has landed"
    expect form("correct 1 --id c --height 300 --reason rope")
      == "0 entry 4 recorded: K8's flight 1 has landed"
    expect rows_under("Changes")[1]
      .ends_with("form corrected tow 1 (K8 at 11:00) to height 300: rope")
    expect billed() == ["2027-01-05,11:00,1,1,K8,,G-TUG,300,landed"]
    expect form("correct 2 --id d --height 300 --reason rope")
      == "1 logbook: refused: entry 2 isn't a tow, so it has no tug or height"
    expect form("correct 1 --id d --height 20001 --reason rope").starts_with("2 ")

    _ = form("correct 1 --id d --tug g-pull --reason typo")
    expect rows_under("Changes")[2].ends_with("to tug G-PULL: typo")
  })
}

test "a logbook in which a script made a match still opens, with the same sheet" {
  with_daemon(() => {
    restart_with(:script_made_a_match)
    expect treasurer("correct 1 --id c --pilot Bob --reason billing")
      == "0 entry 3 was already recorded: LS8's flight 1 has landed"
    expect entry_count() == 3
    expect said("sheet 2027-01-05") == """
      0 Flight sheet for 2027-01-05

      Every logged flight has landed.

      Flights
      Flight  Glider  Pilot  Takeoff  Sent by  Landing  Entry  Sent by  Time
      1       LS8     Bob    14:00    screen   15:00    2      screen   1:00

      Totals
      Glider  Landed  Time
      LS8     1       1:00
      All     1       1:00

      Changes
      Entry  When              Sent by    What
      3      2027-01-06 06:07  treasurer  corrected takeoff 1 (LS8 at 14:00) to pilot Bob: billing
      """
    expect screen("takeoff K8 2027-01-05T16:00 --id d")
      == "0 entry 4 recorded: K8's flight 4 is open"
  })
}
