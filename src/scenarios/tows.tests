// Which flight a tow belongs to, and how it's billed.
import tasks
import server/scenarios { main_host, run_command }
import ../callers { Callers }
import ../main {
  FakeCallers, billed, entry_count, form, open_numbers, restart_with, rows_under, said, screen,
  seen, tow_at, with_daemon,
}

with scenarios, Callers = FakeCallers {}

test "a tow with no takeoff is a flight of its own" {
  with_daemon(() => {
    expect tow_at("11:00", "a") == "0 entry 1 recorded: K8's flight 1 is open"
    expect rows_under("UNACCOUNTED") == ["1 K8 - 11:00 form"]
    expect billed() == ["2027-01-05,11:00,1,1,K8,,G-TUG,2000,open"]
    expect run_command("sheet 2027-01-05").exit_code == 4

    _ = screen("landing K8 2027-01-05T11:40 --id b")
    expect rows_under("Flights") == ["1 K8 - 11:00 form 11:40 2 screen 0:40"]
    expect run_command("sheet 2027-01-05").exit_code == 0
  })
}

test "a tow and its takeoff are one flight, wherever the tow comes" {
  (position, flight) = each(
    (0, "2 K8 Ann 10:00 screen 10:45 3 screen 0:45"),
    (1, "1 K8 Ann 10:00 screen 10:45 3 screen 0:45"),
    (2, "1 K8 Ann 10:00 screen 10:45 2 screen 0:45"),
  )

  with_daemon(() => {
    if position == 0 { _ = tow_at("10:01", "a") }
    _ = seen("takeoff", "10:00", "--pilot Ann")
    if position == 1 {
      expect tow_at("10:01", "a") == "0 entry 2 recorded: K8's flight 1 is open"
    }

    _ = seen("landing", "10:45")
    if position == 2 {
      expect tow_at("10:01", "a").ends_with("K8's flight 1 has landed")
    }

    expect rows_under("Flights") == [flight]
    expect run_command("sheet 2027-01-05").exit_code == 0

    expect rows_under("Tows\n") == ["{position + 1} {flight[..1]} K8 G-TUG 2000 form"]
    expect rows_under("Tows by tug") == ["G-TUG 1"]

    line = "2027-01-05,10:00,{position + 1},{flight[..1]},K8,Ann,G-TUG,2000,landed"
    main_host().kill()
    expect billed() == [line]
    main_host().start()
    expect tow_at("10:01", "a")
      == "0 entry {position + 1} was already recorded: K8's flight {flight[..1]} has landed"
    expect rows_under("Flights") == [flight] and billed() == [line]
  })
}

test "a tow and its takeoff that are sent at once are one flight" {
  with_daemon(() => {
    sends = [
      "takeoff K8 2027-01-05T10:00 --id a",
      "tow K8 2027-01-05T10:01 --tug T --height 900 --id b",
    ]
    replies = simulate(only: [], () => tasks.map_index(4, i => said(sends[i % 2])))
    expect replies.all(reply => reply.starts_with("0 entry "))
    expect entry_count() == 2 and open_numbers().size == 1
  })
}

test "the tow after a short flight isn't taken for that flight's" {
  with_daemon(() => {
    _ = seen("takeoff", "11:20")
    _ = seen("landing", "11:22")
    expect tow_at("11:23", "a") == "0 entry 3 recorded: K8's flight 3 is open"
    expect open_numbers() == ["3"]

    _ = seen("takeoff", "11:24")
    expect tow_at("11:23", "a") == "0 entry 3 was already recorded: K8's flight 4 is open"
    expect open_numbers() == ["4"]

    _ = seen("landing", "12:00")
    expect rows_under("Flights")
      == ["1 K8 - 11:20 screen 11:22 2 screen 0:02", "4 K8 - 11:24 screen 12:00 5 screen 0:36"]
  })
}

test "a second tow undoes a join, until it's withdrawn" {
  with_daemon(() => {
    _ = seen("takeoff", "10:00")
    _ = tow_at("10:00", "a")
    _ = seen("landing", "10:45")
    _ = tow_at("10:01", "b")
    expect open_numbers() == ["1", "2", "4"]
    expect rows_under("LANDINGS").map(row => copy row[..4]) == ["3 K8"]

    _ = screen("withdraw 4 --id c --reason twice")
    expect rows_under("Flights") == ["1 K8 - 10:00 screen 10:45 3 screen 0:45"]
    expect billed() == ["2027-01-05,10:00,2,1,K8,,G-TUG,2000,landed"]

    _ = screen("withdraw 1 --id d --reason twice")
    expect rows_under("Flights") == ["2 K8 - 10:00 form 10:45 3 screen 0:45"]
  })
}

test "a joined tow is paired by its flight's number" {
  with_daemon(() => {
    _ = seen("takeoff", "10:00")
    _ = form(`tow K8 2027-01-05T10:00 --tug G-TUG --height 2000 --id a --pilot "Lee, Ann"`)
    expect seen("landing", "10:45", "--pilot Bob").contains("HELD")
    expect rows_under("UNACCOUNTED") == ["1 K8 Lee, Ann 10:00 screen"]
    expect screen("pair 2 3 --id b")
      == "1 logbook: refused: that tow is part of flight 1, so pair that flight instead"
    expect screen("pair 1 3 --id b") == "0 entry 4 recorded: K8's flight 1 has landed"
    expect billed() == [`2027-01-05,10:00,2,1,K8,"Lee, Ann",G-TUG,2000,landed`]
  })
}

test "a tow is billed on its flight's day, even if an earlier version logged the takeoff" {
  is_old = each(false, true)
  with_daemon(() => {
    if is_old {
      restart_with(:before_tows)
    } else {
      _ = screen("takeoff K8 2027-01-04T23:59 --id a")
    }

    expect tow_at("00:01", "b") == "0 entry 2 recorded: K8's flight 1 is open"
    expect billed() == []
    expect billed("2027-01-04") == ["2027-01-04,23:59,2,1,K8,,G-TUG,2000,open"]
  })
}
