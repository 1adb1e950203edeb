// What the duty officer sees at dusk.
import server/scenarios { main_host, run_command, wait }
import ../callers { Callers }
import ../main {
  FakeCallers, exchange, form, rows_under, said, screen, seen, takeoff_line, with_daemon,
}

with scenarios, Callers = FakeCallers {}

test "anyone can read the sheet, whether or not the daemon is running" {
  with_daemon(() => {
    expect said("sheet") == "0 Flight sheet for 2027-03-01\n\nNo takeoffs are logged for this day."
    _ = said("takeoff K8 2027-03-01T07:00 --id a")
    Callers.position = none
    sheet = said("sheet")
    expect sheet.starts_with("4 ") and sheet.contains("UNACCOUNTED FOR")
    main_host().power_loss()
    expect said("sheet") == sheet
  })
}

test "the wrong folder doesn't give an all-clear" {
  with_daemon(() => {
    expect said("--dir elsewhere sheet")
      .starts_with("1 logbook: the logbook in elsewhere can't be read")
  })
}

test "a held landing needs attention, even when every flight has landed" {
  with_daemon(() => {
    _ = screen("takeoff K8 2027-01-05T09:00 --id a")
    _ = screen("landing K8 2027-01-05T09:30 --id b")
    expect run_command("sheet 2027-01-05").exit_code == 0

    _ = screen("landing K13 2027-01-05T10:00 --id c")
    expect run_command("sheet 2027-01-05").exit_code == 4
    expect rows_under("LANDINGS") == ["3 K13 - 10:00 screen no open flight comes before it"]
  })
}

test "a landing that's dated ahead of the daemon's clock stays held, even once its time has come" {
  with_daemon(() => {
    // The scene begins just after 09:00.
    _ = screen("takeoff K8 2027-03-01T08:00 --id a")
    _ = screen("takeoff K13 2027-03-01T08:00 --id b")
    expect screen("landing K8 2027-03-01T09:02 --id c").ends_with("K8's flight 1 has landed")

    ahead = "landing K13 2027-03-01T09:03 --id d"
    expect screen(ahead).ends_with("it was reported before it could have happened")
    wait(5m)
    expect screen(ahead).ends_with("it was reported before it could have happened")
    expect run_command("sheet").exit_code == 4
  })
}

// A sheet that panicked on one entry would hide every missing glider, on every day from then on.
test "the earliest and the latest time that can be sent don't stop the sheet" {
  time = each("0000-01-01T00:00:00+23:59", "9999-12-31T23:59:59.999999999-23:59")
  with_daemon(() => {
    line = takeoff_line.replace("2027-03-01T08:00:00Z", time)
    expect exchange([line, "\n"]).contains(`"state":"open"`)
    expect exchange([line.replace("t1", "l1").replace("takeoff", "landing"), "\n"])
      .contains(`"state":"held"`)
    expect run_command("sheet 2027-01-05").exit_code == 4
    expect rows_under("UNACCOUNTED").size == 1 and rows_under("LANDINGS").size == 1
  })
}

test "each flight is rounded to the minute before it's added up" {
  with_daemon(() => {
    for hour in ["10", "11"] {
      _ = seen("takeoff", "{hour}:00")
      _ = seen("landing", "{hour}:10:30")
    }

    expect rows_under("Flights")
      == ["1 K8 - 10:00 screen 10:10 2 screen 0:11", "3 K8 - 11:00 screen 11:10 4 screen 0:11"]
    expect rows_under("Totals") == ["K8 2 0:22", "All 2 0:22"]
  })
}

test "a flight's time is right when the clocks go back during it" {
  with_daemon(time_zone: "CET-1CEST,M3.5.0,M10.5.0/3", () => {
    _ = screen("takeoff K8 2026-10-25T01:30 --id a")
    expect screen("landing K8 2026-10-25T02:30 --id b")
      == "2 logbook: the clocks changed around that time, so write it with its offset"
    expect screen("landing K8 2026-10-25T02:30:00+01:00 --id b")
      == "0 entry 2 recorded: K8's flight 1 has landed"
    expect rows_under("Flights", "2026-10-25") == ["1 K8 - 01:30 screen 02:30 2 screen 2:00"]
    expect run_command("sheet 2026-10-25").exit_code == 0
  })
}

test "a takeoff that's moved to another day doesn't take its correction to that day's sheet" {
  with_daemon(() => {
    _ = screen("takeoff K8 2027-01-04T10:00 --id a")
    _ = form("correct 1 --id b --time 2027-01-05T10:00 --reason date")
    _ = seen("landing", "10:45")
    expect rows_under("Flights") == ["1 K8 - 10:00 screen 10:45 3 screen 0:45"]
    expect rows_under("Changes") == []
    expect rows_under("Changes", "2027-01-04")
      == ["2 2027-03-01 09:00 form corrected takeoff 1 (K8 at 10:00) to 2027-01-05 10:00: date"]
    expect rows_under("Changes", "2027-03-01")
      == ["2 09:00 form corrected takeoff 1 (K8 at 2027-01-04 10:00) to 2027-01-05 10:00: date"]
  })
}
