// What the duty officer sees at dusk.
import server/scenarios { main_host, run_command, wait }
import ../callers { Callers }
import ../main { FakeCallers, exchange, rows_under, said, screen, takeoff_line, with_daemon }

with scenarios, Callers = FakeCallers {}

test "anyone can read the sheet, whether or not the daemon is running" {
  with_daemon(() => {
    expect said("sheet") == "0 Flight sheet for 2027-03-01\n\nNo takeoffs are logged for this day."
    _ = said("takeoff K8 2027-03-01T07:00 --id a")
    Callers.position = none
    sheet = said("sheet")
    expect sheet.starts_with("4 ") and sheet.contains("UNACCOUNTED FOR")
    main_host().power_loss()
    expect said("sheet") == sheet
  })
}

test "the wrong folder doesn't give an all-clear" {
  with_daemon(() => {
    expect said("--dir elsewhere sheet")
      .starts_with("1 logbook: the logbook in elsewhere can't be read")
  })
}

test "a held landing needs attention, even when every flight has landed" {
  with_daemon(() => {
    _ = screen("takeoff K8 2027-01-05T09:00 --id a")
    _ = screen("landing K8 2027-01-05T09:30 --id b")
    expect run_command("sheet 2027-01-05").exit_code == 0

    _ = screen("landing K13 2027-01-05T10:00 --id c")
    expect run_command("sheet 2027-01-05").exit_code == 4
    expect rows_under("LANDINGS") == ["3 K13 - 10:00 screen no open flight comes before it"]
  })
}

test "a landing that's dated ahead of the daemon's clock stays held, even once its time has come" {
  with_daemon(() => {
    // The scene begins just after 09:00.
    _ = screen("takeoff K8 2027-03-01T08:00 --id a")
    _ = screen("takeoff K13 2027-03-01T08:00 --id b")
    expect screen("landing K8 2027-03-01T09:02 --id c").ends_with("K8's flight 1 has landed")

    ahead = "landing K13 2027-03-01T09:03 --id d"
    expect screen(ahead).ends_with("it was reported before it could have happened")
    wait(5m)
    expect screen(ahead).ends_with("it was reported before it could have happened")
    expect run_command("sheet").exit_code == 4
  })
}

// A sheet that panicked on one entry would hide every missing glider, on every day from then on.
test "the earliest and the latest time that can be sent don't stop the sheet" {
  time = each("0000-01-01T00:00:00+23:59", "9999-12-31T23:59:59.999999999-23:59")
  with_daemon(() => {
    line = takeoff_line.replace("2027-03-01T08:00:00Z", time)
    expect exchange([line, "\n"]).contains(`"state":"open"`)
    expect exchange([line.replace("t1", "l1").replace("takeoff", "landing"), "\n"])
      .contains(`"state":"held"`)
    expect run_command("sheet 2027-01-05").exit_code == 4
    expect rows_under("UNACCOUNTED").size == 1 and rows_under("LANDINGS").size == 1
  })
}
