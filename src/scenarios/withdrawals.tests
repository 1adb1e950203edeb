// What a program that isn't attended may take back.
import tasks
import server/scenarios { main_host, run_command }
import ../callers { Callers }
import ../main {
  FakeCallers, billed, entry_count, exchange, form, open_numbers, restart_with, rows_under, screen,
  seen, tow_at, treasurer, with_daemon,
}

with scenarios, Callers = FakeCallers {}

const tow_is_gone =
  "1 logbook: refused: entry 2 isn't a takeoff, a tow or a landing, or was withdrawn"

const withdrawal_is_left = "1 logbook: refused: a person has to withdraw this tow"

const attended_only = "1 logbook: refused: only an attended program may pair, change the glider, "
  + "or withdraw a takeoff, a landing or another program's tow"

test "the form withdraws its own tow, and that outlasts the daemon" {
  with_daemon(() => {
    _ = seen("takeoff", "10:00", "--pilot Ann")
    _ = tow_at("10:01", "a")
    _ = seen("landing", "10:45")
    withdrawal = `withdraw 2 --id b --reason "winch launch"`
    expect form(withdrawal) == "0 entry 4 recorded: entry 2 is withdrawn"
    expect rows_under("Flights") == ["1 K8 Ann 10:00 screen 10:45 3 screen 0:45"]
    expect run_command("sheet 2027-01-05").exit_code == 0
    expect rows_under("Tows") == [] and billed() == []
    expect rows_under("Changes")
      == ["4 2027-03-01 09:00 form withdrew tow 2 (K8 at 10:01): winch launch"]

    main_host().kill()
    main_host().start()
    expect form(withdrawal) == "0 entry 4 was already recorded: entry 2 is withdrawn"
    expect exchange([
      `{"id":"b","action":{"type":"withdraw","entry":2,"reason":"winch launch"}}`,
      "\n",
    ]).contains(`"entry":4,"program":"form","is_repeat":true,"state":"withdrawn"`)
    expect tow_at("10:01", "a") == "0 entry 2 was already recorded: entry 2 is withdrawn"
    expect form("withdraw 2 --id c --reason again") == tow_is_gone
    expect billed() == [] and entry_count() == 4
  })
}

test "the form takes back the wrong glider's tow, and sends the right one" {
  with_daemon(() => {
    _ = seen("takeoff", "10:00")
    _ = screen("takeoff K13 2027-01-05T10:01 --id a")
    _ = tow_at("10:01", "a")
    expect form("withdraw 3 --id b --reason K13") == "0 entry 4 recorded: entry 3 is withdrawn"
    expect form("tow K13 2027-01-05T10:01 --tug G-TUG --height 2000 --id c")
      == "0 entry 5 recorded: K13's flight 2 is open"
    expect open_numbers() == ["1", "2"]
    expect billed() == ["2027-01-05,10:01,5,2,K13,,G-TUG,2000,open"]
  })
}

test "the form can't withdraw even its own takeoff or landing, or change its tow's glider" {
  with_daemon(() => {
    _ = form("takeoff K8 2027-01-05T10:00 --id a")
    _ = tow_at("10:01", "b")
    _ = form("landing K8 2027-01-05T10:45 --id c")
    expect form("withdraw 1 --id d --reason typo") == attended_only
    expect form("withdraw 3 --id d --reason typo") == attended_only
    expect form("correct 2 --id d --glider K13 --reason typo") == attended_only
    expect form("pair 1 3 --id d") == attended_only
    expect entry_count() == 3
    expect screen("withdraw 2 --id d --reason typo") == "0 entry 4 recorded: entry 2 is withdrawn"
  })
}

test "the form can't withdraw a tow that's the only news of a glider in the air" {
  with_daemon(() => {
    _ = tow_at("10:01", "a")
    withdrawal = "withdraw 1 --id b --reason typo"
    expect form(withdrawal)
      == "1 logbook: refused: a person has to withdraw this tow, since it's a flight of its own and has no landing"
    expect open_numbers() == ["1"] and entry_count() == 1

    // Once a takeoff keeps the glider on the sheet, it goes in under the same id.
    _ = seen("takeoff", "10:00")
    expect form(withdrawal) == "0 entry 3 recorded: entry 1 is withdrawn"
    expect open_numbers() == ["2"] and billed() == []
  })
}

test "the form can't mark a glider as home by withdrawing the tow that names its pilot" {
  with_daemon(() => {
    _ = seen("takeoff", "10:00")
    _ = form("tow K8 2027-01-05T10:01 --tug G-TUG --height 2000 --id a --pilot Ann")
    expect seen("landing", "10:45", "--pilot Bob").contains("HELD")
    withdrawal = "withdraw 2 --id b --reason typo"
    expect form(withdrawal) == "{withdrawal_is_left}, since that would close a flight"
    expect open_numbers() == ["1"] and entry_count() == 3

    expect screen(withdrawal) == "0 entry 4 recorded: entry 2 is withdrawn"
    expect open_numbers() == []
    expect screen("withdraw 2 --id c --reason again") == tow_is_gone
    expect screen("correct 2 --id c --height 900 --reason typo") == tow_is_gone
  })
}

test "the form can't make a join by withdrawing a second tow" {
  with_daemon(() => {
    _ = seen("takeoff", "10:00")
    _ = tow_at("10:00", "a")
    _ = tow_at("10:01", "b")
    expect form("withdraw 3 --id c --reason twice")
      == "{withdrawal_is_left}, since that would join a tow to a takeoff"
    expect open_numbers() == ["1", "2", "3"]
  })
}

test "withdrawing a tow that has landed by itself leaves its landing for a person" {
  is_paired = each(false, true)
  with_daemon(() => {
    _ = tow_at("10:01", "a")
    _ = seen("landing", "10:45")
    if is_paired { expect screen("pair 1 2 --id b").starts_with("0 ") }
    expect form("withdraw 1 --id b --reason typo").ends_with("recorded: entry 1 is withdrawn")
    expect rows_under("LANDINGS").map(row => copy row[..4]) == ["2 K8"] and billed() == []
    expect run_command("sheet 2027-01-05").exit_code == 4
  })
}

test "a tow is its sender's, whoever has corrected it and whichever version logged it" {
  is_old = each(false, true)
  with_daemon(() => {
    if is_old {
      restart_with(:before_own_withdrawals)
    } else {
      _ = seen("takeoff", "10:00")
      _ = tow_at("10:01", "a")
      _ = treasurer("correct 2 --height 2500 --id b --reason barograph")
    }

    withdrawal = "withdraw 2 --id c --reason typo"
    expect treasurer(withdrawal) == attended_only
    expect billed() == ["2027-01-05,10:00,2,1,K8,,G-TUG,2500,open"]
    expect form(withdrawal) == "0 entry 4 recorded: entry 2 is withdrawn"
    expect open_numbers() == ["1"] and billed() == []
    expect seen("landing", "10:45") == "0 entry 5 recorded: K8's flight 1 has landed"
  })
}

test "of several withdrawals of one tow at once, one is recorded" {
  with_daemon(() => {
    _ = seen("takeoff", "10:00")
    _ = tow_at("10:01", "a")
    replies = simulate(only: [], () => {
      tasks.map_index(3, i => form("withdraw 2 --id try-{i} --reason typo"))
    })

    expect replies.count(reply => reply == "0 entry 3 recorded: entry 2 is withdrawn") == 1
    expect replies.count(reply => reply.starts_with("1 logbook: refused: entry 2 isn't")) == 2
    expect entry_count() == 3 and open_numbers() == ["1"]
  })
}
