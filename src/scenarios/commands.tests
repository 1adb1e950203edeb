// The command line: its arguments, what it prints and its exit codes.
import server/scenarios { main_host, run_command, write_file }
import ../callers { Callers }
import ../main { FakeCallers, exchange, form, said, seen, takeoff_line, with_daemon, with_machine }

with scenarios, Callers = FakeCallers {}

test "the client sends each kind of entry" {
  with_daemon(() => {
    expect said("takeoff k8 2027-03-01T07:00 --id a --pilot Ann")
      == "0 entry 1 recorded: K8's flight 1 is open"
    expect said("takeoff K8 2027-03-01T07:00 --id a --pilot Ann")
      == "0 entry 1 was already recorded: K8's flight 1 is open"
    expect said("landing K8 2027-03-01T08:00 --id b --pilot Bo")
      == "0 entry 2 recorded: K8's landing is HELD for a person to check: the takeoff names another pilot"
    expect said("pair 1 2 --id c") == "0 entry 3 recorded: K8's flight 1 has landed"
    expect said("correct 1 --id d --glider k13 --time 2027-03-01T07:05 --reason typo")
      == "0 entry 4 recorded: K13's flight 1 is open"
    expect said("withdraw 2 --id e --reason typo") == "0 entry 5 recorded: entry 2 is withdrawn"
  })
}

test "the client's exit code says whether to send the entry again" {
  with_daemon(() => {
    expect said("takeoff K8 noon --id a").starts_with("2 logbook: a time is written as")
    expect said("takeoff K8/ 2027-03-01T07:00 --id a").starts_with("2 logbook: a glider's name")
    expect said("withdraw 1 --id a --reason typo").starts_with("1 logbook: refused: entry 1 isn't")
    main_host().kill()
    expect said("takeoff K8 2027-03-01T07:00 --id a").starts_with("3 logbook: not confirmed")
  })
}

test "a tow's tug and height are checked before it's sent" {
  with_daemon(() => {
    command = "tow k8 2027-01-05T11:00 --id a"
    for height in ["20001", "2.5", "-1", "high"] {
      expect form("{command} --tug G-TUG --height {height}").starts_with("2 ")
    }

    expect form("{command} --tug G/TUG --height 0").starts_with("2 logbook: a tug's name")
    expect form("{command} --tug G-TUG").starts_with("2 ")
    expect form("{command} --tug g-tug --height 0 --pilot Ann").starts_with("0 entry 1 recorded")
    expect form("{command} --tug G-TUG --height 1 --pilot Ann").starts_with("1 logbook: refused")
    expect run_command("entries").stdout.ends_with(
      `"action":{"type":"tow","glider":"K8","at":"2027-01-05T11:00:00.000Z",`
        + "\"tug\":\"G-TUG\",\"height\":0,\"pilot\":\"Ann\"}}\n"
    )
  })
}

test "there's no list for bad dates, or from the wrong folder" {
  with_daemon(() => {
    for dates in [
      "2027-01-06 2027-01-05",
      "2027-02-30 2027-03-01",
      "2027-01-05 soon",
      "2027-01-05",
    ] {
      result = run_command("tows {dates}")
      expect result.exit_code == 2 and result.stdout == ""
    }

    expect said("--dir elsewhere tows 2027-01-05 2027-01-05")
      .starts_with("1 logbook: the logbook in")
  })
}

test "a list in which two programs have the same name starts neither" {
  with_machine(["LOGBOOK_DIR=club"], () => {
    write_file(
      "twins.json",
      `{"programs": [{"name": "a", "command": ["screen"]}, {"name": "a", "command": ["form"]}]}`,
    )
    result = run_command("serve twins.json")
    expect result.exit_code == 2 and result.stderr.contains("two programs have the same name")
    expect Exec.calls == []
  })
}

test "a command has to be told the logbook's folder" {
  with_machine([], () => {
    expect said("sheet")
      .starts_with("2 logbook: name the logbook's folder, by --dir or LOGBOOK_DIR")
  })
}

test "an id, a name or a reason is 1 to 200 bytes long, on the command line and the socket" {
  with_daemon(() => {
    for text in ["", "x".repeat(201)] {
      expect said("pair 1 2 --id \"{text}\"")
        == "2 logbook: --id: has to be 1 to 200 bytes long (see --help)"
      expect exchange([takeoff_line.replace("t1", text), "\n"])
        .contains("has to be 1 to 200 bytes long")
    }

    expect seen("takeoff", "10:00", "--pilot {"x".repeat(200)}").starts_with("0 entry 1 recorded")
  })
}
