// These tests run the real main on a simulated machine. That has no /proc, so a fake says who is
// calling, and the scripts in test/ try real processes.
import exec { Script }
import net
import tasks
import server/scenarios {
  CommandResult, main_host, run_command, set_disk_fault, start_command, wait,
}
import ./ancestry { Lineage }
import ./callers { Callers }

// Every caller descends from the approved program at `position`, or is a stranger if that's none.
shared type FakeCallers { position: Int? = 0 }

FakeCallers is Callers {
  fn identify(self, _connection: net.Conn, launched: [Int]) -> Callers.identify {
    position = @position else return :refused(:stranger)
    :family(Lineage { caller: 77, launched: launched[position] })
  }
}

with scenarios, Callers = FakeCallers {}

const approved = `
  {"programs": [
    {"name": "screen", "command": ["screen"], "attended": true},
    {"name": "treasurer", "command": ["accounts"]}
  ]}
  `

fn with_daemon(scene: fn()) {
  for name in ["screen", "accounts"] { Exec.register(name, Script { steps: [:sleep(1000h)] }) }
  settings: [Str] = ["LOGBOOK_DIR=club", "TZ=UTC"]
  scenarios.run(
    main,
    autostart: false,
    settings: settings,
    files: [("programs.json", approved)],
    () => {
      main_host().start_service("serve programs.json")
      wait(1s)  // A service counts as started once it handles SIGTERM, which is before it listens.
      scene()
    },
  )
}

// Sends the pieces on one connection, and returns the reply.
fn exchange(pieces: [Str]) -> Text {
  main_host().run_function(() => {
    connection = net.connect_at("club/socket") catch e { panic("{e}") }
    for piece in pieces {
      connection.add(piece) catch e { panic("{e}") }
      _ = tasks.sleep(10ms)
    }

    _ = Net.shutdown(connection)
    (connection.next() catch e { panic("{e}") } else []).utf8_lossy()
  })
}

const takeoff_line =
  `{"id":"t1","action":{"type":"takeoff","glider":"K8","at":"2027-03-01T08:00:00Z"}}`

test "an entry is stamped with the program that its caller descends from" {
  with_daemon(() => {
    expect exchange([takeoff_line, "\n"]).contains(`"entry":1,"program":"screen"`)
    Callers.position = 1
    expect exchange([takeoff_line, "\n"]).contains(`"entry":2,"program":"treasurer"`)
  })
}

test "a stranger is told why it's refused" {
  with_daemon(() => {
    Callers.position = none
    expect exchange([takeoff_line + "\n"]).contains(`"refused","reason":"the caller wasn't started`)
    Callers.position = 0
    expect exchange([takeoff_line + "\n"])
      .contains(`"entry":1,"program":"screen","is_repeat":false`)
  })
}

test "a request that's cut short or too long is refused" {
  with_daemon(() => {
    expect exchange([takeoff_line]).contains("has to end with a newline")
    expect exchange([" ".repeat(20_000)]).contains("too long")
  })
}

test "a second daemon doesn't start" {
  with_daemon(() => {
    expect run_command("--dir club serve programs.json")
      == CommandResult { exit_code: 1, stderr: "logbook: another daemon is using club\n" }
    expect exchange([takeoff_line + "\n"]).contains("recorded")
  })
}

fn said(arguments: Str) -> Text {
  result = run_command(arguments)
  "{result.exit_code} {result.stdout}{result.stderr}".trim()
}

test "the client sends each kind of entry" {
  with_daemon(() => {
    expect said("takeoff k8 2027-03-01T07:00 --id a --pilot Ann")
      == "0 entry 1 recorded: K8's flight 1 is open"
    expect said("takeoff K8 2027-03-01T07:00 --id a --pilot Ann")
      == "0 entry 1 was already recorded: K8's flight 1 is open"
    expect said("landing K8 2027-03-01T08:00 --id b --pilot Bo")
      == "0 entry 2 recorded: K8's landing is HELD for a person to check: the takeoff names another pilot"
    expect said("pair 1 2 --id c") == "0 entry 3 recorded: K8's flight 1 has landed"
    expect said("correct 1 --id d --glider k13 --time 2027-03-01T07:05 --reason typo")
      == "0 entry 4 recorded: K13's flight 1 is open"
    expect said("withdraw 2 --id e --reason typo") == "0 entry 5 recorded: entry 2 is withdrawn"
  })
}

test "the client's exit code says whether to send the entry again" {
  with_daemon(() => {
    expect said("takeoff K8 noon --id a").starts_with("2 logbook: a time is written as")
    expect said("takeoff K8/ 2027-03-01T07:00 --id a").starts_with("2 logbook: a glider's name")
    expect said("withdraw 1 --id a --reason typo").starts_with("1 logbook: refused: entry 1 isn't")
    main_host().kill()
    expect said("takeoff K8 2027-03-01T07:00 --id a").starts_with("3 logbook: not confirmed")
  })
}

test "the client waits for a daemon that's restarting" {
  with_daemon(() => {
    main_host().kill()
    process = start_command("takeoff K8 2027-03-01T07:00 --id a")
    wait(3s)
    main_host().start()
    expect process.wait_for_exit(10s) == 0
  })
}

test "a full disk gets no acknowledgment, and the entry goes in once there's room" {
  with_daemon(() => {
    set_disk_fault(:full)
    expect said("takeoff K8 2027-03-01T07:00 --id a").starts_with("3 logbook: not confirmed")
    set_disk_fault(:ok)
    expect said("takeoff K8 2027-03-01T07:00 --id a") == "0 entry 1 recorded: K8's flight 1 is open"
  })
}

test "callers that send the same entry at once share one number" {
  with_daemon(() => {
    replies =
      simulate(only: [], () => tasks.map_index(3, _ => said("takeoff K8 2027-03-01T07:00 --id a")))
    expect replies.all(reply => reply.starts_with("0 entry 1 "))
    expect replies.count(reply => reply.contains("already")) == 2
  })
}

test "anyone can read the sheet, whether or not the daemon is running" {
  with_daemon(() => {
    expect said("sheet") == "0 Flight sheet for 2027-03-01\n\nNo takeoffs are logged for this day."
    _ = said("takeoff K8 2027-03-01T07:00 --id a")
    Callers.position = none
    sheet = said("sheet")
    expect sheet.starts_with("4 ") and sheet.contains("UNACCOUNTED FOR")
    main_host().power_loss()
    expect said("sheet") == sheet
  })
}

test "the wrong folder doesn't give an all-clear" {
  with_daemon(() => {
    expect said("--dir elsewhere sheet")
      .starts_with("1 logbook: the logbook in elsewhere can't be read")
  })
}

test "the list of entries has who sent each one" {
  with_daemon(() => {
    _ = said("takeoff K8 2027-03-01T07:00 --id a")
    listed = json.parse(run_command("entries").stdout) catch e { panic("{e}") }
    expect listed.at("sender").json() == `{"program":"screen","is_attended":true,"process":77}`
    expect listed.at("action").json()
      == `{"type":"takeoff","glider":"K8","at":"2027-03-01T07:00:00.000Z"}`
  })
}

fn times_listed(id: Str) -> Int {
  listing = run_command("entries")
  expect listing.exit_code == 0
  listing.stdout.count("\"id\":\"{id}\"")
}

test "whatever fails, an acknowledged entry is kept, and a retry doesn't double it" {
  set_time_limit(120s)
  with_daemon(() => {
    sends = [
      ("a", "takeoff K8 2027-03-01T07:00 --id a"),
      ("b", "landing K8 2027-03-01T08:00 --id b"),
    ]
    codes = simulate(() => sends.map(((_, arguments)) => run_command(arguments).exit_code))
    wait(1s)
    for i, (id, arguments) in sends {
      if codes[i] == 0 { expect times_listed(id) == 1 }
      expect run_command(arguments).exit_code == 0
    }

    main_host().power_loss()
    expect times_listed("a") == 1 and times_listed("b") == 1

    // If the fault let the landing get in before its takeoff, it waits for a person.
    is_in_order = run_command("entries").stdout.lines()[0].contains("takeoff")
    expect run_command("sheet").exit_code == if is_in_order { 0 } else { 4 }
  })
}

test "a caller whose ancestry can't be confirmed gets nothing in" {
  refusal = each(ancestry.Refusal.all)
  with_daemon(() => {
    Callers.identify.answer_next(:refused(refusal))
    status = if refusal is :unreadable { "try_again" } else { "refused" }
    expect exchange([takeoff_line + "\n"])
      == "\{\"status\":\"{status}\",\"reason\":\"{refusal.reason}\"}\n"
    expect run_command("entries") == CommandResult {}
  })
}
