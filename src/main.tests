// These tests run the real main on a simulated machine. That has no /proc, so a fake says who is
// calling, and the scripts in test/ try real processes.
import exec { Script }
import net
import tasks
import server/scenarios { CommandResult, main_host, run_command, wait }
import ./ancestry { Lineage }
import ./callers { Callers }

// Every caller descends from the approved program at `position`, or is a stranger if that's none.
shared type FakeCallers { position: Int? = 0 }

FakeCallers is Callers {
  fn identify(self, _connection: net.Conn, launched: [Int]) -> Callers.identify {
    position = @position else return :refused(:stranger)
    :family(Lineage { caller: 77, launched: launched[position] })
  }
}

with scenarios, Callers = FakeCallers {}

const approved = `
  {"programs": [
    {"name": "screen", "command": ["screen"], "attended": true},
    {"name": "treasurer", "command": ["accounts"]}
  ]}
  `

fn with_daemon(scene: fn()) {
  for name in ["screen", "accounts"] { Exec.register(name, Script { steps: [:sleep(1000h)] }) }
  settings: [Str] = ["LOGBOOK_DIR=club", "TZ=UTC"]
  scenarios.run(
    main,
    autostart: false,
    settings: settings,
    files: [("programs.json", approved)],
    () => {
      main_host().start_service("serve programs.json")
      wait(1s)  // A service counts as started once it handles SIGTERM, which is before it listens.
      scene()
    },
  )
}

// Sends the pieces on one connection, and returns the reply.
fn exchange(pieces: [Str]) -> Text {
  main_host().run_function(() => {
    connection = net.connect_at("club/socket") catch e { panic("{e}") }
    for piece in pieces {
      connection.add(piece) catch e { panic("{e}") }
      _ = tasks.sleep(10ms)
    }

    _ = Net.shutdown(connection)
    (connection.next() catch e { panic("{e}") } else []).utf8_lossy()
  })
}

const takeoff_line =
  `{"id":"t1","action":{"type":"takeoff","glider":"K8","at":"2027-03-01T08:00:00Z"}}`

test "an entry is stamped with the program that its caller descends from" {
  with_daemon(() => {
    expect exchange([takeoff_line, "\n"]).contains(`"entry":1,"program":"screen"`)
    Callers.position = 1
    expect exchange([takeoff_line, "\n"]).contains(`"entry":2,"program":"treasurer"`)
  })
}

test "a stranger is told why it's refused" {
  with_daemon(() => {
    Callers.position = none
    expect exchange([takeoff_line + "\n"]).contains(`"refused","reason":"the caller wasn't started`)
    Callers.position = 0
    expect exchange([takeoff_line + "\n"])
      .contains(`"entry":1,"program":"screen","is_repeat":false`)
  })
}

test "a request that's cut short or too long is refused" {
  with_daemon(() => {
    expect exchange([takeoff_line]).contains("has to end with a newline")
    expect exchange([" ".repeat(20_000)]).contains("too long")
  })
}

test "a second daemon doesn't start" {
  with_daemon(() => {
    expect run_command("--dir club serve programs.json")
      == CommandResult { exit_code: 1, stderr: "logbook: another daemon is using club\n" }
    expect exchange([takeoff_line + "\n"]).contains("recorded")
  })
}
