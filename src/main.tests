// Helpers for the tests in scenarios/, which has a file for each subject. They run the real main on
// a simulated machine. That has no /proc, so a fake says who is calling, and the scripts in test/
// try real processes.
import exec { Script }
import net
import tasks
import server/scenarios { main_host, run_command, wait, write_file }
import ./ancestry { Lineage }
import ./callers { Callers }

// Every caller descends from the approved program at `position`, or is a stranger if that's none.
pub shared type FakeCallers { pub position: Int? = 0 }

pub FakeCallers is Callers {
  fn identify(self, _connection: net.Conn, launched: [Int]) -> Callers.identify {
    position = @position else return :refused(:stranger)
    :family(Lineage { caller: 77, launched: launched[position] })
  }
}

with scenarios, Callers = FakeCallers {}

const approved = `
  {"programs": [
    {"name": "screen", "command": ["screen"], "attended": true},
    {"name": "treasurer", "command": ["accounts"]},
    {"name": "form", "command": ["form"]}
  ]}
  `

// No daemon is running yet. Each setting is an environment variable.
pub fn with_machine(settings: [Str], scene: fn()) {
  for name in ["screen", "accounts", "form", "/bin/sh"] {
    Exec.register(name, Script { steps: [:sleep(1000h)] })
  }

  scenarios.run(
    main,
    autostart: false,
    settings: settings,
    files: [("programs.json", approved)],
    scene,
  )
}

pub fn with_daemon(time_zone: Str = "UTC", scene: fn()) {
  with_machine(["LOGBOOK_DIR=club", "TZ={time_zone}"], () => {
    main_host().start_service("serve programs.json")
    wait(1s)  // A service counts as started once it handles SIGTERM, which is before it listens.
    scene()
  })
}

// Earlier versions wrote these files, and the zeros that they reserved have been cut off.
const old_logbooks = embed "../test/old_logbooks/"

// Each is a folder of test/old_logbooks.
pub type OldLogbook =
  // In the last entry, the treasurer makes a match by correcting a pilot.
  | script_made_a_match
  // From the last version without tows. It holds K8's takeoff at 23:59 on 4 January.
  | before_tows
  // From the last version in which only a person withdrew. It holds K8's takeoff, the form's tow,
  // and the treasurer's correction of that tow's height.
  | before_own_withdrawals
  // From the last version that took Yılmaz and YILMAZ for two pilots. It holds a takeoff by one, a
  // tow by the other, and a landing.
  | two_spellings
  // The same, after the screen has sent `pair 2 3`.
  | two_spellings_paired

pub fn restart_with(logbook: OldLogbook) {
  main_host().kill()
  for (path, contents) in old_logbooks {
    name = path.strip_prefix("{logbook.name}/") else continue
    write_file("club/{name}", contents)
  }

  main_host().start()
}

// Runs a command, and returns its exit code and all that it printed.
pub fn said(arguments: Str) -> Text {
  result = run_command(arguments)
  "{result.exit_code} {result.stdout}{result.stderr}".trim()
}

// These three run a command as one of the approved programs. Later calls are that program's too.
pub fn screen(arguments: Str) -> Text {
  Callers.position = 0
  said(arguments)
}

pub fn treasurer(arguments: Str) -> Text {
  Callers.position = 1
  said(arguments)
}

pub fn form(arguments: Str) -> Text {
  Callers.position = 2
  said(arguments)
}

// The screen's report of a takeoff or a landing of K8 on 5 January.
pub fn seen(kind: Str, time: Str, options: Str = "") -> Text {
  screen("{kind} K8 2027-01-05T{time} --id {kind}-{time} {options}")
}

// The form's report of a tow of K8 on 5 January.
pub fn tow_at(time: Str, id: Str) -> Text {
  form("tow K8 2027-01-05T{time} --tug G-TUG --height 2000 --id {id}")
}

// Sends the pieces on one connection, and returns the reply.
pub fn exchange(pieces: [Str]) -> Text {
  main_host().run_function(() => {
    connection = net.connect_at("club/socket") catch e { panic("{e}") }
    for piece in pieces {
      connection.add(piece) catch e { panic("{e}") }
      _ = tasks.sleep(10ms)
    }

    _ = Net.shutdown(connection)
    (connection.next() catch e { panic("{e}") } else []).utf8_lossy()
  })
}

pub const takeoff_line =
  `{"id":"t1","action":{"type":"takeoff","glider":"K8","at":"2027-03-01T08:00:00Z"}}`

pub fn entry_count() -> Int { run_command("entries").stdout.lines().size }

pub fn times_listed(id: Str) -> Int {
  listing = run_command("entries")
  expect listing.exit_code == 0
  listing.stdout.count("\"id\":\"{id}\"")
}

// The rows under one heading of a day's sheet, with one space between columns.
pub fn rows_under(heading: Str, date: Str = "2027-01-05") -> List<Text> {
  sections = run_command("sheet {date}").stdout
  section =
    sections.split_text("\n\n").first_where(text => text.starts_with(heading)) else return []
  section.lines()[2..].map(row => row.words().list().join(" "))
}

pub fn open_numbers() -> List<Text> { rows_under("UNACCOUNTED").map(row => copy row.cut(' ').0) }

// The treasurer's list up to 5 January, after its header.
pub fn billed(from: Str = "2027-01-05") -> List<Text> {
  result = run_command("tows {from} 2027-01-05")
  lines = result.stdout.lines()
  expect result.exit_code == 0 and lines[0] == "date,time,tow,flight,glider,pilot,tug,height,state"
  lines[1..].map(line => copy line)
}

pub const left_to_a_person = "1 logbook: refused: a person has to make this correction"
