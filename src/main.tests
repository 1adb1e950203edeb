// These tests run the real main on a simulated machine. That has no /proc, so a fake says who is
// calling, and the scripts in test/ try real processes.
import exec { Script }
import net
import tasks
import server/scenarios {
  CommandResult, main_host, run_command, set_disk_fault, start_command, wait, write_file,
}
import ./ancestry { Lineage }
import ./callers { Callers }

// Every caller descends from the approved program at `position`, or is a stranger if that's none.
pub shared type FakeCallers { pub position: Int? = 0 }

pub FakeCallers is Callers {
  fn identify(self, _connection: net.Conn, launched: [Int]) -> Callers.identify {
    position = @position else return :refused(:stranger)
    :family(Lineage { caller: 77, launched: launched[position] })
  }
}

with scenarios, Callers = FakeCallers {}

const approved = `
  {"programs": [
    {"name": "screen", "command": ["screen"], "attended": true},
    {"name": "treasurer", "command": ["accounts"]},
    {"name": "form", "command": ["form"]}
  ]}
  `

pub fn with_daemon(scene: fn()) {
  for name in ["screen", "accounts", "form", "/bin/sh"] {
    Exec.register(name, Script { steps: [:sleep(1000h)] })
  }

  settings: [Str] = ["LOGBOOK_DIR=club", "TZ=UTC"]
  scenarios.run(
    main,
    autostart: false,
    settings: settings,
    files: [("programs.json", approved)],
    () => {
      main_host().start_service("serve programs.json")
      wait(1s)  // A service counts as started once it handles SIGTERM, which is before it listens.
      scene()
    },
  )
}

// Earlier versions wrote these files, and the zeros that they reserved have been cut off.
const old_logbooks = embed "../test/old_logbooks/"

// Each is a folder of test/old_logbooks.
pub type OldLogbook =
  // In the last entry, the treasurer makes a match by correcting a pilot.
  | script_made_a_match
  // From the last version without tows. It holds K8's takeoff at 23:59 on 4 January.
  | before_tows
  // From the last version in which only a person withdrew. It holds K8's takeoff, the form's tow,
  // and the treasurer's correction of that tow's height.
  | before_own_withdrawals
  // From the last version that took Yılmaz and YILMAZ for two pilots. It holds a takeoff by one, a
  // tow by the other, and a landing.
  | two_spellings
  // The same, after the screen has sent `pair 2 3`.
  | two_spellings_paired

pub fn restart_with(logbook: OldLogbook) {
  main_host().kill()
  for (path, contents) in old_logbooks {
    name = path.strip_prefix("{logbook.name}/") else continue
    write_file("club/{name}", contents)
  }

  main_host().start()
}

// Runs a command, and returns its exit code and all that it printed.
pub fn said(arguments: Str) -> Text {
  result = run_command(arguments)
  "{result.exit_code} {result.stdout}{result.stderr}".trim()
}

// These three run a command as one of the approved programs. Later calls are that program's too.
pub fn screen(arguments: Str) -> Text {
  Callers.position = 0
  said(arguments)
}

pub fn treasurer(arguments: Str) -> Text {
  Callers.position = 1
  said(arguments)
}

pub fn form(arguments: Str) -> Text {
  Callers.position = 2
  said(arguments)
}

// The screen's report of a takeoff or a landing of K8 on 5 January.
pub fn seen(kind: Str, time: Str, options: Str = "") -> Text {
  screen("{kind} K8 2027-01-05T{time} --id {kind}-{time} {options}")
}

// The form's report of a tow of K8 on 5 January.
pub fn tow_at(time: Str, id: Str) -> Text {
  form("tow K8 2027-01-05T{time} --tug G-TUG --height 2000 --id {id}")
}

// Sends the pieces on one connection, and returns the reply.
pub fn exchange(pieces: [Str]) -> Text {
  main_host().run_function(() => {
    connection = net.connect_at("club/socket") catch e { panic("{e}") }
    for piece in pieces {
      connection.add(piece) catch e { panic("{e}") }
      _ = tasks.sleep(10ms)
    }

    _ = Net.shutdown(connection)
    (connection.next() catch e { panic("{e}") } else []).utf8_lossy()
  })
}

pub const takeoff_line =
  `{"id":"t1","action":{"type":"takeoff","glider":"K8","at":"2027-03-01T08:00:00Z"}}`

pub fn entry_count() -> Int { run_command("entries").stdout.lines().size }

pub fn times_listed(id: Str) -> Int {
  listing = run_command("entries")
  expect listing.exit_code == 0
  listing.stdout.count("\"id\":\"{id}\"")
}

// The rows under one heading of the sheet for 5 January, with one space between columns.
pub fn rows_under(heading: Str) -> List<Text> {
  sections = run_command("sheet 2027-01-05").stdout
  section =
    sections.split_text("\n\n").first_where(text => text.starts_with(heading)) else return []
  section.lines()[2..].map(row => row.words().list().join(" "))
}

pub fn open_numbers() -> List<Text> { rows_under("UNACCOUNTED").map(row => copy row.cut(' ').0) }

// The treasurer's list up to 5 January, after its header.
pub fn billed(from: Str = "2027-01-05") -> List<Text> {
  result = run_command("tows {from} 2027-01-05")
  lines = result.stdout.lines()
  expect result.exit_code == 0 and lines[0] == "date,time,tow,flight,glider,pilot,tug,height,state"
  lines[1..].map(line => copy line)
}

pub const left_to_a_person = "1 logbook: refused: a person has to make this correction"

const tow_is_gone =
  "1 logbook: refused: entry 2 isn't a takeoff, a tow or a landing, or was withdrawn"

const withdrawal_is_left = "1 logbook: refused: a person has to withdraw this tow"

test "the form withdraws its own tow, and that outlasts the daemon" {
  with_daemon(() => {
    _ = seen("takeoff", "10:00", "--pilot Ann")
    _ = tow_at("10:01", "a")
    _ = seen("landing", "10:45")
    withdrawal = `withdraw 2 --id b --reason "winch launch"`
    expect form(withdrawal) == "0 entry 4 recorded: entry 2 is withdrawn"
    expect rows_under("Flights") == ["1 K8 Ann 10:00 screen 10:45 3 screen 0:45"]
    expect run_command("sheet 2027-01-05").exit_code == 0
    expect rows_under("Tows") == [] and billed() == []
    expect rows_under("Changes")
      == ["4 2027-03-01 09:00 form withdrew tow 2 (K8 at 10:01): winch launch"]

    main_host().kill()
    main_host().start()
    expect form(withdrawal) == "0 entry 4 was already recorded: entry 2 is withdrawn"
    expect exchange([
      `{"id":"b","action":{"type":"withdraw","entry":2,"reason":"winch launch"}}`,
      "\n",
    ]).contains(`"entry":4,"program":"form","is_repeat":true,"state":"withdrawn"`)
    expect tow_at("10:01", "a") == "0 entry 2 was already recorded: entry 2 is withdrawn"
    expect form("withdraw 2 --id c --reason again") == tow_is_gone
    expect billed() == [] and entry_count() == 4
  })
}

test "the form takes back the wrong glider's tow, and sends the right one" {
  with_daemon(() => {
    _ = seen("takeoff", "10:00")
    _ = screen("takeoff K13 2027-01-05T10:01 --id a")
    _ = tow_at("10:01", "a")
    expect form("withdraw 3 --id b --reason K13") == "0 entry 4 recorded: entry 3 is withdrawn"
    expect form("tow K13 2027-01-05T10:01 --tug G-TUG --height 2000 --id c")
      == "0 entry 5 recorded: K13's flight 2 is open"
    expect open_numbers() == ["1", "2"]
    expect billed() == ["2027-01-05,10:01,5,2,K13,,G-TUG,2000,open"]
  })
}

const attended_only = "1 logbook: refused: only an attended program may pair, change the glider, "
  + "or withdraw a takeoff, a landing or another program's tow"

test "the form can't withdraw even its own takeoff or landing, or change its tow's glider" {
  with_daemon(() => {
    _ = form("takeoff K8 2027-01-05T10:00 --id a")
    _ = tow_at("10:01", "b")
    _ = form("landing K8 2027-01-05T10:45 --id c")
    expect form("withdraw 1 --id d --reason typo") == attended_only
    expect form("withdraw 3 --id d --reason typo") == attended_only
    expect form("correct 2 --id d --glider K13 --reason typo") == attended_only
    expect form("pair 1 3 --id d") == attended_only
    expect entry_count() == 3
    expect screen("withdraw 2 --id d --reason typo") == "0 entry 4 recorded: entry 2 is withdrawn"
  })
}

test "the form can't withdraw a tow that's the only news of a glider in the air" {
  with_daemon(() => {
    _ = tow_at("10:01", "a")
    withdrawal = "withdraw 1 --id b --reason typo"
    expect form(withdrawal)
      == "1 logbook: refused: a person has to withdraw this tow, since it's a flight of its own and has no landing"
    expect open_numbers() == ["1"] and entry_count() == 1

    // Once a takeoff keeps the glider on the sheet, it goes in under the same id.
    _ = seen("takeoff", "10:00")
    expect form(withdrawal) == "0 entry 3 recorded: entry 1 is withdrawn"
    expect open_numbers() == ["2"] and billed() == []
  })
}

test "the form can't mark a glider as home by withdrawing the tow that names its pilot" {
  with_daemon(() => {
    _ = seen("takeoff", "10:00")
    _ = form("tow K8 2027-01-05T10:01 --tug G-TUG --height 2000 --id a --pilot Ann")
    expect seen("landing", "10:45", "--pilot Bob").contains("HELD")
    withdrawal = "withdraw 2 --id b --reason typo"
    expect form(withdrawal) == "{withdrawal_is_left}, since that would close a flight"
    expect open_numbers() == ["1"] and entry_count() == 3

    expect screen(withdrawal) == "0 entry 4 recorded: entry 2 is withdrawn"
    expect open_numbers() == []
    expect screen("withdraw 2 --id c --reason again") == tow_is_gone
    expect screen("correct 2 --id c --height 900 --reason typo") == tow_is_gone
  })
}

test "the form can't make a join by withdrawing a second tow" {
  with_daemon(() => {
    _ = seen("takeoff", "10:00")
    _ = tow_at("10:00", "a")
    _ = tow_at("10:01", "b")
    expect form("withdraw 3 --id c --reason twice")
      == "{withdrawal_is_left}, since that would join a tow to a takeoff"
    expect open_numbers() == ["1", "2", "3"]
  })
}

test "withdrawing a tow that has landed by itself leaves its landing for a person" {
  is_paired = each(false, true)
  with_daemon(() => {
    _ = tow_at("10:01", "a")
    _ = seen("landing", "10:45")
    if is_paired { expect screen("pair 1 2 --id b").starts_with("0 ") }
    expect form("withdraw 1 --id b --reason typo").ends_with("recorded: entry 1 is withdrawn")
    expect rows_under("LANDINGS").map(row => copy row[..4]) == ["2 K8"] and billed() == []
    expect run_command("sheet 2027-01-05").exit_code == 4
  })
}

test "a tow is its sender's, whoever has corrected it and whichever version logged it" {
  is_old = each(false, true)
  with_daemon(() => {
    if is_old {
      restart_with(:before_own_withdrawals)
    } else {
      _ = seen("takeoff", "10:00")
      _ = tow_at("10:01", "a")
      _ = treasurer("correct 2 --height 2500 --id b --reason barograph")
    }

    withdrawal = "withdraw 2 --id c --reason typo"
    expect treasurer(withdrawal) == attended_only
    expect billed() == ["2027-01-05,10:00,2,1,K8,,G-TUG,2500,open"]
    expect form(withdrawal) == "0 entry 4 recorded: entry 2 is withdrawn"
    expect open_numbers() == ["1"] and billed() == []
    expect seen("landing", "10:45") == "0 entry 5 recorded: K8's flight 1 has landed"
  })
}

test "of several withdrawals of one tow at once, one is recorded" {
  with_daemon(() => {
    _ = seen("takeoff", "10:00")
    _ = tow_at("10:01", "a")
    replies = simulate(only: [], () => {
      tasks.map_index(3, i => form("withdraw 2 --id try-{i} --reason typo"))
    })

    expect replies.count(reply => reply == "0 entry 3 recorded: entry 2 is withdrawn") == 1
    expect replies.count(reply => reply.starts_with("1 logbook: refused: entry 2 isn't")) == 2
    expect entry_count() == 3 and open_numbers() == ["1"]
  })
}

const one_pilot: List<(Text, Text)> = [
  ("Yılmaz", "YILMAZ"),
  ("Strauß", "STRAUSS"),
  ("Şahin", "ŞAHİN"),
  ("Ann", "Ann "),
  ("Åsa", "A\u{30a}sa"),
  ("Νίκος", "ΝΊΚΟΣ"),
]

// Entries 1 to 3: a takeoff and a tow that name these pilots, and a landing.
fn fly_towed(on_takeoff: Str, on_tow: Str) {
  _ = seen("takeoff", "10:00", "--pilot \"{on_takeoff}\"")
  _ = form("tow K8 2027-01-05T10:01 --tug G-TUG --height 2000 --id a --pilot \"{on_tow}\"")
  _ = seen("landing", "10:45")
}

fn expect_one_landed_flight(pilot: Str) {
  expect rows_under("Flights").map(row => row.ends_with("10:45 3 screen 0:45")) == [true]
  expect run_command("sheet 2027-01-05").exit_code == 0
  expect billed() == ["2027-01-05,10:00,2,1,K8,{pilot},G-TUG,2000,landed"]
}

test "a tow joins a takeoff that spells its pilot another way" {
  (first, second) = each(one_pilot)
  with_daemon(() => {
    fly_towed(first, second)
    expect_one_landed_flight(first)
    expect run_command("entries").stdout.lines()[1].contains("\"pilot\":\"{second}\"")
  })
}

test "a tow doesn't join a takeoff whose pilot has another accent" {
  with_daemon(() => {
    fly_towed("Müller", "Muller")
    expect open_numbers() == ["1", "2"]
    expect rows_under("LANDINGS").map(row => copy row[..4]) == ["3 K8"]
  })
}

test "a landing closes a flight that spells its pilot another way, but not another pilot's" {
  (first, second) = each(one_pilot + [("Müller", "Muller"), ("Ann", "Anne")])
  with_daemon(() => {
    _ = seen("takeoff", "10:00", "--pilot \"{first}\"")
    reply = seen("landing", "10:45", "--pilot \"{second}\"")
    expect reply.ends_with(
      if one_pilot.has((first, second)) { "flight 1 has landed" } else { "names another pilot" }
    )
  })
}

test "an older logbook's names are compared in the same way, and its pairings stand" {
  is_paired = each(false, true)
  with_daemon(() => {
    restart_with(if is_paired { :two_spellings_paired } else { :two_spellings })
    if is_paired {
      expect screen("pair 2 3 --id b")
        == "0 entry 4 was already recorded: K8's flight 2 has landed, and it has 1 other flight open"
      expect entry_count() == 4 and open_numbers() == ["1"]
      expect billed() == ["2027-01-05,10:01,2,2,K8,YILMAZ,G-TUG,2000,landed"]
    } else {
      expect_one_landed_flight("Yılmaz")
    }
  })
}
