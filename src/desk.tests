import system { FakeDisk, FakeLog, FsError }
import ./samples { at, correction, landing, pair, takeoff, tow, withdrawal }
import ./steps { Step, Vocabulary }

with Fs, Disk, FileInfo, FileControl = FakeDisk.new(), Log = FakeLog.new()

fn ask(edit logbook: Journal, line: Str) -> Text {
  json.encode(answer(edit logbook, Sender { program: "tow", is_attended: true, process: 7 }, line))
}

fn tell(edit logbook: Journal, action: Action) -> Reply {
  request = Request { id: "{logbook.book.entries.size}", action }
  json.decode<Reply>(ask(edit logbook, json.encode(request)))
}

fn message_for(edit logbook: Journal, action: Action) -> Text {
  :recorded(recorded) = tell(edit logbook, action) else panic("the entry wasn't recorded")
  "{recorded.state.name}: {recorded.message}"
}

const takeoff_line =
  `{"id":"t1","action":{"type":"takeoff","glider":"K8","at":"2027-03-01T08:00:00Z"}}`

test "a request and its retry get the same number" {
  var logbook = Journal.open("club")
  reply = `{"status":"recorded","entry":1,"program":"tow","is_repeat":false,"state":"open",`
    + `"message":"K8's flight 1 is open"}`
  expect ask(edit logbook, takeoff_line) == reply
  expect ask(edit logbook, takeoff_line) == reply.replace("false", "true")
}

test "a request that's malformed, or names its own program, is refused" {
  var logbook = Journal.open("club")
  (from, to) = each(
    (`"id"`, `"program":"screen","id"`),
    (`"t1"`, `""`),
    ("K8", "k8"),
    ("takeoff", "loop"),
    (`,"at":"2027-03-01T08:00:00Z"`, ""),
    ("}}", "}"),
  )

  expect ask(edit logbook, takeoff_line.replace(from, to)).starts_with(`{"status":"refused"`)
  expect logbook.book.entries.is_empty()
}

const tow_line = `{"id":"t1","action":{"type":"tow","glider":"K8","at":"2027-03-01T08:00:00Z",`
  + `"tug":"G-TUG","height":2000}}`

test "a tow needs a tug's name, and a whole height from 0 to 20000" {
  var logbook = Journal.open("club")
  (from, to) = each(
    ("2000", "20001"),
    ("2000", "-1"),
    ("2000", "2.5"),
    (`,"height":2000`, ""),
    ("G-TUG", "g-tug"),
    (`"tug":"G-TUG",`, ""),
  )

  expect ask(edit logbook, tow_line.replace(from, to)).starts_with(`{"status":"refused"`)
  expect ask(edit logbook, tow_line.replace("2000", each("0", "20000", `2000,"pilot":"Ann"`)))
    == `{"status":"recorded","entry":1,"program":"tow","is_repeat":false,"state":"open",`
      + `"message":"K8's flight 1 is open"}`
}

test "each reply says how things now stand" {
  var logbook = Journal.open("club")
  expect message_for(edit logbook, takeoff("K8", at(6, 0))) == "open: K8's flight 1 is open"
  expect message_for(edit logbook, takeoff("K8", at(7, 0)))
    == "open: K8's flight 2 is open, and it has 1 other flight open"
  expect message_for(edit logbook, landing("K8", at(8, 0)))
    == "held: K8's landing is HELD for a person to check: more than one flight was open"
  expect message_for(edit logbook, pair(2, 3))
    == "landed: K8's flight 2 has landed, and it has 1 other flight open"
  expect message_for(edit logbook, withdrawal(1)) == "withdrawn: entry 1 is withdrawn"
}

test "a disk that fails asks for a retry" {
  var logbook = Journal.open("club")
  Disk.sync.answer_next(:failed(:full))
  expect tell(edit logbook, takeoff("K8", at(8, 0))) is :try_again(_)
}

const vocabulary = Vocabulary {
  gliders: ["KA", "KB"],
  times: [at(6, 0), at(7, 0), at(8, 0), at(9, 0)],
  tow_offset: 1m,
  corrected_fields: [:time, :glider],
  last_entry: 6,
}

test "after any entries, each movement is in one place, and a replay agrees" (steps: List<Step>) {
  var logbook = Journal.open("club")
  for step in steps {
    _ = tell(edit logbook, vocabulary.action(step))
    outcome = logbook.book.outcome()
    shown = outcome.flights.map(flight => flight.takeoff.number)
      + outcome.flights.filter_map(flight => flight.landing?.number)
      + outcome.flights.filter_map(flight => flight.takeoff.joined_tow())
      + outcome.held.map(held => held.landing.number)
    expect shown.sorted() == logbook.book.movements.keys().sorted()
    expect outcome.flights.all(flight => (flight.landing?.at else at(99, 0)) >= flight.takeoff.at)
    for flight in outcome.flights {
      towed = logbook.book.movements[flight.takeoff.aerotow()?.number else continue]
      expect (flight.landing?.at else at(99, 0)) >= towed.at
    }
  }

  expect journal.read("club").movements == logbook.book.movements
}

test "a refusal speaks of what was asked for, and allows for tows" {
  day: List<Action> = each(
    [
      takeoff("K8", at(6, 0)),
      tow("K8", at(6, 1), "Ann"),
      landing("K8", at(7, 0)),
      correction(3, pilot: "Bob"),
    ],
    [takeoff("K8", at(6, 0)), tow("K8", at(6, 1)), tow("K8", at(6, 2))],
    [tow("K8", at(6, 1)), tow("K8", at(7, 1)), withdrawal(1)],
  )

  var logbook = Journal.open("club")
  for action in day { _ = tell(edit logbook, action) }

  number = each(1..=4)
  action = each(withdrawal(number), correction(number, time: at(9, 0), pilot: "Bob"))
  script = Sender { program: "tow", is_attended: false, process: 7 }
  :refused(why) =
    answer(edit logbook, script, json.encode(Request { id: "new", action })) else return
  expect not why.reason.contains(if action is :withdraw(_) { "correct" } else { "to withdraw" })
  expect why.reason.contains("tow") or not why.reason.contains("takeoff")
}

test "a write that fails points to the log, and only a full disk is called full" {
  var logbook = Journal.open("club")
  fault: FsError = each(:full, :denied, :missing, :other)

  Disk.sync.answer_next(:failed(fault))

  // Taking the entry out again fails too, so the retry meets a log that isn't repaired.
  Disk.syncs_before_failure = 0
  for _ in 0..2 {
    :try_again(why) = tell(edit logbook, takeoff("K8", at(8, 0))) else panic("it can't be saved")
    expect fault is :full or not why.reason.contains("full")
    expect why.reason.contains("the daemon's log")
  }
}
