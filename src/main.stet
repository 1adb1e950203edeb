// The command line of the daemon and its client.
import cli
import error
import io
import json { Json }
import settings
import sockets
import system
import time { Date }
import zone
import server/wal
import ./billing
import ./book
import ./client
import ./daemon
import ./desk
import ./entries {
  Action, Correction, Glider, Height, Label, Pairing, Report, Request, Sender, Tow, Withdrawal,
}
import ./journal
import ./programs { Approved }
import ./sheet

// An entry has one way in. Each of these functions has claims, and nothing may go round them.
claim never uses desk.answer except [daemon.Daemon.handle]
claim never uses journal.Journal.record except [desk.answer]
claim never uses wal.BlockingLog.append except [journal.Journal.record]
claim never uses book.Book.add except [journal.Journal.record]
claim never uses book.Book.restore except [journal.replay]

// A checkpoint would replace the entries that the log has.
claim never uses wal.BlockingLog.checkpoint_if_due

// A glider club's flight log.
data Options {
  dir: cli.File?,  // the logbook's folder, if not the one in LOGBOOK_DIR
  command: Command,
}

type Command =
  | serve(programs: cli.File)  // launch the approved programs, and take their entries
  | takeoff(glider: Text, time: Text, ReportOptions)  // log a takeoff
  | tow(glider: Text, time: Text, TowOptions)  // log an aerotow, at the time of its takeoff
  | landing(glider: Text, time: Text, ReportOptions)  // log a landing
  | correct(entry: Int, CorrectOptions)  // change a takeoff, a tow or a landing
  | withdraw(entry: Int, WithdrawOptions)  // strike out a takeoff, a tow or a landing
  | pair(takeoff: Int, landing: Int, PairOptions)  // say which flight a landing ends
  | sheet(date: Date?)  // print the day's flights, and the gliders that are unaccounted for
  | tows(from: Date, to: Date)  // print the tows of those days as CSV, for the treasurer
  | entries  // print every entry and who sent it, as lines of JSON

// An id, a name or a reason on the command line, where bytes that aren't UTF-8 arrive as escapes.
// Escapes are longer than what they stand for, so it's the exact bytes that have to make a Label.
// A `where` can only have a literal message, so a test keeps the second the same as Label's.
type Argument = distinct Text
  where system.raw_name_bytes(Str(it)).utf8() is not none, "has to be UTF-8",
    label_of(Str(it)) is not none, "has to be 1 to 200 bytes long"

fn label_of(argument: Str) -> Label? { Label.of(try system.raw_name_bytes(argument).into_text()) }

fn Argument.label(self) -> Label { label_of(Str(self)) else panic("an Argument makes a Label") }

data ReportOptions {
  id: Argument,  // a name for this entry, which is the same in every retry
  pilot: Argument?,
}

data TowOptions {
  id: Argument,  // a name for this entry, which is the same in every retry
  tug: Text,
  height: Height,  // in feet
  pilot: Argument?,
}

data CorrectOptions {
  id: Argument,  // a name for this entry, which is the same in every retry
  reason: Argument,
  glider: Text?,
  time: Text?,
  pilot: Argument?,
  tug: Text?,       // for a tow
  height: Height?,  // for a tow, in feet
}

data WithdrawOptions {
  id: Argument,  // a name for this entry, which is the same in every retry
  reason: Argument,
}

data PairOptions {
  id: Argument,  // a name for this entry, which is the same in every retry
}

Options is cli.Cli { dir as "--dir FOLDER", command as "COMMAND" }

const patience = 10s

table Exit        | code: u8 {
  done            | 0
  failed          | 1
  bad_usage       | 2
  unconfirmed     | 3
  needs_attention | 4
}

// Ends the command with a message.
data Stop { exit: Exit, message: Text }

fn serve(folder: Path, programs_file: Path) {
  approved = settings.json_file<Approved>(programs_file) catch e {
    fail Stop { exit: :bad_usage, message: "{e}" }
  }

  _ = sockets.until_signal([:int, :term, :hup], programs.stop_time_limit, () => {
    daemon.run(folder, approved)
  }) catch e {
    is_busy = e is error.Error { cause: :busy, .. }
    message = if is_busy { "another daemon is using {folder.display()}" } else { "{e}" }
    fail Stop { exit: :failed, message }
  }
}

fn send(folder: Path, id: Argument, action: Action) {
  claim succeeds == client.send returned :recorded(_)

  match client.send(folder, Request { id: id.label(), action }, patience) {
    :recorded(recorded) => {
      verb = if recorded.is_repeat { "was already recorded" } else { "recorded" }
      Console.print("entry {recorded.entry} {verb}: {recorded.message}")
    }
    :refused(why) => fail Stop { exit: :failed, message: "refused: {why.reason}" }
    :try_again(why) => fail Stop {
      exit: :unconfirmed,
      message: "not confirmed, so send it again with the same id: {why.reason}",
    }
  }
}

fn read_book(folder: Path) -> book.Book {
  journal.read(folder) catch e {
    fail Stop { exit: :failed, message: "the logbook in {folder.display()} can't be read: {e}" }
  }
}

fn print_sheet(folder: Path, date: Date?) {
  // It prints the whole sheet, of the logbook in this folder.
  claim before sheet.render(logbook, _) {
    last journal.read(folder) returned saved and identical(saved, logbook)
  }

  claim every sheet.render(_, _) returned page { io.printed() == "{page.text.trim_end()}\n" }

  local = local_zone()
  day = sheet.Day { date: date else local.to_local(Clock.now()).date, local }
  page = sheet.render(read_book(folder), day)
  Console.print(page.text.trim_end())
  if page.needs_attention {
    fail Stop { exit: :needs_attention, message: "a flight or a landing needs attention" }
  }
}

fn print_tows(folder: Path, from: Date, to: Date) {
  if from > to {
    fail Stop { exit: :bad_usage, message: "{from} is after {to}" }
  }

  local = local_zone()
  Console.print(billing.render(read_book(folder), from, to, local).trim_suffix("\n"))
}

data Listed is Json { entry: Int, sender: Sender, received: Moment, id: Label, action: Action }

fn print_entries(folder: Path) {
  logbook = read_book(folder)
  for position, entry in logbook.entries {
    Request { id, action } = entry.request
    listed = Listed {
      entry: position + 1,
      sender: entry.sender,
      received: entry.received,
      id,
      action,
    }

    Console.print(json.encode(listed))
  }
}

fn local_zone() -> zone.Zone {
  zone.local(system.time_zone()) catch e { fail Stop { exit: :bad_usage, message: "{e}" } }
}

fn read_time(text: Str) -> Moment {
  local = local_zone()
  client.read_time(text, local) catch e { fail Stop { exit: :bad_usage, message: e.reason } }
}

fn read_name(aircraft: Str, text: Str) -> Glider {
  Glider.of(text.upper_ascii()) else fail Stop {
    exit: :bad_usage,
    message: "a {aircraft}'s name is 1 to 16 letters, digits or hyphens",
  }
}

fn read_report(glider: Str, time: Str, options: ReportOptions) -> Report {
  Report { glider: read_name("glider", glider), at: read_time(time), pilot: options.pilot?.label() }
}

fn read_tow(glider: Str, time: Str, options: TowOptions) -> Tow {
  Tow {
    glider: read_name("glider", glider),
    at: read_time(time),
    tug: read_name("tug", options.tug),
    height: options.height,
    pilot: options.pilot?.label(),
  }
}

fn read_correction(entry: Int, options: CorrectOptions) -> Correction {
  var correction = Correction {
    entry,
    reason: options.reason.label(),
    pilot: options.pilot?.label(),
    height: options.height,
  }

  if options.glider is some(glider) { correction.glider = read_name("glider", glider) }
  if options.time is some(time) { correction.at = read_time(time) }
  if options.tug is some(tug) { correction.tug = read_name("tug", tug) }
  correction
}

fn run(folder: Path, command: Command) {
  match command {
    :serve(programs_file) => serve(folder, programs_file.path())
    :takeoff(glider, time, options) =>
      send(folder, options.id, :takeoff(read_report(glider, time, options)))
    :tow(glider, time, options) => send(folder, options.id, :tow(read_tow(glider, time, options)))
    :landing(glider, time, options) =>
      send(folder, options.id, :landing(read_report(glider, time, options)))
    :correct(entry, options) => send(folder, options.id, :correct(read_correction(entry, options)))
    :withdraw(entry, options) =>
      send(folder, options.id, :withdraw(Withdrawal { entry, reason: options.reason.label() }))
    :pair(takeoff, landing, options) =>
      send(folder, options.id, :pair(Pairing { takeoff, landing }))
    :sheet(date) => print_sheet(folder, date)
    :tows(from, to) => print_tows(folder, from, to)
    :entries => print_entries(folder)
  }
}

fn main() -> u8 {
  // It exits with 4 exactly when it has printed a sheet with an open flight or a held landing.
  claim (succeeds and result == 4)
    == any sheet.render(logbook, _) returned _ { sheet.has_loose_ends(logbook.outcome()) }

  // The harm: `sheet` never exits with 0 because it couldn't look.
  claim if succeeds and result == 0 {
    after cli.read<Options> returned options {
      options.command is not :sheet(_) or sheet.render returned _
    }
  }

  // A sender only gets 1, which tells it to give up, for a refusal.
  claim if succeeds and result == 1 {
    every client.send(_, _, _) returned reply { reply is :refused(_) }
  }

  options = cli.read<Options>("logbook") catch e { return cli.report(e) }
  folder = options.dir?.path()
    else settings.path("LOGBOOK_DIR")
    else return cli.report(
      cli.invalid("logbook", "name the logbook's folder, by --dir or LOGBOOK_DIR")
    )

  run(folder, options.command) catch stop {
    return io.report(stop.exit.code, "logbook: {system.unquoted_line(stop.message)}")
  }

  Exit.done.code
}
