import sim
import system { FakeDisk, FakeLog }
import ./entries { Report }
import ./samples { at, correction, entry, landing, pair, takeoff, tow, withdrawal }

with Fs, Disk, FileInfo, FileControl = FakeDisk.new(), Log = FakeLog.new()

test "what was recorded is there after a power cut, and a retry of it is a repeat" {
  first = entry("a", takeoff("K8", at(10, 0)))
  var before = Journal.open("club")
  expect before.record(first) == Receipt { number: 1, is_repeat: false }
  Disk.restart(each(0..10))

  var after = Journal.open("club")
  expect after.record(first) == Receipt { number: 1, is_repeat: true }
  expect read("club").entries == [first]
}

test "a refused entry isn't saved" {
  var journal = Journal.open("club")
  _ = journal.record(entry("a", takeoff("K8", at(10, 0))))
  expect journal.record(entry("a", landing("K8", at(11, 0)))) fails book.Refusal(:id_taken(1))
  expect read("club").entries.size == 1
}

test "a landing that couldn't be saved closes no flight" {
  var journal = Journal.open("club")
  _ = journal.record(entry("a", takeoff("K8", at(10, 0))))
  Disk.sync.answer_next(:failed(:full))
  expect journal.record(entry("b", landing("K8", at(11, 0)))) fails error.Error(_)
  expect journal.book.outcome().flights[0].landing is none
  expect read("club").entries.size == 1
}

test "a folder with no logbook isn't read as an empty one" {
  expect read("club") fails error.Error { cause: :missing, .. }
}

test "a damaged entry isn't skipped" {
  var journal = Journal.open("club")
  _ = journal.record(entry("a", takeoff("G-CKAB", at(10, 0))))
  _ = journal.record(entry("b", takeoff("K13", at(10, 5))))
  edit file = Fs.files["club/entries.0"]
  file[file.find_bytes("G-CKAB") else panic("the first entry is in the file")] = 'D'
  expect read("club") fails error.Error { cause: :damaged, .. }
}

test "a record that isn't an entry, or that no daemon would have taken, isn't skipped either" {
  first = entry("a", takeoff("K8", at(10, 0)))
  var journal = Journal.open("club")
  _ = journal.record(first)
  journal.log.append(each(copy "junk".bytes, bytes.encode(first)))
  _ = journal.record(entry("b", takeoff("K13", at(10, 5))))
  expect read("club") fails error.Error { cause: :damaged, .. }

  Disk.restart(0)
  expect Journal.open("club") fails error.Error { cause: :damaged, .. }
}

test "not even a retry is acknowledged while a failed entry may still be in the file" {
  first = entry("a", takeoff("K8", at(10, 0)))
  var journal = Journal.open("club")
  _ = journal.record(first)

  // The entry's own sync fails, and so does every try at taking it out again.
  Disk.syncs_before_failure = 0
  expect journal.record(entry("b", landing("K8", at(11, 0)))) fails error.Error(_)
  expect not journal.log.is_ok()
  expect journal.record(first) fails error.Error(_)

  Disk.syncs_before_failure = none
  expect journal.record(first) == Receipt { number: 1, is_repeat: true }
  expect read("club").entries == [first]
}

type Hour = Int where 6 <= it <= 9
type Number = Int where 1 <= it <= 4
type Pilot = ann | bob

type Change =
  | up(Hour, Pilot)
  | towed(Hour, Pilot)
  | down(Hour, Pilot)
  | retime(Number, Hour)
  | repilot(Number, Pilot)
  | retug(Number)
  | drop(Number)
  | join(Number, Number)

data Step { change: Change, is_attended: Bool, has_failed_sync: Bool, has_power_cut: Bool }
type Steps = List<Step> where it.size <= 12

fn action_of(change: Change) -> entries.Action {
  match change {
    :up(hour, pilot) => :takeoff(Report { glider: "K8", at: at(hour, 0), pilot: pilot.name })
    :towed(hour, pilot) => tow("K8", at(hour, 1), pilot.name)
    :down(hour, pilot) => :landing(Report { glider: "K8", at: at(hour, 30), pilot: pilot.name })
    :retime(number, hour) => correction(number, time: at(hour, 15))
    :repilot(number, pilot) => correction(number, pilot: pilot.name)
    :retug(number) => correction(number, tug: "G-PULL", height: 300)
    :drop(number) => withdrawal(number)
    :join(first, second) => pair(first, second)
  }
}

test "a restart and a reader both get the book that the daemon had" (steps: Steps) {
  var journal = Journal.open("club"), acknowledged = List<Entry>()
  for i, step in steps {
    next = entry("id-{i}", action_of(step.change), is_attended: step.is_attended)
    if journal.book.review(next) is not :fresh {
      expect journal.record(next) fails book.Refusal(_)
    } else if step.has_failed_sync {
      Disk.sync.answer_next(:failed(:full))
      expect journal.record(next) fails error.Error(_)
    } else {
      acknowledged.push(next)
      expect journal.record(next) == Receipt { number: acknowledged.size, is_repeat: false }
    }

    outcome = journal.book.outcome()
    if step.has_power_cut {
      Disk.restart(Sim.below(9))
      journal = Journal.open("club")
    }

    for logbook in [journal.book, read("club")] {
      expect logbook.entries == acknowledged and logbook.outcome() == outcome
    }
  }
}
