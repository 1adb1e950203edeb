import sim
import system { FakeDisk, FakeLog }
import ./refusals { Refusal }
import ./samples { at, entry, landing, takeoff }
import ./steps { Step, Vocabulary }

with Fs, Disk, FileInfo, FileControl = FakeDisk.new(), Log = FakeLog.new()

test "what was recorded is there after a power cut, and a retry of it is a repeat" {
  first = entry("a", takeoff("K8", at(10, 0)))
  var before = Journal.open("club")
  expect before.record(first) == Receipt { number: 1, is_repeat: false }
  Disk.restart(each(0..10))

  var after = Journal.open("club")
  expect after.record(first) == Receipt { number: 1, is_repeat: true }
  expect read("club").entries == [first]
}

test "a refused entry isn't saved" {
  var journal = Journal.open("club")
  _ = journal.record(entry("a", takeoff("K8", at(10, 0))))
  expect journal.record(entry("a", landing("K8", at(11, 0)))) fails Refusal(:id_taken(1))
  expect read("club").entries.size == 1
}

test "a landing that couldn't be saved closes no flight" {
  var journal = Journal.open("club")
  _ = journal.record(entry("a", takeoff("K8", at(10, 0))))
  Disk.sync.answer_next(:failed(:full))
  expect journal.record(entry("b", landing("K8", at(11, 0)))) fails error.Error(_)
  expect journal.book.outcome().flights[0].landing is none
  expect read("club").entries.size == 1
}

test "a folder with no logbook isn't read as an empty one" {
  expect read("club") fails error.Error { cause: :missing, .. }
}

test "a damaged entry isn't skipped" {
  var journal = Journal.open("club")
  _ = journal.record(entry("a", takeoff("G-CKAB", at(10, 0))))
  _ = journal.record(entry("b", takeoff("K13", at(10, 5))))
  edit file = Fs.files["club/entries.0"]
  file[file.find_bytes("G-CKAB") else panic("the first entry is in the file")] = 'D'
  expect read("club") fails error.Error { cause: :damaged, .. }
}

test "a record that isn't an entry, or that no daemon would have taken, isn't skipped either" {
  first = entry("a", takeoff("K8", at(10, 0)))
  var journal = Journal.open("club")
  _ = journal.record(first)
  journal.log.append(each(copy "junk".bytes, bytes.encode(first)))
  _ = journal.record(entry("b", takeoff("K13", at(10, 5))))
  expect read("club") fails error.Error { cause: :damaged, .. }

  Disk.restart(0)
  expect Journal.open("club") fails error.Error { cause: :damaged, .. }
}

test "not even a retry is acknowledged while a failed entry may still be in the file" {
  first = entry("a", takeoff("K8", at(10, 0)))
  var journal = Journal.open("club")
  _ = journal.record(first)

  // The entry's own sync fails, and so does every try at taking it out again.
  Disk.syncs_before_failure = 0
  expect journal.record(entry("b", landing("K8", at(11, 0)))) fails error.Error(_)
  expect not journal.log.is_ok()
  expect journal.record(first) fails error.Error(_)

  Disk.syncs_before_failure = none
  expect journal.record(first) == Receipt { number: 1, is_repeat: true }
  expect read("club").entries == [first]
}

const vocabulary = Vocabulary {
  pilots: ["ann", "bob"],
  times: [at(6, 0), at(7, 0), at(8, 0), at(9, 0)],
  tow_offset: 1m,
  landing_offset: 30m,
  correction_offset: 15m,
  corrected_fields: [:time, :pilot, :tug_and_height],
  last_entry: 4,
}

data Turn { step: Step, is_attended: Bool, has_failed_sync: Bool, has_power_cut: Bool }
type Turns = List<Turn> where it.size <= 20

test "a restart and a reader both get the book that the daemon had" (turns: Turns) {
  var journal = Journal.open("club"), acknowledged = List<Entry>()
  for i, turn in turns {
    next = entry("id-{i}", vocabulary.action(turn.step), is_attended: turn.is_attended)
    if journal.book.review(next) is not :fresh {
      expect journal.record(next) fails Refusal(_)
    } else if turn.has_failed_sync {
      Disk.sync.answer_next(:failed(:full))
      expect journal.record(next) fails error.Error(_)
    } else {
      acknowledged.push(next)
      expect journal.record(next) == Receipt { number: acknowledged.size, is_repeat: false }
    }

    outcome = journal.book.outcome()
    if turn.has_power_cut {
      Disk.restart(Sim.below(9))
      journal = Journal.open("club")
    }

    for logbook in [journal.book, read("club")] {
      expect logbook.entries == acknowledged and logbook.outcome() == outcome
    }
  }
}
