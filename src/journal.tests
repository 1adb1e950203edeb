import system { FakeDisk, FakeLog }
import ./samples { at, entry, landing, takeoff }

with Fs, Disk, FileInfo, FileControl = FakeDisk.new(), Log = FakeLog.new()

test "what was recorded is there after a power cut, and a retry of it is a repeat" {
  first = entry("a", takeoff("K8", at(10, 0)))
  var before = Journal.open("club")
  expect before.record(first) == Receipt { number: 1, is_repeat: false }
  Disk.restart(each(0..10))

  var after = Journal.open("club")
  expect after.record(first) == Receipt { number: 1, is_repeat: true }
  expect read("club").entries == [first]
}

test "a refused entry isn't saved" {
  var journal = Journal.open("club")
  _ = journal.record(entry("a", takeoff("K8", at(10, 0))))
  expect journal.record(entry("a", landing("K8", at(11, 0)))) fails book.Refusal(:id_taken(1))
  expect read("club").entries.size == 1
}

test "a landing that couldn't be saved closes no flight" {
  var journal = Journal.open("club")
  _ = journal.record(entry("a", takeoff("K8", at(10, 0))))
  Disk.sync.answer_next(:failed(:full))
  expect journal.record(entry("b", landing("K8", at(11, 0)))) fails error.Error(_)
  expect journal.book.outcome().flights[0].landing is none
  expect read("club").entries.size == 1
}

test "a folder with no logbook isn't read as an empty one" {
  expect read("club") fails error.Error { cause: :missing, .. }
}

test "a damaged entry isn't skipped" {
  var journal = Journal.open("club")
  _ = journal.record(entry("a", takeoff("G-CKAB", at(10, 0))))
  _ = journal.record(entry("b", takeoff("K13", at(10, 5))))
  edit file = Fs.files["club/entries.0"]
  file[file.find_bytes("G-CKAB") else panic("the first entry is in the file")] = 'D'
  expect read("club") fails error.Error { cause: :damaged, .. }
}
