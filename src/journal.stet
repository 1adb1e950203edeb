// The logbook on disk: a write-ahead log with a record for each entry. The entries are the data, so
// it's never checkpointed.
import bytes
import error
import server/wal
import ./book { Book }
import ./entries { Entry }
import ./flights

const log_name = "entries"

pub data Receipt { number: Int, is_repeat: Bool }

pub unique type Journal { log: wal.BlockingLog, pub readonly book: Book }

// Creates the logbook if there's none. It stays locked until the program ends.
pub fn Journal.open(folder: Path) -> Journal {
  var replayed = Book.new()
  log = wal.open_blocking(folder, log_name, record => replay(edit replayed, record))
  Journal { log, book: replayed }
}

// Once this has returned, the entry is on the disk.
pub fn Journal.record(edit self, entry: Entry) -> Receipt {
  claim if succeeds and not result.is_repeat { wal.BlockingLog.append returned _ }
  claim before wal.BlockingLog.append(_, record) { record == bytes.encode(entry) }
  claim if succeeds {
    1 <= result.number <= @book.entries.size
      and @book.entries[result.number - 1].request == entry.request
      and @book.entries[result.number - 1].sender.program == entry.sender.program
  }

  // A restart gives back this very book, and so the same matches. The book changes only when the
  // log accepts a record, and then just as it will when that record is replayed.
  claim wal.BlockingLog.append.calls.size <= 1
  claim if fails or result.is_repeat {
    identical(@book, old @book) and not wal.BlockingLog.append returned _
  }

  claim if succeeds and not result.is_repeat {
    after_replay(old @book, bytes.encode(entry)) is some(replayed) and identical(replayed, @book)
  }

  // Not even a retry is acknowledged while the log is unsure of what's on the disk.
  claim if succeeds { wal.BlockingLog.repair returned true }

  // The harm: a script's correction or withdrawal never marks a glider as home.
  claim if entry.request.action is :correct(_) | :withdraw(_) and not entry.sender.is_attended {
    flights.has_no_new_match((old @book).outcome(), @book.outcome())
  } by {
    // This step makes the proof quick and steady.
    book.no_glider_gains_a_match(old @book, @book)
  }

  // Nor does it stop anyone looking for a glider that's unaccounted for.
  claim if entry.request.action is :correct(_) | :withdraw(_) and not entry.sender.is_attended {
    flights.keeps_open_flights((old @book).outcome(), @book.outcome())
  } by {
    book.no_glider_loses_an_open_flight(old @book, @book)
  }

  // Until the log is repaired, even what was replayed may not be on the disk.
  if not @log.repair() { fail error.other("an earlier fault hasn't cleared") }
  match @book.review(entry) {
    :refused(refusal) => fail refusal
    :repeat(number) => Receipt { number, is_repeat: true }
    :fresh => {
      @log.append(bytes.encode(entry))
      Receipt { number: @book.add(entry), is_repeat: false }
    }
  }
}

// Reads the logbook whether or not a daemon has it open. A missing one is an error, since an empty
// sheet would say that every glider is home.
pub fn read(folder: Path) -> Book {
  var replayed = Book.new()
  wal.read(folder, log_name, record => replay(edit replayed, record))
  replayed
}

fn replay(edit replayed: Book, record: [u8]) -> Bool {
  entry = bytes.try_decode<Entry>(record) else return false
  replayed.restore(entry)
}

// For claims, which can't call a function that edits its argument.
fn after_replay(take logbook: Book, record: [u8]) -> Book? {
  if replay(edit logbook, record) { logbook } else { none }
}
