// The logbook in memory. Entries are numbered from 1, and are never changed or removed.
import ./entries { Entry }

pub type Refusal = id_taken(Int)

pub Refusal is Shown {
  fn text(self) -> Text {
    match self {
      :id_taken(number) => "this program already used that id for entry {number}, which differs"
    }
  }
}

// What the book would do with an entry.
pub type Review = fresh | repeat(Int) | refused(Refusal)

// Each program has its own ids, so two that both count from 1 don't collide.
data Identity { program: Text, id: Text }

fn identity(entry: Entry) -> Identity {
  Identity { program: entry.sender.program, id: entry.request.id }
}

pub type Book { pub readonly entries: List<Entry> = [], positions: Map<Identity, Size> = Map() }
  // An entry appears once.
  claim every i in 0..@entries.size {
    every j in 0..i { identity(@entries[i]) != identity(@entries[j]) }
  }
  claim every i in 0..@entries.size { @positions.get(identity(@entries[i])) == i }
  claim every key, i in @positions { i < @entries.size and identity(@entries[i]) == key }

pub fn Book.new() -> Book { Book {} }

pub fn Book.review(self, entry: Entry) -> Review {
  // A retry gets the first entry's number, and nothing else passes for a retry.
  claim every i in 0..@entries.size {
    if @entries[i].sender.program == entry.sender.program and @entries[i].request == entry.request {
      result is :repeat(number) and number == i + 1
    }
  }

  claim if result is :repeat(number) {
    1 <= number <= @entries.size
      and @entries[number - 1].sender.program == entry.sender.program
      and @entries[number - 1].request == entry.request
  }

  position = @positions.get(identity(entry)) else return :fresh
  if @entries[position].request == entry.request { return :repeat(position + 1) }
  :refused(:id_taken(position + 1))
}

// Returns the entry's number.
pub fn Book.add(edit self, take entry: Entry) -> Int {
  require @review(entry) is :fresh
  claim @entries == old @entries + [old entry] and result == @entries.size

  @positions[identity(entry)] = @entries.size
  @entries.push(entry)
  @entries.size
}
