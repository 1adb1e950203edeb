// Entries for the other tests to use.
import ./book { Book }
import ./entries { Action, Correction, Entry, Pairing, Report, Request, Sender, Tow, Withdrawal }

// A time on 1 March 2027, in UTC.
pub fn at(hour: Int, minute: Int) -> Moment {
  Moment.from_seconds(1_803_859_200) + 1h * hour + 1m * minute
}

pub fn takeoff(glider: Str, time: Moment, pilot: Text? = none) -> Action {
  :takeoff(Report { glider, at: time, pilot })
}

pub fn tow(glider: Str, time: Moment, pilot: Text? = none, tug: Str = "G-TUG") -> Action {
  :tow(Tow { glider, at: time, tug, height: 2000, pilot })
}

pub fn landing(glider: Str, time: Moment, pilot: Text? = none) -> Action {
  :landing(Report { glider, at: time, pilot })
}

pub fn correction(
  number: Int,
  glider: Text? = none,
  time: Moment? = none,
  pilot: Text? = none,
  tug: Text? = none,
  height: Int? = none,
) -> Action {
  :correct(Correction { entry: number, reason: "mistyped", glider, at: time, pilot, tug, height })
}

pub fn withdrawal(number: Int) -> Action {
  :withdraw(Withdrawal { entry: number, reason: "entered twice" })
}

pub fn pair(first: Int, second: Int) -> Action {
  :pair(Pairing { takeoff: first, landing: second })
}

// An entry that arrives late in the evening.
pub fn entry(id: Str, action: Action, program: Str = "screen", is_attended: Bool = true) -> Entry {
  Entry {
    sender: Sender { program, is_attended, process: 100 },
    received: at(23, 0),
    request: Request { id, action },
  }
}

pub fn book_of(actions: [Action]) -> Book {
  var logbook = Book.new()
  for i, action in actions { _ = logbook.add(entry("id-{i}", action)) }
  logbook
}

// The landing, which is entry 3, could end flight 1 or flight 2.
pub fn doubtful_day() -> List<Action> {
  [takeoff("K8", at(10, 0)), takeoff("K8", at(11, 0)), landing("K8", at(11, 30))]
}

pub fn open_flights(actions: [Action]) -> List<Int> {
  all = book_of(actions).outcome().flights
  all.filter(flight => flight.landing is none).map(flight => flight.takeoff.number).sorted()
}

// Each closed flight, as the numbers of its takeoff and its landing.
pub fn matches(logbook: Book) -> List<(Int, Int)> {
  logbook.outcome().flights
    .filter_map(flight => (flight.takeoff.number, try flight.landing?.number))
}
