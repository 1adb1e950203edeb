// The duty officer's sheet.
import time { Date }
import unicode
import zone { Zone }
import ./book { Book }
import ./entries { Action, Correction, Entry }
import ./flights { Flight, Held, Movement }

pub data Sheet { text: Text, needs_attention: Bool }

// The day that a sheet is for, in the club's time zone.
pub data Day { date: Date, local: Zone }

fn Day.has(self, moment: Moment) -> Bool { @local.to_local(moment).date == @date }

// A time on any other day shows its date too.
fn Day.show(self, moment: Moment) -> Text {
  @local.format(if @has(moment) { "%H:%M" } else { "%Y-%m-%d %H:%M" }, moment)
}

pub spec fn has_loose_ends(outcome: flights.Outcome) -> Bool {
  outcome.held.size > 0 or any flight in outcome.flights { flight.landing is none }
}

// Whether the text has a table with this title, and a row of it has this movement's number and
// glider.
spec fn lists(text: Str, title: Str, movement: Movement) -> Bool {
  any unicode.format_table(rows, _) returned table {
    text.contains("\n{title}\n{table}") and any row in rows {
      row.size > 1 and row[0] == "{movement.number}" and row[1] == movement.glider
    }
  }
}

// Open flights and held landings are listed whatever their date, so midnight can't hide one.
pub fn render(logbook: Book, day: Day) -> Sheet {
  claim every flight in logbook.outcome().flights {
    if flight.landing is none { lists(result.text, "UNACCOUNTED FOR", flight.takeoff) }
  }

  claim every held in logbook.outcome().held {
    lists(result.text, "LANDINGS FOR A PERSON TO CHECK", held.landing)
  }

  claim result.needs_attention == has_loose_ends(logbook.outcome())

  // What needs attention comes first, with no all-clear above it.
  claim if result.needs_attention {
    result.text.starts_with("Flight sheet for {day.date}\n\nUNACCOUNTED FOR\n")
      or result.text.starts_with("Flight sheet for {day.date}\n\nLANDINGS FOR A PERSON TO CHECK\n")
  }

  // The harm: unless the sheet asks for attention, every takeoff or tow that was ever acknowledged
  // has a landing that ends it, or was withdrawn by a person or by the tow's own program.
  claim every i, entry in logbook.entries {
    if entry.request.action is :takeoff(_) | :tow(_) and not result.needs_attention {
      book.is_withdrawn(logbook.entries, i + 1) or any flight in logbook.outcome().flights {
        flight.takeoff.stands_for(i + 1)
          and any _, landing in logbook.movements { logbook.is_match(flight.takeoff, landing) }
      }
    }
  }

  outcome = logbook.outcome()
  all = outcome.flights.sorted_by(flight => (flight.takeoff.at, flight.takeoff.number))
  open = all.filter(flight => flight.landing is none)
  held = outcome.held.sorted_by(item => item.landing.number)
  flown = all.filter(flight => day.has(flight.takeoff.at))

  var text = "Flight sheet for {day.date}\n"
  needs_attention = not open.is_empty() or not held.is_empty()
  if not needs_attention and not flown.is_empty() {
    text.add("\nEvery logged flight has landed.\n")
  }

  text.add(
    section(
      "UNACCOUNTED FOR",
      "Flight,Glider,Pilot,Takeoff,Sent by",
      open.map(flight => movement_row(flight.takeoff, day)),
    )
  )
  text.add(
    section(
      "LANDINGS FOR A PERSON TO CHECK",
      "Entry,Glider,Pilot,Landing,Sent by,Why",
      held.map(item => held_row(item, day)),
    )
  )
  if flown.is_empty() { text.add("\nNo takeoffs are logged for this day.\n") }
  text.add(
    section(
      "Flights",
      "Flight,Glider,Pilot,Takeoff,Sent by,Landing,Entry,Sent by,Time",
      flown.map(flight => flight_row(flight, day)),
    )
  )
  text.add(section("Totals", "Glider,Landed,Time", total_rows(flown)))
  text.add(
    section(
      "Tows",
      "Entry,Flight,Glider,Tug,Height,Sent by",
      flown.filter_map(flight => tow_row(flight)),
    )
  )
  text.add(section("Tows by tug", "Tug,Tows", tug_rows(flown)))
  text.add(section("Changes", "Entry,When,Sent by,What", change_rows(logbook.entries, flown, day)))
  Sheet { text, needs_attention }
}

fn section(title: Str, headings: Str, rows: [List<Text>]) -> Text {
  if rows.is_empty() { return "" }
  var lines: List<List<Text>> = [headings.split(',').map(heading => copy heading)]
  lines.extend(rows)
  "\n{title}\n{unicode.format_table(lines, [])}"
}

fn movement_row(movement: Movement, day: Day) -> List<Text> {
  [
    "{movement.number}",
    movement.glider,
    movement.pilot?.name else "-",
    day.show(movement.at),
    movement.program,
  ]
}

fn held_row(held: Held, day: Day) -> List<Text> {
  var row = movement_row(held.landing, day)
  row.push(held.doubt.reason)
  row
}

fn flight_row(flight: Flight, day: Day) -> List<Text> {
  var row = movement_row(flight.takeoff, day)
  if flight.landing is some(landing) {
    row.append([
      day.show(landing.at),
      "{landing.number}",
      landing.program,
      hours(minutes(flight.takeoff, landing)),
    ])
  } else {
    row.push("NONE")
  }

  row
}

// Each flight is rounded to the nearest minute before it's added up, so that the columns agree.
fn minutes(takeoff: Movement, landing: Movement) -> Int {
  (landing.at - takeoff.at + 30s).seconds() / 60
}

fn hours(count: Int) -> Text { "{count / 60}:{(count % 60).zero_pad(2)}" }

fn total_rows(flown: [Flight]) -> List<List<Text>> {
  var by_glider = Map<Text, List<Int>>(), all = List<Int>()
  for flight in flown {
    length = minutes(flight.takeoff, flight.landing else continue)
    by_glider.get_or_insert(flight.takeoff.glider, []).push(length)
    all.push(length)
  }

  var rows = by_glider.keys().sorted().map(glider => total_row(glider, by_glider[glider]))
  if not all.is_empty() { rows.push(total_row("All", all)) }
  rows
}

fn total_row(name: Str, lengths: [Int]) -> List<Text> {
  [name, "{lengths.size}", hours(lengths.sum())]
}

fn tow_row(flight: Flight) -> List<Text>? {
  tow = try flight.takeoff.aerotow()
  row: List<Text> = [
    "{tow.number}",
    "{flight.takeoff.number}",
    flight.takeoff.glider,
    tow.tug,
    "{tow.height}",
    tow.program,
  ]
  row
}

fn tug_rows(flown: [Flight]) -> List<List<Text>> {
  var by_tug = Map<Text, Int>()
  for flight in flown {
    by_tug.increment(flight.takeoff.aerotow()?.tug else continue)
  }

  by_tug.keys().sorted().map(tug => tug_row(tug, by_tug[tug]))
}

fn tug_row(tug: Str, tows: Int) -> List<Text> { [tug, "{tows}"] }

// The changes that were made on this day, to something that was first logged for this day, or to
// one of its flights' tows.
fn change_rows(all: [Entry], flown: [Flight], day: Day) -> List<List<Text>> {
  tows = Set.of(flown.filter_map(flight => flight.takeoff.aerotow()?.number))
  var rows = List<List<Text>>()
  for position, entry in all {
    (number, verb, details) = match entry.request.action {
      :takeoff(_) | :tow(_) | :landing(_) => continue
      :correct(correction) =>
        (correction.entry, "corrected", " to {new_values(correction, day)}: {correction.reason}")
      :withdraw(withdrawal) => (withdrawal.entry, "withdrew", ": {withdrawal.reason}")
      :pair(pairing) => (pairing.takeoff, "paired", " with landing {pairing.landing}")
    }

    (kind, report) = match all[number - 1].request.action {
      :takeoff(first) => ("takeoff", first)
      :tow(first) => ("tow", first.report())
      :landing(first) => ("landing", first)
      else => panic("the book only lets a takeoff, a tow or a landing be changed")
    }

    if day.has(entry.received) or day.has(report.at) or tows.has(number) {
      what = "{verb} {kind} {number} ({report.glider} at {day.show(report.at)}){details}"
      rows.push(["{position + 1}", day.show(entry.received), entry.sender.program, what])
    }
  }

  rows
}

fn new_values(correction: Correction, day: Day) -> Text {
  var values = List<Text>()
  if correction.glider is some(glider) { values.push(glider) }
  if correction.at is some(moment) { values.push(day.show(moment)) }
  if correction.pilot is some(pilot) { values.push("pilot {pilot}") }
  if correction.tug is some(tug) { values.push("tug {tug}") }
  if correction.height is some(height) { values.push("height {height}") }
  values.join(", ")
}
