// The treasurer's list of tows.
import csv
import time { Date }
import zone { Zone }
import ./book { Book }

// Returns CSV for the flights that took off on these local dates, both included.
pub fn render(logbook: Book, from: Date, to: Date, local: Zone) -> Text {
  towed = logbook.outcome().flights
    .filter(flight => from <= local.to_local(flight.takeoff.at).date <= to)
    .filter_map(flight => (flight, try flight.takeoff.aerotow()))

  var text = "date,time,tow,flight,glider,pilot,tug,height,state\n"
  for (flight, tow) in towed.sorted_by(((flight, tow)) => (flight.takeoff.at, tow.number)) {
    takeoff = flight.takeoff
    row: List<Text> = [
      "{local.to_local(takeoff.at).date}",
      local.format("%H:%M", takeoff.at),
      "{tow.number}",
      "{takeoff.number}",
      takeoff.glider,
      takeoff.pilot?.name else "",
      tow.tug,
      "{tow.height}",
      if flight.landing is none { "open" } else { "landed" },
    ]

    csv.add_exact_row(edit text, row, ',', line_ending: :lf)
  }

  text
}
