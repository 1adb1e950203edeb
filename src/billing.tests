import ./entries { Action }
import ./samples { at, book_of, takeoff, tow }
import ./steps { Step, Vocabulary }

// The list for 1 March, after its header.
fn list_of(actions: [Action], tz: Str = "UTC0") -> Text {
  date = Date.parse("2027-03-01") else panic("that's a date")
  text = render(book_of(actions), date, date, zone.parse_posix(tz) else panic("that's a zone"))
  text.strip_prefix("date,time,tow,flight,glider,pilot,tug,height,state\n")
    else panic("the header comes first")
}

test "lines go by the flight's takeoff, and then by the tow's number" {
  expect list_of([
    takeoff("K8", at(10, 0)),
    takeoff("K13", at(10, 0)),
    tow("K13", at(10, 2)),
    tow("K8", at(9, 58)),
    tow("LS4", at(9, 59)),
    takeoff("LS8", at(8, 0)),
  ]) == """
    2027-03-01,09:59,5,5,LS4,,G-TUG,2000,open
    2027-03-01,10:00,3,2,K13,,G-TUG,2000,open
    2027-03-01,10:00,4,1,K8,,G-TUG,2000,open

    """
}

test "the dates and times are local" {
  day = [tow("K8", at(-13, 0)), tow("K13", at(11, 0)), tow("LS4", at(-13, -1))]
  expect list_of(day, tz: "NZDT-13") == "2027-03-01,00:00,1,1,K8,,G-TUG,2000,open\n"
}

test "a pilot's name is quoted if it has to be, and isn't altered" {
  (pilot, field) =
    each((`A "B"`, `"A ""B"""`), ("A\nB", "\"A\nB\""), ("A\r", "\"A\r\""), ("=A", "=A"))
  expect list_of([tow("K8", at(10, 0), pilot)])
    == "2027-03-01,10:00,1,1,K8,{field},G-TUG,2000,open\n"
}

const vocabulary = Vocabulary { times: List.filled_by(9, minute => at(10, minute)), last_entry: 5 }

type Steps = List<Step> where it.size <= 20

test "each tow that isn't withdrawn has one line, and a flight of its own" (steps: Steps) {
  var logbook = Book.new(), standing = List<Int>()
  for i, step in steps {
    action = vocabulary.action(step)
    next = samples.entry("id-{i}", action)
    if logbook.review(next) is not :fresh { continue }
    added = logbook.add(next)
    if action is :tow(_) { standing.push(added) }
    if action is :withdraw(withdrawal) { standing.retain(other => other != withdrawal.entry) }
  }

  rows = csv.rows(list_of(logbook.entries.map(entry => entry.request.action)), ',')
  expect rows.filter_map(row => row[2].to_int()).sorted() == standing
  expect Set.of(rows.map(row => row[3])).size == rows.size
}
