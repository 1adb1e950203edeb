import ./samples { at }

fn in_berlin(text: Str) -> Moment {
  read_time(text, zone.parse_posix("CET-1CEST,M3.5.0,M10.5.0/3") else panic("that's a zone"))
}

test "a time is local, unless it has an offset" {
  expect in_berlin("2027-03-01T14:05") == at(13, 5)
  expect in_berlin("2027-03-01T14:05:30") == at(13, 5) + 30s
  expect in_berlin("2027-03-02T00:10") == at(23, 10)
  expect in_berlin("2027-03-01T14:05:00-02:00") == at(16, 5)
}

test "a time that would mean something else in tomorrow's retry is refused" {
  expect in_berlin(each("07:00", "T07:00", "now")) fails :unreadable
}

test "a time that could be misread is refused" {
  expect in_berlin("2027-03-01{each("", "T", "T14", "T14.30", "T25:00")}") fails :unreadable
  expect in_berlin(each("2027-03-28T02:30", "2027-10-31T02:30")) fails :clock_change
}
