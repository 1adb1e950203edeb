import ./samples { at }

fn in_berlin(text: Str, now: Moment = at(12, 0)) -> Moment {
  read_time(text, zone.parse_posix("CET-1CEST,M3.5.0,M10.5.0/3") else panic("that's a zone"), now)
}

test "a time is local and today's, unless it says otherwise" {
  expect in_berlin("14:05") == at(13, 5)
  expect in_berlin("14:05:30") == at(13, 5) + 30s
  expect in_berlin("00:10", now: at(23, 30)) == at(23, 10)
  expect in_berlin("2027-03-02T14:05") == at(37, 5)
  expect in_berlin("2027-03-01T14:05:00-02:00") == at(16, 5)
}

test "a time that could be misread is refused" {
  expect in_berlin(each("", "now", "14", "14.30", "25:00", "2027-03-01")) fails :unreadable
  expect in_berlin(each("2027-03-28T02:30", "2027-10-31T02:30")) fails :clock_change
}
