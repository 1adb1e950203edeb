import ./samples { at, book_of, correction, landing, pair, takeoff, tow, withdrawal }

fn sheet_of(actions: [Action], date: Str = "2027-03-01", tz: Str = "UTC0") -> Sheet {
  render(book_of(actions), Day {
    date: Date.parse(date) else panic("that's a date"),
    local: zone.parse_posix(tz) else panic("that's a zone"),
  })
}

test "the sheet begins with what needs a person" {
  sheet = sheet_of([
    takeoff("K8", at(10, 0), "Ann"),
    takeoff("K13", at(10, 5)),
    landing("K8", at(11, 30)),
    landing("K13", at(10, 5)),
    pair(2, 4),
    takeoff("K8", at(12, 0)),
    landing("K8", at(12, 40) + 30s),
    takeoff("LS4", at(13, 0)),
    landing("LS8", at(17, 0)),
    takeoff("K13", at(14, 0)),
    withdrawal(10),
    correction(8, time: at(13, 10)),
  ])

  expect sheet.needs_attention
  expect sheet.text == """
    Flight sheet for 2027-03-01

    UNACCOUNTED FOR
    Flight  Glider  Pilot  Takeoff  Sent by
    8       LS4     -      13:10    screen

    LANDINGS FOR A PERSON TO CHECK
    Entry  Glider  Pilot  Landing  Sent by  Why
    9      LS8     -      17:00    screen   no open flight comes before it

    Flights
    Flight  Glider  Pilot  Takeoff  Sent by  Landing  Entry  Sent by  Time
    1       K8      Ann    10:00    screen   11:30    3      screen   1:30
    2       K13     -      10:05    screen   10:05    4      screen   0:00
    6       K8      -      12:00    screen   12:40    7      screen   0:41
    8       LS4     -      13:10    screen   NONE

    Totals
    Glider  Landed  Time
    K13     1       0:00
    K8      2       2:11
    All     3       2:11

    Changes
    Entry  When   Sent by  What
    5      23:00  screen   paired takeoff 2 (K13 at 10:05) with landing 4
    11     23:00  screen   withdrew takeoff 10 (K13 at 14:00): entered twice
    12     23:00  screen   corrected takeoff 8 (LS4 at 13:00) to 13:10: mistyped

    """
}

test "a missing glider and a held landing are on every day's sheet" {
  action = each(takeoff("K8", at(10, 0)), landing("K8", at(10, 0)))
  sheet = sheet_of([action], date: each("2027-02-28", "2027-03-02", "2030-01-01"))
  expect sheet.needs_attention and sheet.text.contains("K8      -      2027-03-01 10:00")
  expect not sheet.text.contains("has landed")
}

test "a flight belongs to the local day of its takeoff" {
  flight = [takeoff("K8", at(21, 0)), landing("K8", at(22, 0))]
  expect sheet_of(flight, tz: "NZDT-13") == Sheet {
    text: "Flight sheet for 2027-03-01\n\nNo takeoffs are logged for this day.\n",
    needs_attention: false,
  }

  expect sheet_of(flight, date: "2027-03-02", tz: "NZDT-13").text
    .contains("10:00    screen   11:00")
}

test "the all-clear needs every flight to have landed" {
  day = [takeoff("K8", at(10, 0)), landing("K8", at(11, 0))]
  expect sheet_of(day).text.contains("Every logged flight has landed.")
  expect not sheet_of(day + [takeoff("K13", at(-20, 0))]).text.contains("has landed")
}

test "a pilot's name can't erase a line of the sheet" {
  sheet = sheet_of([takeoff("K8", at(10, 0), "\u{1b}[2K\r")])
  expect not sheet.text.contains("\u{1b}") and not sheet.text.contains("\r")
}

test "a change of glider is listed with the glider that was first logged" {
  sheet = sheet_of([takeoff("K8", at(10, 0)), correction(1, glider: "K13", pilot: "Ann")])
  expect sheet.text.contains("1       K13     Ann    10:00    screen\n")
  expect sheet.text.contains("corrected takeoff 1 (K8 at 10:00) to K13, pilot Ann: mistyped\n")
}

test "the day's tows are listed, and counted for each tug" {
  sheet = sheet_of([
    takeoff("K8", at(10, 0)),
    tow("K8", at(10, 1), pilot: "Ann"),
    landing("K8", at(10, 45)),
    tow("K13", at(9, 0)),
    tow("LS4", at(12, 0)),
    correction(5, tug: "G-PULL", height: 300),
    tow("LS8", at(13, 0)),
    withdrawal(7),
    tow("LS8", at(34, 0)),
    landing("LS8", at(35, 0)),
  ])

  expect sheet.text.contains("\n1       K8      Ann    10:00    screen   10:45 ")
  expect sheet.text.ends_with("""
    All     1       0:45

    Tows
    Entry  Flight  Glider  Tug     Height  Sent by
    4      4       K13     G-TUG   2000    screen
    2      1       K8      G-TUG   2000    screen
    5      5       LS4     G-PULL  300     screen

    Tows by tug
    Tug     Tows
    G-PULL  1
    G-TUG   2

    Changes
    Entry  When   Sent by  What
    6      23:00  screen   corrected tow 5 (LS4 at 12:00) to tug G-PULL, height 300: mistyped
    8      23:00  screen   withdrew tow 7 (LS8 at 13:00): entered twice

    """)
}

test "a tow belongs to its flight's day, and so does a change to it" {
  launch = [takeoff("K8", at(0, -1)), tow("K8", at(0, 1)), correction(2, height: 300)]
  expect not sheet_of(launch).text.contains("Tows")

  text = sheet_of(launch, date: "2027-02-28").text
  expect text.contains("\n2      1       K8      G-TUG  300     screen\n")
  expect text.contains("corrected tow 2 (K8 at 2027-03-01 00:01) to height 300")
}
