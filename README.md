# Glider club logbook

A flight log daemon for Linux 6.5 or later. It launches the club's approved programs, takes takeoffs, landings and corrections from them and their descendants over a Unix socket, and stamps each entry with the program that sent it. Any other caller is refused with a reason.

It guards against mistakes, such as a forgotten script, and not against a hostile program of its own user, which could edit the logbook's files directly.

## Running it
Build it with `stet release -o out/logbook`, and put out/ on the PATH. List the approved programs in programs.json. Here a shell line stands in for the launch point screen:

```json
{"programs": [
  {"name": "screen", "attended": true, "command": ["sh", "-c",
    "logbook takeoff K8 2027-01-05T10:00 --id 1 --pilot Ann; logbook takeoff K13 2027-01-05T10:10 --id 2; logbook landing K8 2027-01-05T10:45 --id 3"]}
]}
```

```sh
logbook --dir club serve programs.json &
sleep 1
logbook --dir club landing K13 2027-01-05T11:00 --id 4   # refused: the daemon didn't launch this shell
logbook --dir club sheet 2027-01-05                      # K13 is unaccounted for
kill $!
```

Mark a program `"attended": true` if a person operates it, and `"keep_running": true` to have it started again when it ends. Each program finds the logbook's folder in LOGBOOK_DIR, so it needs no `--dir`. The programs end with the daemon, so have a service manager restart it. A helper whose parent has exited is refused.

| Command | What it does |
|-|-|
| `takeoff GLIDER TIME --id ID [--pilot NAME]` | Opens a flight, which has the entry's number |
| `landing GLIDER TIME --id ID [--pilot NAME]` | Closes the glider's flight, or is held for a person |
| `correct ENTRY --id ID --reason WHY` | Changes a `--time` or a `--pilot`, or from an attended program, a `--glider`. Only an attended program's correction may close a flight |
| `withdraw ENTRY --id ID --reason WHY` | Strikes out a takeoff or a landing. Attended programs only |
| `pair TAKEOFF LANDING --id ID` | Says which flight a landing ends. Attended programs only |
| `sheet [DATE]` | Prints the missing gliders, the held landings and the day's flight times |
| `entries` | Prints every entry and its sender, as lines of JSON |

`sheet` and `entries` read the files, so they work in any terminal of the daemon's user, even while the daemon is down.

A TIME has its date, and is local unless it has an offset. Give each entry an id that its program has never used, and **retry with the same id and arguments.** The exit code is 0 if the entry is recorded (even as a held landing), 1 if it's refused or the command failed, 2 for a mistake in the command, and 3 if ten seconds of tries got no confirmation. `sheet` exits with 4 while a flight is open or a landing is held.

A program can also write a line of JSON to `$LOGBOOK_DIR/socket`, and read one back. The `status` is `recorded`, `refused` or `try_again`, and src/entries.stet has the other actions.

```
{"id":"1","action":{"type":"takeoff","glider":"K8","at":"2027-01-05T10:00:00Z"}}
{"status":"recorded","entry":1,"program":"screen","is_repeat":false,"state":"open","message":"K8's flight 1 is open"}
```

## When a landing goes to a person
A landing closes a flight by itself only if it comes straight after that glider's takeoff, within 12 hours, and no other takeoff or landing could be part of that flight. It's also held if it's within 5 minutes of the glider's last landing, is dated over 2 minutes ahead, names another pilot, or arrived before its takeoff did. The flight stays open meanwhile. An entry that arrives later and casts doubt on a match reopens that flight.

An attended program stands for a person. A correction from any other program is refused if, after it, any flight would be closed by a landing that doesn't close that flight now. Its other corrections go in, even one that reopens a flight. A new takeoff or landing counts from any program, even a late one that fills a gap and so clears a doubt.

## What's proved
- No two entries have the same program and id, and a retry gets the first one's number.
- A new entry is acknowledged only after the write-ahead log has accepted it. Keeping it from then on is the job of that library.
- Among one glider's takeoffs and landings, a flight is closed only by a pairing, or by a landing whose time leaves no doubt, as described above. Every takeoff is a flight, and every landing closes one or is held.
- One glider's landing never closes another's flight.
- A program that isn't attended can't remove a takeoff or a landing, move it to another glider, or pair it.
- A new correction from a program that isn't attended never makes a new match between a takeoff and a landing, for any glider.
- Two readings of a caller's ancestry are accepted exactly when they agree, and form an unbroken chain to a launched child of the daemon. The caller's number is only used if the socket's pidfd confirms it.

## What's only tested
- Taking those readings in an order that a recycled number can't fool, and stamping the right program. A model kernel recycles numbers at every step, test/family.sh uses real processes, and slow/recycled.py has the real kernel recycle one.
- That ordinary landings do close their flights, the check of pilots' names, and gathering each glider's entries for matching.
- Surviving kills, power cuts and a full disk, in simulation, and real kills in test/crashes.py.
- That a script's other corrections go in. A drawn test compares each with what it does when a person sends it.
- That an older logbook opens with every entry and the same sheet, even if a script's correction made a match in it. src/old_logbook holds one.
- What a correction changes, the client, launching programs, and the sheet's text and sums.
