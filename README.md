# Glider club logbook

This program keeps a glider club's flight log on a computer that the launch point screen, the tow pilot's form and the treasurer's scripts all share. At dusk it shows the duty officer the day's flight times, and which gliders are still unaccounted for. It also lists the aerotows for the treasurer to bill.

A daemon starts the club's approved programs, and takes takeoffs, tows, landings and corrections from them and their descendants. It stamps each entry with the program that sent it, and refuses any other caller with a reason. It needs Linux 6.5 or later.

Before a club relies on it, read [Limits and warnings](#limits-and-warnings), and [what's proved](#whats-proved) and [what's only tested](#whats-only-tested).

## A first day
Build the program in the project's folder, and put it on the PATH:

```sh
stet release -o out/logbook
export PATH="$PWD/out:$PATH"
```

Then run this in an empty folder. A short script stands in for the launch point screen. It logs K8's takeoff, tow and landing, and a takeoff of K13.

```sh
cat > screen.sh <<'END'
logbook takeoff K8 2027-01-05T10:00 --id 1 --pilot Ann
logbook tow K8 2027-01-05T10:01 --id 2 --tug G-TUG --height 2000
logbook takeoff K13 2027-01-05T10:10 --id 3 --pilot Bob
logbook landing K8 2027-01-05T10:45 --id 4
END

cat > programs.json <<'END'
{"programs": [{"name": "screen", "command": ["sh", "screen.sh"], "attended": true}]}
END

logbook --dir club serve programs.json 2> daemon.log &
sleep 2
logbook --dir club landing K13 2027-01-05T11:00 --id 5
logbook --dir club sheet 2027-01-05
kill $!
```

The screen's four entries are recorded. K13's landing is refused, because it comes from your own shell, which the daemon didn't start. So the sheet has K13 as unaccounted for:

```text
entry 1 recorded: K8's flight 1 is open
entry 2 recorded: K8's flight 1 is open
entry 3 recorded: K13's flight 3 is open
entry 4 recorded: K8's flight 1 has landed
logbook: refused: the caller wasn't started by this daemon, or was orphaned when its parent exited
Flight sheet for 2027-01-05

UNACCOUNTED FOR
Flight  Glider  Pilot  Takeoff  Sent by
3       K13     Bob    10:10    screen

Flights
Flight  Glider  Pilot  Takeoff  Sent by  Landing  Entry  Sent by  Time
1       K8      Ann    10:00    screen   10:45    4      screen   0:45
3       K13     Bob    10:10    screen   NONE

Totals
Glider  Landed  Time
K8      1       0:45
All     1       0:45

Tows
Entry  Flight  Glider  Tug    Height  Sent by
2      1       K8      G-TUG  2000    screen

Tows by tug
Tug    Tows
G-TUG  1
logbook: a flight or a landing needs attention
```

## Setting up a club
List the club's approved programs in programs.json, each with a name and a command. Mark a program `"attended": true` if a person operates it, and `"keep_running": true` to have it started again when it ends. An attended program stands for a person, so it may settle doubts that the others may not.

The logbook is kept in the folder that `--dir` names. Each program finds that folder in LOGBOOK_DIR, so it needs no `--dir`. The daemon's log goes to its standard error.

The programs end with the daemon, so have a service manager restart it. That goes for each running program's whole process group, so it covers a screen that a wrapper script starts, with or without `exec`. On a stop, the group gets SIGTERM and three seconds to save its work. After a crash, it's killed at once, by a small /bin/sh that waits in the group for that.

## Commands
| Command | What it does |
|-|-|
| `takeoff GLIDER TIME --id ID [--pilot NAME]` | Opens a flight, which has the entry's number |
| `tow GLIDER TIME --tug TUG --height FEET --id ID [--pilot NAME]` | Joins the takeoff that it fits, or opens a flight of its own. TIME is when the glider left the ground |
| `landing GLIDER TIME --id ID [--pilot NAME]` | Closes the glider's flight, or is held for a person |
| `correct ENTRY --id ID --reason WHY` | Changes a `--time`, a `--pilot`, a tow's `--tug` or `--height`, or from an attended program, a `--glider`. Only an attended program's correction may make a join or close a flight |
| `withdraw ENTRY --id ID --reason WHY` | Strikes out a takeoff, a tow or a landing. A program that isn't attended may only withdraw a tow that it sent |
| `pair TAKEOFF LANDING --id ID` | Says which flight a landing ends, by the flight's number and not a joined tow's. Attended programs only |
| `sheet [DATE]` | Prints the missing gliders, the held landings, and the day's flight times and tows |
| `tows FROM TO` | Prints the tows of those local dates, both included, as CSV: `date,time,tow,flight,glider,pilot,tug,height,state` |
| `entries` | Prints every entry and its sender, as lines of JSON |

`sheet`, `tows` and `entries` read the files, so they work in any terminal of the daemon's user, even while the daemon is down.

A TIME has its date, and is local unless it has an offset. A pilot, an id or a reason that isn't UTF-8 is a mistake in the command, and nothing is sent. Give each entry an id that its program has never used, and **retry with the same id and arguments.** The client itself tries for up to ten seconds.

| Exit code | What it means |
|-|-|
| 0 | The command worked. An entry is recorded, even if it's a held landing |
| 1 | The entry was refused, or the command failed |
| 2 | There's a mistake in the command |
| 3 | The entry may or may not be recorded, so send it again |
| 4 | `sheet` has printed an open flight or a held landing |

A program can also write a line of JSON to the Unix socket `$LOGBOOK_DIR/socket`, and read one back. The `status` is `recorded`, `refused` or `try_again`.

```
{"id":"1","action":{"type":"takeoff","glider":"K8","at":"2027-01-05T10:00:00Z"}}
{"status":"recorded","entry":1,"program":"screen","is_repeat":false,"state":"open","message":"K8's flight 1 is open"}
```

A tow's action is `{"type":"tow","glider":"K8","at":"2027-01-05T10:01:00Z","tug":"G-TUG","height":2000}`, with an optional `pilot`. src/entries.stet has the other actions.

## How entries become flights

### When two names are one pilot
Tows and landings go by one rule. Two names are one pilot if they differ only in capitals, in spaces at their ends, or in whether an accent is encoded with its letter or after it. ß counts as ss, and i, ı, I and İ as one letter. Other accents count, so Müller isn't Muller.

The rule also applies to entries that an earlier version recorded, and a person's pairings stand. Names are kept and printed as they were sent.

### When a tow joins a takeoff
A tow fits a takeoff of the same glider if they're at most 3 minutes apart, no landing of that glider is at either time or between them, they don't name different pilots, and no person has paired the tow. They join if neither fits any other, so a later entry can make or undo a join.

A joined pair is one flight, with the takeoff's number, time and sender, and the tow's pilot if the takeoff names none. A tow that joins nothing may be a launch that the screen missed, so it's a flight of its own, and counts as a takeoff below.

### When a landing goes to a person
A landing closes a flight by itself only if it comes straight after that glider's takeoff, within 12 hours, and no other takeoff or landing could be part of that flight. It's also held if it's within 5 minutes of the glider's last landing, is dated over 2 minutes ahead, names another pilot, or arrived before its takeoff did. The flight stays open meanwhile. An entry that arrives later and casts doubt on a match reopens that flight.

### What a program that isn't attended may correct
A correction from a program that isn't attended is refused if, after it, any flight would be closed by a landing that doesn't close that flight now, or there would be a new join. Its other corrections go in, even one that reopens a flight. A new takeoff, tow or landing counts from any program, even a late one that fills a gap and so clears a doubt.

### When a program takes back its own tow
A program that isn't attended may withdraw a tow whose entry is stamped with its name, whoever has corrected it since, and then send the right one under a new id. The tow leaves the treasurer's list and the sheet's tables of tows, and the sheet's changes show who withdrew it, and why.

Two kinds of withdrawal are refused, and are left to a person:
- **The tow is an open flight of its own,** as when it names a glider with no takeoff logged. It may be the only record of a glider that's still up.
- **The withdrawal would close a flight or make a join,** as when only the tow's pilot casts doubt on a landing.

If the tow is a closed flight of its own, withdrawing it leaves its landing held.

## Limits and warnings

### Who is kept out
- The daemon guards against mistakes, such as a forgotten script. It doesn't stop a hostile program of its own user, which could edit the logbook's files directly.
- A helper whose parent has exited is refused, even if an approved program started it. So are the helpers of a program that has ended, and those of an earlier daemon.

### Landings that can mislead
- **A second report of a landing, timed over 5 minutes after the first, can close the glider's next flight.** If K8 lands at 10:30 and takes off at 10:33, a second report of that landing as 10:36 marks it as home while it's still up.
- An earlier flight that's still open casts no doubt on a later flight's landing if any landing lies between the two takeoffs, even one that's held or belongs to another flight. The earlier flight stays on the sheet.

### The sheet and the treasurer's list
- **A day's sheet can leave out a change to one of its flights.** A change to a takeoff or a landing is only listed for the day that it was made, and the day that the entry was first logged for. If a takeoff on 4 January is corrected on the 7th to the 5th, the sheet for the 5th has the flight, and doesn't show the correction.
- `tows` prints a pilot's name as it was sent. **A spreadsheet may take a name that begins with `=`, `+`, `-` or `@` for a formula, and run it,** so import that column as text.

### Sending entries
- Treat any exit code that isn't in the table like 3. A client that can't print, for one, exits with 101 or 141 after its entry is recorded.
- A refusal says nothing about an earlier run that got 3, or an earlier try that got no answer. After a crash, the old daemon's family is refused whatever it had saved. So look for the id in `entries` before you enter that flight under a new one.
- A withdrawal can't be undone. Send the entry again, with a new id.

### The logbook's files
- **The program doesn't notice a logbook that has lost its end,** to a bad disk or an unfinished copy, or an older copy of the whole folder. Either is read as far as it goes, so `sheet` can say that every flight has landed when a takeoff is among the lost entries. A crash or a power cut alone loses nothing that was acknowledged.
- An earlier version may not open today's logbook. Those from before a program could take back its own tow can't open one that has such a withdrawal. Those from before there were tows can't open one in which this version has recorded a tow or a correction.

### The programs and the daemon's log
- If nobody reads the daemon's log, as after Ctrl-S, callers are still answered. Lines may be dropped meanwhile, and the log says how many once it's read again, with its next line or when the daemon stops. The programs share the daemon's output, so one that prints there still waits for a reader.
- **A process that leaves its program's group isn't ended with the daemon,** as when a wrapper starts it by `setsid` or `timeout`, or under `set -m`. Nor is one that's left behind by a program that has already exited. Either can outlive the daemon, and is then refused. This wrapper is safe:

  ```sh
  #!/bin/sh
  cd /opt/club
  exec ./screen
  ```

## What's proved
The rules about entries, flights and tows are proved of the *book*, which is the logbook as it's held in memory. Getting each request to the book and its reply back, and reading every saved entry from the files, are only tested. So is whether two spellings are one pilot: the proofs about joins and landings take that answer as given.

**Who gets in**
- A caller that's let in descends from the launched program that it's traced to, even if processes exit and their numbers are recycled during the trace. That assumes what src/processes.stet says of Linux, and that a child keeps its number until the daemon reaps it.
- Linux confirms who is calling both before and after the trace, and the ancestry is read twice. The two readings are accepted exactly when they agree, and form an unbroken chain to a program that the daemon launched.
- When Linux denies the daemon a look at a process, that's never taken for a passing fault. That the caller is then refused, and not asked to try again, is only tested.
- A client that isn't allowed to open the socket, and has sent nothing yet, reports a refusal.
- An entry is stamped with the program that its own caller was traced to, and with whether that program is attended. A caller that wasn't traced gets nothing in.

**What's kept**
- No two entries have the same program and id, and a retry gets the first one's number. The book never refuses a takeoff, a tow or a landing that has a new id.
- An entry holds the request that was read from the sender's line, and the time on the daemon's clock.
- A new entry is acknowledged only after the write-ahead log has accepted it, and a request that's refused adds nothing to that log. Keeping the entry from then on is the job of the log's library.
- Reading the saved entries back in order gives the same book as before, with the same matches.
- The book takes back every saved entry that any version could have acknowledged, even if it would be refused today.
- Each of the client's tries is the same request. It reports a refusal only if it sent the request at most once, and exits with 1 for no other reply. That it exits with 0 only for a recorded entry, and with 3 for an unconfirmed one, is only tested.

**Which flights are closed**
- A flight is closed exactly when a person has paired it, or when a landing leaves no doubt, as described above, and neither of the two is left over from a pairing that was undone. Every other landing is held. An earlier flight that's still open casts no doubt if any landing lies between the two takeoffs, even one that's held or belongs to another flight.
- One landing never closes two flights, or another glider's.
- A takeoff, a tow or a landing stands until a person withdraws it, or a tow's own program does. What's withdrawn never comes back.
- A correction changes only what it names, and undoes that entry's pairing unless it names only a tug or a height.
- A program that isn't attended can't remove a takeoff, a landing or another program's tow. Nor can it move any entry to another glider, or pair it.
- A new correction or withdrawal from such a program never makes a new join, or a new match between a flight and a landing, for any glider. Every flight that was open is still there, and still open.
- The book lets a program withdraw its own tow, unless that would break the rule above, the id is already used, or the tow is already withdrawn.
- A reply's `state` is `landed` only if the flight is closed.

**Tows**
- A tow and a takeoff join exactly as described above.
- Each tow that isn't withdrawn is in exactly one flight, which is its own glider's, and no landing earlier than the tow closes that flight. No flight has two tows.
- A tow that's withdrawn is in no flight. Making the treasurer's list from the flights is only tested.

**The sheet**
- Every open flight and every held landing has a row with its number and its glider, under its heading, on any day's sheet. Laying out those rows is the job of a library.
- `sheet` prints all of that, and exits with 4 exactly when there's such a flight or landing. It exits with 0 only if every takeoff and every tow that it read from the files has its landing, or was withdrawn by a person or by the tow's own program. A run that's killed or loses its output may have another code, and isn't covered.

## What's only tested
- Tests show that the family does get in, that /proc is read and parsed correctly, and that each program starts under its own name. A model kernel recycles numbers at every step, test/family.sh uses real processes, and slow/recycled.py has the real kernel recycle one.
- Reading a request from its connection is only tested. So are which flight a reply is about, the message that the client prints, and the reasons that are given for a refusal or a held landing.
- Entries survive kills, power cuts and a full disk in simulation, and real kills in test/crashes.py and test/withdrawals.py. A drawn test restarts the journal between entries, and compares the books.
- test/wrappers.py shows that the programs end with the daemon, and have their time to save, behind real wrappers.
- test/unread_log.py shows that a log that nobody reads holds up no caller, with real terminals, pipes and sockets. test/closed_log.py does the same for a log whose reader has gone.
- The treasurer's list is only tested, including that it has each tow once and no withdrawn one. So are the sheet's tables of tows.
- Which names are one pilot is tested on a table of spellings, drawn names and the first two planes of Unicode.
- A test shows that `pair` refuses a joined tow's number.
- A drawn test shows that a script's other corrections go in, by comparing each with what it does when a person sends it.
- Five logbooks that earlier versions wrote are in test/old_logbooks. Each opens with every entry, even if a script's correction made a match in it, and with the same sheet but for names that are now one pilot.
- The command line, its times and its UTF-8 are only tested. So is the rest of the sheet: its other columns, its changes, its flight times and sums, and that nothing is listed twice.
- It isn't proved that nothing panics. Some indexes and sums are checked at run time, and a failed check ends the program.

## Working on the code
`stet prove --thorough` proves the claims, and `stet test --thorough --scripts` runs the tests. NOTES.md has the rules that must always hold, and the finer ones that this page leaves out.

| To find | Look in |
|-|-|
| who gets in | src/daemon.stet, src/callers.stet and src/ancestry.stet |
| what a program that isn't attended may change | src/permissions.stet |
| what each entry does, and how a refusal is worded | src/changes.stet and src/refusals.stet |
| how entries are kept | src/book.stet and src/book/ in memory, and src/journal.stet on disk |
| which tow joins which takeoff, and which landing closes which flight | src/joins.stet and src/flights.stet |
| the tests of one module | its .tests file. Drawn tests take their steps from src/steps.tests |
| the tests of the whole program, by subject | src/scenarios/, with their helpers in src/main.tests |
| the tests with real processes | test/, and slow/ for one that's run by hand |
