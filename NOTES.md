# Notes

## Open questions
None.

## Rules that must always hold
1. Only a program that the daemon launched, or a descendant of one, gets an entry in, and the entry names that program. A recycled process number never passes for family. Anyone else is told why not.
2. An entry of any kind appears once, however often it's sent. Once it's acknowledged, it survives a crash, and every later version keeps it, even one that would refuse it if it were new.
3. A glider is only marked as home by a landing that can't belong to another flight, or by a person.
4. A flight with no landing, and a landing with no flight, stay on the sheet until somebody deals with them.
5. A program that isn't attended never removes a takeoff, a landing or another program's tow. Its corrections and withdrawals never make a new join between a tow and a takeoff, or a new match between a flight and a landing.
6. A tow never hides a launch. Each tow that isn't withdrawn is in exactly one flight, which has no other tow, and which no landing earlier than the tow closes. The treasurer's list has each such tow once, and never a withdrawn one.
7. A log that nobody reads never holds up an entry.

## Other rules

### Callers
- A caller's ancestry is checked when it connects, and a connection carries one request. One that's silent for 10 seconds is closed.
- A caller in another user or network namespace, such as a sandboxed browser, is refused, because its process number can't be confirmed.
- So is a caller that Linux doesn't let the daemon look at, such as another user's process, even if an approved program started it. One that may not even open the socket is refused by the client itself, so the daemon doesn't log it.
- If the client is refused after it has already sent the request once, it stops and exits with 3, since that earlier try may have been recorded.

### Programs and the daemon's log
- Programs get no standard input. One that can't be started is logged, and the others still run. `keep_running` waits 5 seconds between starts.
- If a program's watchdog, the /bin/sh in its group, can't be started, that's logged and the program still runs. Without one, as in the instant before it starts, a crash kills only the program's own process.
- The daemon keeps running if its log's reader has gone. If lines are still unread when it's stopped, it waits up to 8 seconds for a reader, after its programs have ended.

### Entries
- Ids belong to a program's name, so renaming a program makes its retries new entries. The same id with other contents is refused, even if they only spell one pilot's name another way.
- A refused request leaves its id free. A retry of a recorded one gets its number, even if it would be refused now.
- A glider's or a tug's name is 1 to 16 letters, digits or hyphens, in capitals. A height is a whole number of feet from 0 to 20000. There's no fleet list, and G-CKAB isn't GCKAB. An id, a name or a reason is at most 200 bytes.
- The spaces that don't count at the ends of a pilot's name are any white space, such as a tab or a no-break space. Spaces inside a name count.

### Flights
- A takeoff and a landing at the same instant go to a person.
- A landing that arrived before its flight's takeoff did is held, even if it had closed the flight of the tow that has now joined that takeoff.
- A person can't pair two gliders, a landing that's before its takeoff, or one that's still to come.
- A new pairing replaces an old one. When a pairing is replaced or undone, the half that's left behind is only matched again by a person, or after a correction of its time, pilot or glider. Until then, a tow that's left behind joins nothing either.
- A person's pairing doesn't stop a tow's own program from withdrawing it.

### The sheet and the treasurer's list
- Flight times belong to the local day of the takeoff, and each is rounded to the nearest minute before it's added up.
- A tow belongs to its flight's day, on the sheet and in the treasurer's list. A change to it is on that day's sheet, as well as those of the day it was made and the day the tow was first logged for. A withdrawn tow has no flight, so its changes are only on those two.
- The lines of `tows` end with a line feed alone.

### The files
- While the logbook can't be written, as when its file has been replaced under the daemon, senders are told to try again, and to see the daemon's log for the cause.
- A damaged logbook stops the daemon from starting, and `sheet`, `tows` and `entries` exit with 1. If the file ends in part of an entry, the next daemon logs that, and keeps the part in entries.torn.
