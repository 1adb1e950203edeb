# Notes

## Open questions
None.

## Rules that must always hold
1. Only a program that the daemon launched, or a descendant of one, gets an entry in, and the entry names that program. Anyone else is told why not.
2. A recycled process number never passes for family.
3. An entry that was acknowledged survives a crash.
4. An entry appears once, however often it's sent.
5. A glider is only marked as home by a landing that can't belong to another flight, or by a person.
6. A flight with no landing, and a landing with no flight, stay on the sheet until somebody deals with them.
7. A correction or a withdrawal from a program that isn't attended never makes a new join between a tow and a takeoff, or a new match between a flight and a landing.
8. An entry that an earlier version acknowledged is still there, even if it would be refused today.
9. A tow never hides a launch. Each tow that isn't withdrawn is in exactly one flight, and no landing earlier than the tow closes that flight.
10. No flight has two tows, and the treasurer's list has each tow once.
11. A program that isn't attended never removes a takeoff, a landing or another program's tow.
12. A withdrawal that was acknowledged survives a crash and appears once, and its tow is never billed.
13. A log that nobody reads never holds up an entry.

## Other rules
- An attended program stands for a person. Only such a program may pair, change a glider, settle a doubt by a correction or a withdrawal, or withdraw a takeoff, a landing or another program's tow.
- Any other program's correction is refused if, after it, any flight would be closed by a landing that doesn't close that flight now, or any tow would be joined to a takeoff that it isn't joined to now. Nothing is recorded, and the id stays free. Its other corrections go in, even one that reopens a flight, and a retry of a recorded one gets its number.
- Such a program may withdraw its own tow, which is one whose entry is stamped with its name, whoever has corrected it since. That's refused in the same way if it would make a new match or join, or if the tow is an open flight of its own. If the tow is a closed flight of its own, even one that a person paired, the withdrawal goes in and leaves its landing held.
- New takeoffs, tows and landings count the same from any program, even a late one that fills a gap and so clears a doubt, or makes a join.
- A tow fits a takeoff of the same glider if they're at most 3 minutes apart, no landing of that glider is at either time or between them, they don't name different pilots, and no person has paired the tow. They join if neither fits any other, going by the entries as they now stand.
- A joined pair is one flight, with the takeoff's number, time and sender, and the tow's pilot if the takeoff names none. So a landing that arrived before the takeoff did is held, even if it had closed the tow's own flight. `pair` refuses a joined tow's number.
- A tow that joins nothing is a flight of its own, and every rule for a takeoff applies to it.
- The spaces that don't count at the ends of a pilot's name are any white space, such as a tab or a no-break space. Spaces inside a name count. A retry still has to spell the name as its first try did.
- Any program may correct a tow's tug or height. Other entries have neither.
- A flight of over 12 hours, a landing within 5 minutes of the glider's last one, and a landing dated over 2 minutes ahead all go to a person.
- The daemon guards against mistakes, and not against a hostile program of its own user.
- A caller's ancestry is checked when it connects, and a connection carries one request. One that's silent for 10 seconds is closed.
- A caller in another user or network namespace, such as a sandboxed browser, is refused, because its process number can't be confirmed.
- So is a caller that Linux doesn't let the daemon look at, such as another user's process, even if an approved program started it. One that may not even open the socket is refused by the client itself, so the daemon doesn't log it.
- A program's leftover helpers are refused once it has ended, and so are those of an earlier daemon.
- If the client is refused after it has already sent the request once, it stops and exits with 3, since that earlier try may have been recorded.
- Programs get no standard input and share the daemon's output. One that can't be started is logged, and the others still run. `keep_running` waits 5 seconds between starts.
- If a program's watchdog, the /bin/sh in its group, can't be started, that's logged and the program still runs. Without one, as in the instant before it starts, a crash kills only the program's own process.
- The daemon keeps running if its log's reader has gone. If lines are still unread when it's stopped, it waits up to 8 seconds for a reader, after its programs have ended.
- Ids belong to a program's name, so renaming a program makes its retries new entries. The same id with other contents is refused.
- A glider's or a tug's name is 1 to 16 letters, digits or hyphens, in capitals. A height is a whole number of feet from 0 to 20000. There's no fleet list, and G-CKAB isn't GCKAB. An id, a name or a reason is at most 200 bytes.
- A well-formed takeoff, tow or landing is never refused for looking odd, such as a takeoff in the future.
- A takeoff and a landing at the same instant go to a person.
- A person can't pair two gliders, a landing that's before its takeoff, or one that's still to come.
- A correction undoes its entry's pairing, unless it names only a tug or a height, and a new pairing replaces an old one. The half that's left behind is only matched again by a person, or after a correction of its time, pilot or glider. Until then, a tow that's left behind joins nothing either.
- A withdrawal can't be undone. Send the entry again, with a new id.
- Open flights and held landings are on every day's sheet. Flight times belong to the local day of the takeoff, and each is rounded to the nearest minute before it's added up.
- A tow belongs to its flight's day, on the sheet and in the treasurer's list. A change to it is on that day's sheet, as well as those of the day it was made and the day the tow was first logged for. A withdrawn tow has no flight, so its changes are only on those two.
- The lines of `tows` end with a line feed alone. A pilot's name is printed as it was sent, since the treasurer's scripts go by it.
- While the logbook can't be written, as when its file has been replaced under the daemon, senders are told to try again, and to see the daemon's log for the cause.
- A damaged logbook stops the daemon from starting, and `sheet` and `tows` exit with 1. If the file ends in part of an entry, the next daemon logs that, and keeps the part in entries.torn.
