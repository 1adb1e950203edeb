# Notes

## Open questions
- Should a logbook that has lost its end be noticed? If a bad disk or an unfinished copy cuts off or zeroes the end of the file, it looks like a write that a crash cut short. The entries there are gone, and if one was a takeoff, `sheet` can say that every flight has landed, and exit with 0. A crash or a power cut alone doesn't do this. The alternative is to keep the count of acknowledged entries in a second file, at the cost of a second sync for each entry, and to print no sheet while the logbook has fewer.

## Rules that must always hold
1. Only a program that the daemon launched, or a descendant of one, gets an entry in, and the entry names that program. Anyone else is told why not.
2. A recycled process number never passes for family.
3. An entry that was acknowledged survives a crash.
4. An entry appears once, however often it's sent.
5. A glider is only marked as home by a landing that can't belong to another flight, or by a person.
6. A flight with no landing, and a landing with no flight, stay on the sheet until somebody deals with them.
7. A correction from a program that isn't attended never makes a new match between a takeoff and a landing.
8. An entry that an earlier version acknowledged is still there, even if it would be refused today.

## Other rules
- An attended program stands for a person. Only such a program may pair, withdraw, change a glider, or settle a doubt by a correction.
- Any other program's correction is refused if, after it, any flight would be closed by a landing that doesn't close that flight now. Nothing is recorded, and the id stays free. Its other corrections go in, even one that reopens a flight, and a retry of a recorded one gets its number.
- New takeoffs and landings count the same from any program, even a late one that fills a gap and so clears a doubt.
- A flight of over 12 hours, a landing within 5 minutes of the glider's last one, and a landing dated over 2 minutes ahead all go to a person.
- The daemon guards against mistakes, and not against a hostile program of its own user.
- A caller's ancestry is checked when it connects, and a connection carries one request. One that's silent for 10 seconds is closed.
- A caller in another user or network namespace, such as a sandboxed browser, is refused, because its process number can't be confirmed.
- So is a caller that Linux doesn't let the daemon look at, such as another user's process, even if an approved program started it. One that may not even open the socket is refused by the client itself, so the daemon doesn't log it.
- A program's leftover helpers are refused once it has ended, and so are those of an earlier daemon.
- If the client is refused after it has already sent the request once, it stops and exits with 3, since that earlier try may have been recorded.
- Programs get no standard input and share the daemon's output. One that can't be started is logged, and the others still run. `keep_running` waits 5 seconds between starts.
- Ids belong to a program's name, so renaming a program makes its retries new entries. The same id with other contents is refused.
- A glider's name is 1 to 16 letters, digits or hyphens, in capitals. There's no fleet list, and G-CKAB isn't GCKAB. An id, a name or a reason is at most 200 bytes.
- A well-formed takeoff or landing is never refused for looking odd, such as a takeoff in the future.
- A takeoff and a landing at the same instant go to a person.
- A person can't pair two gliders, a landing that's before its takeoff, or one that's still to come.
- A correction undoes its entry's pairing, and a new pairing replaces an old one. The half that's left behind is only matched again by a person, or after a correction.
- A withdrawal can't be undone. Send the takeoff or the landing again, with a new id.
- Open flights and held landings are on every day's sheet. Flight times belong to the local day of the takeoff, and each is rounded to the nearest minute before it's added up.
- A damaged logbook stops the daemon from starting and the sheet from printing. But one whose end is missing is read as far as it goes. `sheet` doesn't warn of that. The next daemon logs it if part of an entry is left, and keeps that part in entries.torn.
