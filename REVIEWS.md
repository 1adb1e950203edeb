# Reviews

## 2027-01-07, of 5d6cb7a
One small bug, which errs on the safe side. Times below are on 2027-01-05, in UTC. The screen is attended and sends the takeoffs and landings, and the form isn't and sends the tows.

### Bug
**A tow doesn't join its takeoff if a German or Turkish name is in capitals in only one of them.**
- Input: `takeoff K8 10:00 --pilot Yılmaz` (1), `tow K8 10:01 --pilot YILMAZ` (2), `landing K8 10:45` (3).
- Right answer: one flight, landed after 0:45, and `sheet` exits with 0. NOTES.md says that "a join ignores capitals in any alphabet", and these names differ only in capitals.
- What it did: flights 1 and 2 are both unaccounted for, the landing is held, and `sheet` exits with 4. `tows` lists the tow as flight 2, `open`.
- Strauß and STRAUSS don't join either, nor do Şahin and ŞAHİN. Nor does Åsa join Åsa, if one Å is sent as A and a combining ring. Νίκος and ΝΊΚΟΣ do join.

### For the owner to decide
These follow README.md, NOTES.md or a claim, but could hurt a user.
1. **The form often can't take back a tow for the wrong glider,** which is what the last ticket asked for. Takeoff of K13 at 10:01 (1), and a tow of K8 by Ann at 10:01 (2). The form's `withdraw 2` is refused, and its tow of K13 goes in, so `tows` bills both until a person steps in. It's also refused if K8 has been up since 09:30, if the tow was sent twice, or if only the tow's pilot holds up a landing. These are the open questions in NOTES.md.
2. **A logbook that has lost its end gives an all-clear.** K8 takes off and lands, and K13 takes off. With the last 40 bytes of entries cut from entries.0, `sheet` says "Every logged flight has landed" and exits with 0. It gives no warning, although the file ends in part of an entry.
3. **A second report of a landing can close the next flight,** if the reports are over 5 minutes apart. Takeoff 10:00, landing 10:30, takeoff 10:33, and then the form reports that first landing as 10:36. K8 is home, after a flight of 0:03, and `sheet` exits with 0.
4. **A script's late landing can close two flights.** Takeoffs at 10:00 and 11:00, and a landing at 11:30, which is held. A script that isn't attended sends a landing at 10:30. Both flights close with no person, and `sheet` exits with 0.
5. **A landing can close a flight while an earlier one is still open.** Takeoffs at 10:00 (1) and 10:10 (2), landing 10:30 (3), `pair 1 3`, takeoff 11:00 (5), landing 11:30. Flight 5 closes, because landing 3 clears the doubt about flight 2 although it belongs to flight 1. Flight 2 stays on the sheet.

### What was tried, and held
- 3,812 random requests from three programs, on 500 gliders, with ties, the limits of 3 minutes, 5 minutes and 12 hours, and midnight. A separate model agreed with each reply's status and state, and after a kill, with `tows` and the sheet's flights, held landings, tows and totals.
- 3,000 calls from strangers, 700 clients at once with 100 ids, orphans, a caller 300 processes deep, and a second daemon through a link.
- A stopped daemon, a failing write, and 80 restarts under three readers. No acknowledged entry was lost or doubled. Five of 6,286 reads exited with 1 and said to try again.
- The files replaced, removed, cut and overwritten while in use, and a bit flipped in each byte. No entry was acknowledged and then not saved, and a damaged entry was always reported.
- Odd times, clock changes, years 0 and 9999, names with control characters or quotes, malformed JSON, odd folder names, and programs that can't start or won't stop.
- 44,000 entries on five gliders took 6 ms each on average. Then `sheet`, `tows` and a restart each took under 0.2 s.

Not tried: another user's process, another namespace, a recycled process number and a real power cut.

## 2027-01-07, a second review, of 6967962
One more small bug. The code is the same as above, so that review's bug and five cases are still open. This one looked at launching, the daemon's surroundings, encodings and cold files. Times and programs are as above.

### Bug
**The client garbles a name that isn't UTF-8, and says that it's recorded.** A script that reads the members' names from a Latin-1 file would send one.
- Input, from bash: `tow K8 2027-01-05T10:01 --tug G-TUG --height 2000 --id 1 --pilot $'M\xfcller'`, and then `tows 2027-01-05 2027-01-05`.
- Right answer: exit 2 and no entry, just as the socket refuses those bytes ("must be JSON in UTF-8"), or else the same bytes back. README.md and NOTES.md say that `tows` prints a name as it was sent, since the treasurer's scripts go by it.
- What it did: it exited with 0, with no warning. `tows` and `entries` have the bytes F4 8F BB BC (U+10FEFC) where FC was sent, and the sheet shows `M�ller`. That isn't the member's name in either encoding.

### For the owner to decide
1. **A screen that a wrapper script starts outlives a crash, and can't log anything.** The approved command is a shell script that runs the screen without `exec`. After `kill -9` of the daemon and a restart, there are two screens, and the old one's takeoffs are refused with exit 1. README.md says that "the programs end with the daemon", but only the wrapper does. On an ordinary stop, such a screen is killed at once, while one that's started directly has time to save its work.
2. **If the daemon's log is held up, so is every entry.** Run it in a terminal, press Ctrl-S, and let one stranger call. The stranger gets exit 3 and no reason, and the screen's takeoff gets 3 after ten seconds. It goes in after Ctrl-Q. A log pipe that nobody reads does the same after about 500 strangers.
3. **A day's sheet can leave out a script's change to one of its flights.** Takeoff of K9 on 01-04 at 10:00 (1). On 01-07 the treasurer's script corrects that to 01-05 (2). Landing 10:45 (3). The sheet for 01-05 has the flight, as sent by the screen, and no change. NOTES.md promises that row only for a tow.
4. **The form can make a mistake that it can't undo.** Takeoff 10:00 by Ann (1), landing 10:45 (2), tow 10:01 by Ann (3). The form corrects the tow's pilot to Bob, which goes in and splits the flight in two. Correcting it back is refused, and so is withdrawing it, so Bob is billed until a person steps in. The withdrawal's refusal calls it "this correction".
5. **A space makes another pilot.** A takeoff by `Ann` and a tow by `Ann ` are two open flights. A landing by `Ann ` is held since "the takeoff names another pilot", though the two look the same on the sheet.

### What was tried, and held
- 84,804 requests while 60 other programs ended and restarted 2,064 times, each time with an entry. Every request was answered as recorded. 30,000 retries among 30,000 strangers leaked no memory.
- A daemon started with its streams closed, SIGCHLD ignored or blocked, umask 0, nohup, or a socket path of over 108 bytes. One launched by another daemon, and one that inherited a stranger as its child. Mistakes in programs.json.
- Callers on a second thread, and with a newline in their name. One whose main thread had exited was refused, as one that Linux won't let the daemon look at.
- With the daemon down, either file removed, and entries.0 emptied, doubled, turned to CR LF, or with each block zeroed in turn. Only zeroing the last block lost entries with no warning, which is the known lost end. Hard and symbolic links to a live logbook's files let no second daemon in.
- 19 awkward names came back exactly through `tows` and a CSV reader. Ten forms of TZ, odd ISO 8601 forms, times past year 9999, repeated JSON keys, extreme entry numbers and a full output device.
- With 3,000 paired flights on one glider, a reply took 26 ms. With 1,500 takeoffs and 1,500 tows at one instant, it took 35 ms.

Still not tried: another user's process, another namespace, a recycled process number and a real power cut.
