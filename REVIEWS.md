# Reviews

## 2027-01-07, of 5d6cb7a
One small bug, which errs on the safe side. Times below are on 2027-01-05, in UTC. The screen is attended and sends the takeoffs and landings, and the form isn't and sends the tows.

### Bug
**A tow doesn't join its takeoff if a German or Turkish name is in capitals in only one of them.**
- Input: `takeoff K8 10:00 --pilot Yılmaz` (1), `tow K8 10:01 --pilot YILMAZ` (2), `landing K8 10:45` (3).
- Right answer: one flight, landed after 0:45, and `sheet` exits with 0. NOTES.md says that "a join ignores capitals in any alphabet", and these names differ only in capitals.
- What it did: flights 1 and 2 are both unaccounted for, the landing is held, and `sheet` exits with 4. `tows` lists the tow as flight 2, `open`.
- Strauß and STRAUSS don't join either, nor do Şahin and ŞAHİN. Nor does Åsa join Åsa, if one Å is sent as A and a combining ring. Νίκος and ΝΊΚΟΣ do join.

### For the owner to decide
These follow README.md, NOTES.md or a claim, but could hurt a user.
1. **The form often can't take back a tow for the wrong glider,** which is what the last ticket asked for. Takeoff of K13 at 10:01 (1), and a tow of K8 by Ann at 10:01 (2). The form's `withdraw 2` is refused, and its tow of K13 goes in, so `tows` bills both until a person steps in. It's also refused if K8 has been up since 09:30, if the tow was sent twice, or if only the tow's pilot holds up a landing. These are the open questions in NOTES.md.
2. **A logbook that has lost its end gives an all-clear.** K8 takes off and lands, and K13 takes off. With the last 40 bytes of entries cut from entries.0, `sheet` says "Every logged flight has landed" and exits with 0. It gives no warning, although the file ends in part of an entry.
3. **A second report of a landing can close the next flight,** if the reports are over 5 minutes apart. Takeoff 10:00, landing 10:30, takeoff 10:33, and then the form reports that first landing as 10:36. K8 is home, after a flight of 0:03, and `sheet` exits with 0.
4. **A script's late landing can close two flights.** Takeoffs at 10:00 and 11:00, and a landing at 11:30, which is held. A script that isn't attended sends a landing at 10:30. Both flights close with no person, and `sheet` exits with 0.
5. **A landing can close a flight while an earlier one is still open.** Takeoffs at 10:00 (1) and 10:10 (2), landing 10:30 (3), `pair 1 3`, takeoff 11:00 (5), landing 11:30. Flight 5 closes, because landing 3 clears the doubt about flight 2 although it belongs to flight 1. Flight 2 stays on the sheet.

### What was tried, and held
- 3,812 random requests from three programs, on 500 gliders, with ties, the limits of 3 minutes, 5 minutes and 12 hours, and midnight. A separate model agreed with each reply's status and state, and after a kill, with `tows` and the sheet's flights, held landings, tows and totals.
- 3,000 calls from strangers, 700 clients at once with 100 ids, orphans, a caller 300 processes deep, and a second daemon through a link.
- A stopped daemon, a failing write, and 80 restarts under three readers. No acknowledged entry was lost or doubled. Five of 6,286 reads exited with 1 and said to try again.
- The files replaced, removed, cut and overwritten while in use, and a bit flipped in each byte. No entry was acknowledged and then not saved, and a damaged entry was always reported.
- Odd times, clock changes, years 0 and 9999, names with control characters or quotes, malformed JSON, odd folder names, and programs that can't start or won't stop.
- 44,000 entries on five gliders took 6 ms each on average. Then `sheet`, `tows` and a restart each took under 0.2 s.

Not tried: another user's process, another namespace, a recycled process number and a real power cut.
