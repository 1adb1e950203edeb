# Notes

## Open questions
- **How does the daemon know that a person made a decision?** It can only know the program. So the club marks the programs that a person operates as `attended`, and only those may settle a doubt or take a flight off a glider.
- **Are the limits of a certain match right for this club?** The spec gives none. A flight of over 12 hours, a landing within 5 minutes of the glider's last one, and a landing dated over 2 minutes ahead all go to a person.
- **Should the daemon keep out a hostile program of the same user?** It's taken to guard against mistakes, such as the forgotten script. A program that runs as the daemon's user can edit the logbook's files directly.

## Rules that must always hold
1. Only a program that the daemon launched, or a descendant of one, gets an entry in, and the entry names that program. Anyone else is told why not.
2. A recycled process number never passes for family.
3. An entry that was acknowledged survives a crash.
4. An entry appears once, however often it's sent.
5. A glider is only marked as home by a landing that can't belong to another flight, or by a person.
6. A flight with no landing, and a landing with no flight, stay on the sheet until somebody deals with them.
