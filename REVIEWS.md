# Reviews

## 2027-01-08, at 1003520

**No bug found.**

### What was tried
- 600 random leagues of 2 to 7 teams, with random tiebreakers, points and adjustments, against a separate model written from README.md and NOTES.md. 200 had one or two open matches, whose odds were computed exactly. Every place's chance was within sampling noise, "eliminated" agreed with the bounds, and each swing for a zone was within 1.2 points.
- 200 random match days, with 3,033 accepted lines and 4,967 refused ones, of all six events. The same lines were accepted as in that model, every update equaled a fresh run, and the moves were right.
- About 50 odd events: repeated and extra fields, numbers at and past their limits, control characters, deep nesting and a byte-order mark. Odd snapshots and options too: no zones, rates of 0 and 1e308, equal points for every result, and one trial.
- Files cut short, linked, replaced, emptied and growing while in use. A named pipe, half-written lines, a feed that's silent for 70 s, a day sent twice, a full disk, and the program piped into itself.
- Size, with `stet build` on four cores. Whole seasons of 20 and 24 teams took under 2 s, and one of 100 teams took 40 s and 605 MB. There's no limit on teams, and 200 with 100 live matches took 42 s and 3.9 GB.

### For the owner to decide
Each of these could hurt a user, worst first. The snapshot is examples/last-day.json unless another is given.

1. **A real ruling can be refused, and the run then names the wrong champion.** Send the ticket's own Ashford -3, and then full times of Ashford 2-1 Dunmere and Brookley 1-0 Carwick. The ruling is refused on standard error, since it would undo Ashford's elimination from 4th. The updates go on to `Ashford, Title: 52.2% -> certain`, but a fresh run with the -3 has Brookley certain. A mistyped ruling can stick too: Ashford +10 is accepted and makes its title certain, and the correction to +1 is refused. This is NOTES.md's open question. Should rule 11 give way to a ruling? If not, should the run stop, or its updates say that they lack one?
2. **After a disallowed goal, the match can't be ended with its true score.** Send Ashford's goal for 2-1 at 78', and then a full time of 1-1, which is refused. The match stays live at 2-1, so after Brookley's 1-0 full time, Ashford's title reads 92.9% when it's lost. README.md says to restart, but nothing in the updates says so.
3. **Mistakes that cancel out give a false "certain", with no warning.** Replace the result Brookley 2-1 Ashford with a second copy of Ashford 1-1 Brookley. Ashford's title reads "certain", not 52.2%. An earlier ticket accepted this limit.
4. **An old line that's late or resent can count, with no warning.**
   - Ashford -1, then 0 on appeal, and then the -1 resent docks the point again, and takes its title from 52.2% to 8.9%.
   - In Ashford's match, a `clock` at 94' with 12 added minutes, and then a late one at 90' with 4, takes its title from 31.9% to 20.6%.
   - With two A v B fixtures today, resending the first one's `kick_off` and `full_time` finishes the second too, and can make a title certain.
5. **A file of events that's still being written is cut off, with no warning.** With one line there at the start and five added during the opening trials, the run prints one update and exits with 0. README.md says to use `tail -f`.
6. **A "certain" under "If home win" can be undone without being listed.** Ashford's title is certain if it beats Dunmere. Ashford -2 is accepted, and after a 2-1 win the title reads 18.8%. The ticket's cases ask for this.
7. **First-half added time can't be taken back.** README.md asks for minute 45 until the second half. If a feed sends 45+7 as 52, the second half's 46 is taken as late, and the match stays at 52'.
8. **Turkish capitals don't match.** NOTES.md says that names match without regard to case, but that's by Unicode's default rules. An event for `KASIMPAŞA` is refused as an unknown team when the team is `Kasımpaşa`.
