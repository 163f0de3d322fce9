# Reviews

## 2027-01-08, at 1003520

**No bug found.**

### What was tried
- 600 random leagues of 2 to 7 teams, with random tiebreakers, points and adjustments, against a separate model written from README.md and NOTES.md. 200 had one or two open matches, whose odds were computed exactly. Every place's chance was within sampling noise, "eliminated" agreed with the bounds, and each swing for a zone was within 1.2 points.
- 200 random match days, with 3,033 accepted lines and 4,967 refused ones, of all six events. The same lines were accepted as in that model, every update equaled a fresh run, and the moves were right.
- About 50 odd events: repeated and extra fields, numbers at and past their limits, control characters, deep nesting and a byte-order mark. Odd snapshots and options too: no zones, rates of 0 and 1e308, equal points for every result, and one trial.
- Files cut short, linked, replaced, emptied and growing while in use. A named pipe, half-written lines, a feed that's silent for 70 s, a day sent twice, a full disk, and the program piped into itself.
- Size, with `stet build` on four cores. Whole seasons of 20 and 24 teams took under 2 s, and one of 100 teams took 40 s and 605 MB. There's no limit on teams, and 200 with 100 live matches took 42 s and 3.9 GB.

### For the owner to decide
Each of these could hurt a user, worst first. The snapshot is examples/last-day.json unless another is given.

1. **A real ruling can be refused, and the run then names the wrong champion.** Send the ticket's own Ashford -3, and then full times of Ashford 2-1 Dunmere and Brookley 1-0 Carwick. The ruling is refused on standard error, since it would undo Ashford's elimination from 4th. The updates go on to `Ashford, Title: 52.2% -> certain`, but a fresh run with the -3 has Brookley certain. A mistyped ruling can stick too: Ashford +10 is accepted and makes its title certain, and the correction to +1 is refused. This is NOTES.md's open question. Should rule 11 give way to a ruling? If not, should the run stop, or its updates say that they lack one?
2. **After a disallowed goal, the match can't be ended with its true score.** Send Ashford's goal for 2-1 at 78', and then a full time of 1-1, which is refused. The match stays live at 2-1, so after Brookley's 1-0 full time, Ashford's title reads 92.9% when it's lost. README.md says to restart, but nothing in the updates says so.
3. **Mistakes that cancel out give a false "certain", with no warning.** Replace the result Brookley 2-1 Ashford with a second copy of Ashford 1-1 Brookley. Ashford's title reads "certain", not 52.2%. An earlier ticket accepted this limit.
4. **An old line that's late or resent can count, with no warning.**
   - Ashford -1, then 0 on appeal, and then the -1 resent docks the point again, and takes its title from 52.2% to 8.9%.
   - In Ashford's match, a `clock` at 94' with 12 added minutes, and then a late one at 90' with 4, takes its title from 31.9% to 20.6%.
   - With two A v B fixtures today, resending the first one's `kick_off` and `full_time` finishes the second too, and can make a title certain.
5. **A file of events that's still being written is cut off, with no warning.** With one line there at the start and five added during the opening trials, the run prints one update and exits with 0. README.md says to use `tail -f`.
6. **A "certain" under "If home win" can be undone without being listed.** Ashford's title is certain if it beats Dunmere. Ashford -2 is accepted, and after a 2-1 win the title reads 18.8%. The ticket's cases ask for this.
7. **First-half added time can't be taken back.** README.md asks for minute 45 until the second half. If a feed sends 45+7 as 52, the second half's 46 is taken as late, and the match stays at 52'.
8. **Turkish capitals don't match.** NOTES.md says that names match without regard to case, but that's by Unicode's default rules. An event for `KASIMPAŞA` is refused as an unknown team when the team is `Kasımpaşa`.

## 2027-01-08, at 52c8f62

**No bug found.** This review looked where the one above didn't, and mostly ran the `stet release` build.

### What was tried
- Big ties: 500 finished leagues of 8 to 36 teams, on at most three points totals, with random tiebreakers, and half with uneven schedules. The table's order and every place's chance agreed with a separate model. `reapply_head_to_head` changed the answer in 94 of them.
- "Matters most" with ten matches at once: 12 late-season days of 20 teams, against a separate simulation of 150,000 trials. All 660 rows, "Top N" ones included, had a swing within 1 point, and chances after a result within sampling noise. No match was wrongly left out by more than 0.9 points. At handball's 28 goals a side, the worst swing read 6.0 for a true 4.3.
- Seeds: 381 of 400 were within 0.7 points of the exact chance, which is README.md's 19 in 20, and 20 million trials were within 0.01. Both builds gave the same JSON on six seasons.
- Events from a socket, a terminal and a non-blocking pipe a byte at a time. Slow readers, closed standard streams, signals, CR LF, UTF-16, reordered and escaped fields, a 50 MB line and 200,000 refused lines.
- Names with wide characters, line breaks, escapes and direction overrides, in text and JSON.
- A run of 3,000 updates stayed at 13 MB. A whole 36-team season that's nearly all draws, with all nine tiebreakers, took 5 s.

### For the owner to decide
These follow the rules as written, but could hurt a user. They're worst first, and the eight above are still open. The snapshot is examples/last-day.json unless another is given.

1. **A wrong full time can't be corrected, so the wrong champion stays certain.** Send full times of Ashford 2-1 Dunmere, its correction to 1-2, and Brookley 1-0 Carwick. The correction is refused with only `Ashford v Dunmere isn't live`, and Ashford's title stays certain when Brookley has won it. Should a full time that contradicts a result say that it needs a fresh snapshot?
2. **A lost `kick_off` loses the whole match,** though totals make up for other lost events. Make Ashford v Dunmere a fixture today, and send its goal for 0-1, its full time and Brookley's 1-0 full time. The first two are refused, and Ashford's title reads 64.0% when it's eliminated. A goal that arrives just before its kick-off is dropped too. Only standard error and the final exit code say so.
3. **A mini table counts against a team that never met the others, with no warning.** Take teams A to F with two matches each, `head_to_head_points` and then `goal_difference`, and the results A 0-0 B, A 1-0 D, B 1-0 E, C 9-0 F, C 0-0 D and E 0-0 F. A, B and C have 4 points. C is third in every trial, with +9 to their +1, since their draw gives each a head-to-head point. A league that skips head-to-head unless all have met can't say so.
4. **A mistyped minute sticks, with no warning.** In Ashford's match, send a `clock` at 171 and then its correction to 71, which is taken as late. Ashford's title stays at 20.6%, not about 52%, and the exit code is 0.
5. **Sampling noise can be listed as a move.** Make both live matches fixtures today, and send Brookley's `kick_off` with `--seed 42`. No true chance changes, but it lists `Ashford, Title: 78.1% -> 79.1%`. With the default seed, the ten kick-offs of two 20-team last days listed five such moves, of up to 1.6 points.
6. **Two zones may share a name, and then their moves can't be told apart.** With "Play-off" for both place 1 and place 2, Ashford's goal for 2-1 at 78' lists `Ashford, Play-off: 52.2% -> 94.2%` and `Ashford, Play-off: 47.8% -> 5.8%`.
7. **Of two `--events` options, the first is dropped, with no warning.** `--events first-half.jsonl --events second-half.jsonl` reads only the second, even if the first doesn't exist.
