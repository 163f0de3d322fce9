# Notes

## Open questions about the spec
- Should a result in the snapshot also stop an event from starting a match? The ticket only counts matches that this run ended, and a snapshot doesn't say which results are today's. So if two sides meet twice today and the run is restarted in between, a resent line of the first match starts the second, and a resent full time finishes it.
- Should a `full_time` end the run when it can't start its match, because a team is still live in another? It's refused as that `kick_off` would be, which isn't one of the ticket's four cases, so the run goes on without that result.
- Should a `goal` that only lowers a total end the run? It's taken for a resent one, as the ticket asks. So a disallowed goal stays in the odds until a later goal or full time contradicts it.

## Rules that must always hold
1. Every trial fills each place exactly once.
2. Goals already scored never change.
3. A team is called certain or eliminated only when points bounds prove it, so no later result can make the label false.
4. A result that merely never appeared in the trials is shown as unlikely, never as impossible, and one that always appeared is never shown as certain for that reason. After a result that too few trials had, rule 8 shows neither "unlikely" nor "likely".
5. More points always finish higher, and teams level on points are separated by the league's tiebreakers, in the league's order.
6. The same snapshot and options always give the same odds.
7. No odds are printed unless every team has exactly the number of matches that the snapshot says it should.
8. A chance after a result is either proved by points bounds, or rests on at least 100 trials that had that result, or reads "too few trials". It reads so in no other case.
9. After any events, the odds are exactly those of a fresh run, with the same trials and seed, on the snapshot as they left it. A refused line changes nothing.
10. No event takes away a goal or changes a finished match.
11. Once a team's chance of a place or zone is certain or eliminated, it stays so for the rest of the run.
12. An adjustment changes no match, and no other team's points.
13. No odds are printed after a line that needs a fresh snapshot.
14. An event that starts its match leaves exactly the odds that `kick_off` and then that event would.
15. A late `clock` never lowers added time that the snapshot or an event gave.
16. No team or zone has a blank name, and no two teams or two zones share one.

## Other rules
- A live match can end in any way for the bounds, whatever its score and minute.
- The bounds compare two teams at a time. A place that's out of reach only because rivals still play each other is "unlikely".
- Teams that end level on points are "likely" and "unlikely" even with nothing left to play, since a tiebreaker isn't a points bound.
- The default factors are round figures that weren't fitted to any data.
- A match has 90 minutes and 5 added ones, unless the added time is given. A live match always has at least one minute left.
- A side scores at most once a minute, and a snapshot whose adjusted rates ask for more is refused. Trials dismiss no more players, and the size of a lead doesn't change its factor.
- Head-to-head tiebreakers that are listed in a row share one mini table. Points adjustments don't count in it.
- Teams that no tiebreaker separates draw lots in each trial. In the table as it stands, they keep the snapshot's order.
- A match matters by how far it's expected to move a team's chance, so one that's all but over matters little, however big it was at kick-off.
- Up to three matches are listed for a team: first those that move its chance of a zone, and then those that only move its chance of a "Top N" finish, each group by swing. A swing under 0.1 points, or one that sampling noise could explain, is left out, so more trials can reveal more matches.
- A swing uses all the trials, even those of a result whose chance reads "too few trials". So a listed match may have no percentage in its row.
- A swing counts only who wins, unless the trials show, beyond sampling noise, that the goals matter too.
- A percentage is never rounded to 0 or 100. It's shown as "<0.1%" or ">99.9%".
- `matches_per_team` is required even when every team has its own `matches`. A `matches` of null counts as left out.
- Team names are matched without regard to case. A snapshot is refused if it has an unknown field, a team in two live matches, or more than four players dismissed from one side.
- A line of events that has only ASCII whitespace is blank. One that isn't UTF-8 is refused like any other malformed line.
- A `clock` is late even if it was a goal or a dismissal that moved its match's minute on. The usual 5 added minutes don't count as given, so a late `clock` may set fewer. An `added_minutes` of null counts as left out, so the time that was given stays.
- A malformed line never ends the run, whatever its score says. Nor does a `dismissal` that raises one total and lowers the other.
- A `goal` or a `full_time` may raise both sides' totals, by any number. A `clock` that changes nothing still gets an update.
- Rule 11 refuses an adjustment, and ends the run, just when it would give any team back a place that it's eliminated from, whether or not that place is in a zone. That includes taking back an earlier adjustment of the same run, if that one settled something.
- Rule 11 is about a team's own chances. A label under "If home win" and the like supposes the adjustments as they stand, so an accepted adjustment can undo it.
- A second `--events` is refused even if it names the same file. Any other option may be repeated, and its last value counts.
- The events are opened before the snapshot is read, so if both are wrong the exit code is 2. A folder counts as a file that can't be opened.
- The snapshot and the events count as both being standard input if they're named `-`, `/dev/stdin` or `/dev/fd/0`, or the snapshot isn't named.
- If reading the events fails partway, the run stops there with 2. If an update can't be written, it stops with 3.
