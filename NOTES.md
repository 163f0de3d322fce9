# Notes

## Rules that must always hold
1. Every trial fills each place exactly once. More points always finish higher, and teams level on points are separated by the league's tiebreakers, in the league's order.
2. No trial and no event takes away a goal that's been scored, or changes a finished match.
3. A team's chance of a place or a zone is called certain or eliminated only when points bounds prove it. No later result can make that label false, and it stays for the rest of the run.
4. A result that merely never appeared in the trials is shown as unlikely, never as impossible, and one that always appeared is never shown as certain for that reason. The one exception is a chance after a result that fewer than 100 trials had. Unless points bounds prove it, that reads "too few trials", and nothing else does.
5. The same snapshot, trials and seed always give the same odds. After any events, the odds are exactly those of a fresh run on the snapshot as the events left it.
6. No odds are printed unless every team has exactly the number of matches that the snapshot says it should.
7. No team or zone has a blank name, and no two teams or two zones share one.
8. A refused line changes nothing, and no odds are printed after one that needs a fresh snapshot.
9. An adjustment changes no match, and no other team's points.
10. An event that starts its match leaves exactly the odds that `kick_off` and then that event would.
11. A late `clock` never lowers added time that the snapshot or an event gave.

## Other rules
- A live match can end in any way for the bounds, whatever its score and minute.
- The bounds compare two teams at a time. A place that's out of reach only because rivals still play each other is "unlikely".
- Teams that end level on points are "likely" and "unlikely" even with nothing left to play, since a tiebreaker isn't a points bound.
- A match has 90 minutes and 5 added ones, unless the added time is given. A live match always has at least one minute left.
- A side scores at most once a minute, and a snapshot whose adjusted rates ask for more is refused. Trials dismiss no more players, and the size of a lead doesn't change its factor.
- Head-to-head tiebreakers that are listed in a row share one mini table.
- Teams that no tiebreaker separates draw lots in each trial. In the table as it stands, they keep the snapshot's order.
- Up to three matches are listed for a team: first those that move its chance of a zone, and then those that only move its chance of a "Top N" finish, each group by swing. A swing under 0.1 points, or one that sampling noise could explain, is left out, so more trials can reveal more matches.
- A swing counts only who wins, unless the trials show, beyond sampling noise, that the goals matter too.
- A percentage is never rounded to 0 or 100. It's shown as "<0.1%" or ">99.9%".
- A team's `matches` of null counts as left out.
- Names are matched without regard to case. That's by Unicode's default rules, which don't pair Turkish capitals, so `KASIMPAŞA` doesn't match `Kasımpaşa`.
- A snapshot is refused if it has an unknown field, a team in two live matches, or more than four players dismissed from one side.
- A line of events that has only ASCII whitespace is blank. One that isn't UTF-8 is refused like any other malformed line.
- A `clock` is late even if it was a goal or a dismissal that moved its match's minute on. The usual 5 added minutes don't count as given, so a late `clock` may set fewer. An `added_minutes` of null counts as left out, so the time that was given stays.
- A `goal` or a `full_time` may raise both sides' totals, by any number. A `clock` that changes nothing still gets an update.
- An adjustment that made a chance certain or eliminated can't be taken back in the same run.
- A second `--events` is refused even if it names the same file.
- The events are opened before the snapshot is read, so if both are wrong the exit code is 2. A folder counts as a file that can't be opened.
- The snapshot and the events count as both being standard input if they're named `-`, `/dev/stdin` or `/dev/fd/0`, or the snapshot isn't named.
- If reading the events fails partway, the run stops there with 2. If an update can't be written, it stops with 3.
