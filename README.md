# Live League Table Odds

A command that plays out the matches in progress minute by minute, and then the rest of the season, many times over. It prints every team's chance of each finishing place, and which of today's matches matter most to it.

    stet release -o out/league-odds
    out/league-odds examples/last-day.json
    out/league-odds --trials 100000 --seed 7 --json < examples/last-day.json

The first run begins:

    Table, with live scores as they stand
       Team      P  GD  Pts       Title  Relegation
    1  Brookley  6  +3   12       47.8%  eliminated
    2  Ashford   6  +5   11       52.2%  eliminated
    3  Dunmere   6  -4    5  eliminated       52.2%
    4  Carwick   6  -4    4  eliminated       47.8%

    Today's matches       Minute  Sent off  Home win   Draw  Away win
    Ashford 1-1 Dunmere      70'       0-1     42.5%  50.2%      7.3%
    Brookley 1-0 Carwick     68'               81.4%  16.4%      2.3%

    Brookley
      1st 47.8%  2nd 52.2%  3rd-4th eliminated
      Matters most          For    Swing  If home win  If draw  If away win
      Ashford 1-1 Dunmere   Title   40.6   eliminated    81.1%        96.6%
      Brookley 1-0 Carwick  Title   15.5        57.3%     7.1%   eliminated

**Certain** and **eliminated** mean that points bounds prove it. **Likely** and **unlikely** mean only that it happened in every trial, or in none. **Too few trials** takes the place of a chance under "If home win", "If draw" or "If away win" when fewer than 100 trials had that result, unless the bounds settle it. **Swing** is how many percentage points the match's final score will move the chance, on average. So a match that's as good as won still matters while its goals can decide a tiebreaker.

With `--json`, teams are in the snapshot's order and `swing` is a fraction. Each chance has a `label`, as above, and a `probability` only if the label is a percentage.

The default 20,000 trials put a percentage within about 0.7 points of the model's true figure, 19 times in 20. A chance after a rare result rests on fewer trials, so it's rougher. One from 100 trials is only within about 10 points, 19 times in 20, and a true 3% can read as "unlikely". More `--trials` make it finer, and can fill a cell that had too few. A team's own chances, and a match's, are shown at any number of trials.

A whole 20-team season takes about a second on four cores. The exit code is 1 for a mistake in the snapshot or a refused event, 2 for a wrong option or an unreadable file, 3 if output was lost, and 4 if an event needs a fresh snapshot. If the output is a pipe that has closed, as after `| head`, the run ends by SIGPIPE instead of with 3, unless that signal is ignored. A shell shows that as 141.

## The snapshot

It's a JSON object, like [examples/last-day.json](examples/last-day.json). The first four fields are required.

| Field | What it holds |
|-|-|
| `teams` | Each has a `name`, and a `scoring_rate` in goals per match. It may have a `conceding_factor`, which multiplies its opponents' rates, a `points_adjustment`, and its own number of `matches`, from 0 up, which takes the place of `matches_per_team`. |
| `tiebreakers` | In order, any of `goal_difference`, `goals_for`, `away_goals`, `wins`, `away_wins`, `head_to_head_points`, `head_to_head_goal_difference`, `head_to_head_goals_for` and `head_to_head_away_goals`. |
| `zones` | Each has a `name`, and its first and last `places`, such as `[18, 20]`. As with teams, a name can't be blank, and no two may be the same, ignoring case and spaces at either end. |
| `matches_per_team` | How many matches a team has in the season. |
| `results` | Each has `home`, `away` and a `score`, such as `[2, 1]`. |
| `live` | The same, and the `minute`, which should stay at 45 until the second half. It may have `dismissed`, such as `[0, 1]`, and the `added_minutes` announced for the second half. |
| `fixtures` | Each has `home` and `away`, and `"today": true` if it starts later today. |
| `points` | For a `win` (3), a `draw` (1) and a `loss` (0). |
| `reapply_head_to_head` | Whether teams that a mini table leaves level get a smaller one of their own (false). |
| `factors` | What a rate is multiplied by: `home` (1.1), `away` (0.9), `leading` (0.9), `trailing` (1.1), and for each player sent off, `own_dismissal` (0.7) and `opponent_dismissal` (1.25). |

Each team's results, live match and fixtures together must come to its number. Otherwise the snapshot is refused, and the message names the first such team, the number expected and the number found. Counting can't see mistakes that cancel out, such as a result that's sent twice while the return match is missing. Such a snapshot is accepted, and its odds and labels are only true of the matches that it lists.

## Following a match day

With `--events FILE`, where `-` is standard input, the command prints the snapshot's odds, and then an update for each event as it arrives.

    out/league-odds --events examples/last-day-events.jsonl examples/last-day.json

[That file](examples/last-day-events.jsonl) begins:

    {"event": "goal", "home": "Ashford", "away": "Dunmere", "minute": 78, "score": [2, 1]}
    {"event": "dismissal", "home": "Brookley", "away": "Carwick", "minute": 80, "dismissed": [1, 0]}

These are its first two updates, and its last:

    Goal: Ashford 2-1 Dunmere, 78'
      Ashford, Title: 52.2% -> 94.2%
      Brookley, Title: 47.8% -> 5.8%
      Carwick, Relegation: 47.8% -> 5.8%
      Dunmere, Relegation: 52.2% -> 94.2%

    Dismissal: Brookley 1-0 Carwick, 80'

    Full time: Ashford 2-2 Dunmere
      Ashford, Title: 13.6% -> eliminated
      Brookley, Title: 86.4% -> certain
      Carwick, Relegation: 86.4% -> certain
      Dunmere, Relegation: 13.6% -> eliminated

Each line is a JSON object with `event`, and all but an `adjustment` have `home` and `away`. Names and values follow the snapshot's rules.

| `event` | Other fields | What it does |
|-|-|-|
| `kick_off` | none | The first fixture today with that home and away team goes to the end of `live`, 0-0 at minute 0. |
| `clock` | `minute`, and optionally `added_minutes` | Sets them. Added time stays until it's given again. |
| `goal` | `minute`, `score` | Sets them. |
| `dismissal` | `minute`, `dismissed` | Sets them. |
| `full_time` | `score` | The match goes to the end of `results` with that score. |
| `adjustment` | `team`, `points_adjustment` | Sets that team's `points_adjustment`. |

All but `kick_off` and `adjustment` need a match that's live, or that they can start as below, and none moves another match's clock. An event with an earlier minute than its match's still counts, but leaves the minute alone. Such a late `clock` may raise the added time, or set it when none was given, but never lowers time that the snapshot or an event gave. `score` and `dismissed` are the match's totals. A `goal` or a `dismissal` must raise at least one side's, and neither may ever fall. So **a disallowed goal needs a fresh snapshot,** and a new run.

A lost `kick_off` is made up for. A `clock`, `goal`, `dismissal` or `full_time` for a match that isn't live, but is a fixture today, first starts it just as `kick_off` would. The line gets one update, with its own heading, and if it's refused, the match isn't started. But once this run has ended a match with that home and away team, only `kick_off` starts another, so that a resent line can't play a second match. A new run doesn't know which matches an earlier one ended.

An `adjustment` docks a team points, or gives some back:

    {"event": "adjustment", "team": "Ashford", "points_adjustment": -1}

As the first event on the same snapshot, that prints:

    Adjustment: Ashford -1
      Ashford, Title: 52.2% -> 8.9%
      Brookley, Title: 47.8% -> 91.1%

The number is the team's total for the season, and replaces the one in the snapshot or an earlier event, so -2 after -3 gives one point back. It must differ from the total that the team has, which is 0 if it was given none. The team needn't be playing today. As in a snapshot, it doesn't count in head-to-head mini tables.

A team's chance that's certain or eliminated stays so for the whole run. So **an adjustment that would undo one is refused, and ends the run.** That goes for every team and every place, in a zone or not, so it's common late in a season. Here -3 would be refused, with `points_adjustment: would undo Ashford's elimination from place 4, so it needs a fresh snapshot`. A label under "If home win" and the like supposes the adjustments as they stand, and an accepted one can undo it.

A line is refused if it's malformed, has a missing or extra field, breaks one of those rules, or would make a snapshot that's refused. It changes nothing, and gets a line on standard error, such as `league-odds: line 2: score: is already 2-1`. Unless it's one of those below, the run goes on, and exits with 1 at the end. Blank lines are counted but skipped. If `--events` is given more than once, or FILE can't be opened, or both it and the snapshot are standard input, the exit code is 2 and no odds are printed.

These refusals show that the run no longer matches the real league, so **they end it at once, with exit code 4,** even if the events' pipe is still open:

- an `adjustment` that would undo "certain" or "eliminated";
- a `goal` that raises one side's total and lowers the other's;
- a `full_time` that lowers either side's total;
- a `full_time` that's refused because its match isn't live, when there are results with that home and away team, but none with its score.

The message gives the line's number and the reason, and says that it "needs a fresh snapshot". Nothing more is printed. Start a new run from a snapshot that has the correction.

An update lists each chance of a zone that has moved since it was last listed, or else since the opening odds. Two percentages make a move if they're at least 1 point apart before rounding. So does any change to or from a word, except between "unlikely" and "<0.1%", or "likely" and ">99.9%".

With `--json`, each update is one line, `{"line":3,"moves":[{"team":…,"zone":…,"before":…,"after":…}],"odds":…}`, where `odds` is all that `--json` gives for that moment. The opening odds are line 0, with no moves.

There are some limits:

- A minute that's too high sticks, since its correction is taken for a late event.
- An old adjustment that's resent counts again, if the team's total has changed since.
- Sampling noise can be listed as a move, even when no true chance has changed. More `--trials` make that rarer.
- A result in the snapshot doesn't stop an event from starting those sides' next match today. So if they meet twice today and the run is restarted in between, a resent line of the first match starts the second, and a resent full time finishes it.
- A `full_time` that can't start its match, because a team is still playing, is refused, and the run goes on without that result.
- A `goal` that only lowers a total is taken for a resent one. So a disallowed goal stays in the odds until a later line ends the run, or you start a new one.

Each update takes as long as a fresh run. A file is only read as far as it went when the run began, so to follow one that's still being written, use `tail -n +1 -f day.jsonl | out/league-odds --events - league.json`.

## What's proved

- Odds are printed only if each team has exactly its number of matches. That's checked on every run, and the check refuses no schedule whose counts are right.
- Every trial fills each place exactly once, and a team with more points always finishes higher.
- No trial takes away a goal that's been scored, or changes a finished match.
- A chance is certain or eliminated only when the points bounds say so. No way of finishing the listed matches, or of breaking ties, can make that label false.
- Under "If home win" and the like, certain or eliminated holds however the season ends, as long as the match has that result, by any score.
- As many trials are played as were asked for, and each is counted once. A percentage comes from the share of the trials that had that finish or result. Under "If home win" and the like, only the trials with that result count.
- A finish reads unlikely or eliminated exactly when no trial had it, and likely or certain exactly when every trial had it. The same goes after a result that some trial had, unless the chance reads "too few trials".
- A chance after a result is certain, or is eliminated, or rests on at least 100 trials that had that result, or reads "too few trials". It reads so only when there were fewer than 100. A team's own chances never read so.
- After any events, the run holds the same teams, matches and rules that a fresh run would read from the snapshot as the events left it. A refused line changes none of them. That the printed odds then equal a fresh run's is only tested.
- No event takes away a goal, or changes a finished match or the league's rules.
- Only an adjustment changes a team. It sets the named team's `points_adjustment`, and changes no match and no other team.
- Once a team's own chance of a place or a zone is certain or eliminated, it stays so for the rest of the run. Every adjustment is checked for that, and the check refuses only one that would give some team back a place that it's eliminated from.
- Once a line is found to need a fresh snapshot, no more odds are printed and no more lines are read.
- When a `goal` or a `full_time` is refused for its score, or because its match isn't live, the run only goes on if that loses no goal or full time of a live match. If those sides have results, such a full time also has the score of one of them.
- An event that starts its match leaves the same teams, matches and rules that `kick_off` and then that event would. Which events start a match is only tested.
- Once a live match has been given added time, nothing lowers it but a `clock` for that match that isn't late.
- Odds are printed only if no team or zone has a blank name, and no two teams or two zones share one. That's checked on every run.

Certain and eliminated suppose the adjustments as they stand. They don't allow for a later ruling, and one that would undo them ends the run.

The proofs start from the teams, matches and events that were read, and stop at each chance and its word. They're about runs that finish, and don't rule out a crash. The compiler also checks that parsing the snapshot, applying an event, playing the trials and laying out the odds can't use the clock, a file or unseeded random numbers.

## What's only tested

- Reading the snapshot, and refusing any mistake in it but a wrong number of matches or a blank or repeated name. What each refusal says, and its exit code. Refusing a second `--events`. Passing `--trials` and `--seed` on to the trials.
- Putting each chance in the right cell of the tables or the JSON, which is checked cell by cell on generated leagues, and turning its counts into a percentage or a `probability`.
- The tiebreakers and mini tables, against a slow model, with up to 20 teams.
- That trials have the right odds. Each factor in a scoring rate is checked, and single matches and a small season are compared with exactly computed chances.
- That the bounds are as tight as comparing two teams at a time allows, on every ending of small leagues.
- That a chance under "If home win" and the like does read certain or eliminated when that result would settle it on points.
- Which matches count as today's. Which of them matter most, for which zone and by what swing, against a slow model, and against the known swing of a season's last match.
- Reading an event, which lines are accepted, which start a match, just which end the run, and what each one changes, against a plain model of editing the snapshot by hand. Finding an event's match by its teams' names, which the proofs above rely on.
- That each update has the odds of a fresh run with the same trials and seed, and is written before the next line is read. A 20-team day and a run of adjustments go through real pipes, and each update is compared with a fresh run.
- Which chances an update lists as moves, and its heading.
- That a seed repeats its odds, on one core or several.
