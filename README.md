# Live League Table Odds

This command is for a live score provider who wants title and relegation chances that move with every goal. You give it a *snapshot* of a league: its teams, rules, results, live scores and fixtures. It plays out the live matches minute by minute, and then the rest of the season, in thousands of *trials*. It prints every team's chance of each place, and which of today's matches matter most to it.

## Running it

Build it with Stet, and run it on the example league:

    stet release -o out/league-odds
    out/league-odds examples/last-day.json

The report begins:

    Table, with live scores as they stand
       Team      P  GD  Pts       Title  Relegation
    1  Brookley  6  +3   12       47.8%  eliminated
    2  Ashford   6  +5   11       52.2%  eliminated
    3  Dunmere   6  -4    5  eliminated       52.2%
    4  Carwick   6  -4    4  eliminated       47.8%

    Today's matches       Minute  Sent off  Home win   Draw  Away win
    Ashford 1-1 Dunmere      70'       0-1     42.5%  50.2%      7.3%
    Brookley 1-0 Carwick     68'               81.4%  16.4%      2.3%

    Brookley
      1st 47.8%  2nd 52.2%  3rd-4th eliminated
      Matters most          For    Swing  If home win  If draw  If away win
      Ashford 1-1 Dunmere   Title   40.6   eliminated    81.1%        96.6%
      Brookley 1-0 Carwick  Title   15.5        57.3%     7.1%   eliminated

- **Certain** and **eliminated** are proved by *points bounds*, the fewest and the most points that each team can end with.
- **Likely** and **unlikely** mean only that it happened in every trial, or in none.
- **Too few trials** replaces a chance under "If home win" and the like when fewer than 100 trials had that result, unless the bounds settle it.
- **Swing** is how many percentage points the match's final score will move the chance, on average over all the trials. So a match that's as good as won still matters while its goals can decide a tiebreaker.

If no file is named, or it's `-`, the snapshot is read from standard input. If an option other than `--events` is repeated, its last value counts.

| Option | What it does |
|-|-|
| `--trials N` | Sets the number of trials, which is 20,000 by default. |
| `--seed N` | Chooses the random numbers. The same seed gives the same odds. |
| `--json` | Prints JSON, with teams in the snapshot's order and `swing` as a fraction. Each chance has a `label`, as above, and a `probability` only if the label is a percentage. |
| `--events FILE` | Goes on to [follow a match day](#following-a-match-day). `-` is standard input. |

| Exit code | What it means |
|-|-|
| 1 | The snapshot or a line of events was refused. |
| 2 | An option is wrong, or a file can't be read. No odds are printed if `--events` is given twice, its file can't be opened, or both it and the snapshot are standard input. |
| 3 | Output was lost. But a closed pipe, as after `\| head`, ends the run by SIGPIPE (141 in a shell), unless that signal is ignored. |
| 4 | A line [needs a fresh snapshot](#lines-that-need-a-fresh-snapshot). |

## The snapshot

The snapshot is a JSON object, like [examples/last-day.json](examples/last-day.json). The first four fields are required, and defaults are in parentheses.

| Field | What it holds |
|-|-|
| `teams` | Each has a `name`, and a `scoring_rate` in goals per match. It may have a `conceding_factor` (1), which multiplies its opponents' rates, a `points_adjustment` (0), and its own number of `matches`, from 0 up, which takes the place of `matches_per_team`. |
| `tiebreakers` | In order, any of `goal_difference`, `goals_for`, `away_goals`, `wins`, `away_wins`, `head_to_head_points`, `head_to_head_goal_difference`, `head_to_head_goals_for` and `head_to_head_away_goals`. Points adjustments don't count in head-to-head mini tables. |
| `zones` | Each has a `name`, such as "Relegation", and its first and last `places`, such as `[18, 20]`. |
| `matches_per_team` | How many matches a team has in the season. |
| `results` | Each has `home`, `away` and a `score`, such as `[2, 1]`. |
| `live` | The same, and the `minute`, which should stay at 45 until the second half. It may have `dismissed`, such as `[0, 1]`, and the `added_minutes` announced for the second half. |
| `fixtures` | Each has `home` and `away`, and `"today": true` if it starts later today. |
| `points` | For a `win` (3), a `draw` (1) and a `loss` (0). |
| `reapply_head_to_head` | Whether teams that a mini table leaves level get a smaller one of their own (false). |
| `factors` | What a rate is multiplied by: `home` (1.1), `away` (0.9), `leading` (0.9), `trailing` (1.1), and for each player sent off, `own_dismissal` (0.7) and `opponent_dismissal` (1.25). |

Each team's results, live match and fixtures together must come to its number of matches. Otherwise the snapshot is refused, with the first such team and both numbers. A name can't be blank, and no two teams or two zones may share one, ignoring spaces at either end and case. Case follows Unicode's default rules, which don't pair Turkish capitals.

## Following a match day

With `--events`, the command prints the snapshot's odds, and then an update for each event as it arrives.

    out/league-odds --events examples/last-day-events.jsonl examples/last-day.json

Here are the first line of [that file](examples/last-day-events.jsonl) and its update:

    {"event": "goal", "home": "Ashford", "away": "Dunmere", "minute": 78, "score": [2, 1]}

    Goal: Ashford 2-1 Dunmere, 78'
      Ashford, Title: 52.2% -> 94.2%
      Brookley, Title: 47.8% -> 5.8%
      Carwick, Relegation: 47.8% -> 5.8%
      Dunmere, Relegation: 52.2% -> 94.2%

An update lists each chance of a zone that has moved since it was last listed, or else since the opening odds. Two percentages make a move if they're at least 1 point apart before rounding. So does any change to or from a word, except between "unlikely" and "<0.1%", or "likely" and ">99.9%".

With `--json`, each update is one line, `{"line":3,"moves":[{"team":…,"zone":…,"before":…,"after":…}],"odds":…}`, where `odds` is all that `--json` gives for that moment. The opening odds are line 0, with no moves.

### Events

Each line is a JSON object with `event`, and all but an `adjustment` have `home` and `away`. Names and values follow the snapshot's rules. Blank lines are counted but skipped.

| `event` | Other fields | What it does |
|-|-|-|
| `kick_off` | none | The first fixture today with that home and away team goes to the end of `live`, 0-0 at minute 0. |
| `clock` | `minute`, and optionally `added_minutes` | Sets them. Added time stays until it's given again. |
| `goal` | `minute`, `score` | Sets them. |
| `dismissal` | `minute`, `dismissed` | Sets them. |
| `full_time` | `score` | The match goes to the end of `results` with that score. |
| `adjustment` | `team`, `points_adjustment` | Replaces the team's total for the season with a different one, so -2 after -3 gives one point back. The team needn't be playing today. |

`score` and `dismissed` are the match's totals. Neither may fall, and a `goal` or a `dismissal` must raise at least one side's.

An event with an earlier minute than its match's is *late*. It still counts, but leaves the minute alone. A late `clock` may set or raise the added time, but never lowers time that was given. No event moves another match's clock.

A `clock`, `goal`, `dismissal` or `full_time` needs a live match, or else a fixture today, which it first starts just as `kick_off` would. That line gets one update, with its own heading. But once this run has ended a match with that home and away team, only `kick_off` starts another, so that a resent line can't play a second match.

A line is refused if it's malformed, has a missing or extra field, breaks one of those rules, or would make a snapshot that's refused. It changes nothing, and gets a line on standard error, such as `league-odds: line 2: score: is already 2-1`. Unless it's listed below, the run goes on, and exits with 1 at the end.

### Lines that need a fresh snapshot

These well-formed lines show that the run no longer matches the real league, as after a disallowed goal or a corrected result:

- a `goal` that raises one side's total and lowers the other's;
- a `full_time` that lowers either side's total;
- a `full_time` that's refused because its match isn't live, when there are results with that home and away team, but none with its score;
- an `adjustment` that would undo "certain" or "eliminated" for any team and any place, in a zone or not. That's common late in a season.

Each ends the run at once with exit code 4, even if the events' pipe is still open. The message gives the line's number and the reason, and nothing more is printed. Start a new run from a snapshot that has the correction.

## Limits

These apply to all odds:

- The default 20,000 trials put a percentage within about 0.7 points of the model's true figure, 19 times in 20. A chance after a rare result is rougher: one from 100 trials is only within about 10 points, and a true 3% can read as "unlikely". More `--trials` make it finer. A team's own chances, and a match's, are shown at any number of trials.
- The default factors are round figures that weren't fitted to any data.
- Certain and eliminated suppose the points adjustments as they stand. An accepted `adjustment` can undo one under "If home win" and the like.
- Counting matches can't see mistakes that cancel out, such as a result that's sent twice while the return match is missing. The odds and labels are then only true of the matches listed.
- A whole 20-team season takes about a second on four cores, and each update takes as long as a fresh run.

These apply to a match day:

- A result in the snapshot doesn't stop an event from starting those sides' next match today. So if the run is restarted between two such matches, a resent line of the first starts the second, and a resent full time finishes it.
- A `full_time` that can't start its match, because a team is still playing, is refused, and the run goes on without that result.
- A `goal` that only lowers a total is taken for a resent one. So a disallowed goal stays in the odds until a later line ends the run, or you start a new one.
- A minute that's too high sticks, since its correction is taken for a late event.
- An old adjustment that's resent counts again, if the team's total has changed since.
- Sampling noise can be listed as a move. More `--trials` make that rarer.
- A file is only read as far as it went when the run began. To follow one that's still being written, use `tail -n +1 -f day.jsonl | out/league-odds --events - league.json`.

## What's proved

The proofs start from the teams, matches and events that were read, and stop at each chance and its word. They're about runs that finish, and don't rule out a crash.

**The snapshot.** Every run checks, before it prints odds, that each team has exactly its number of matches, and that no team's or zone's name is blank or repeated. The check of matches refuses no schedule whose counts are right.

**Trials.** As many trials are played as were asked for, and each is counted once. Each fills every place exactly once, and a team with more points always finishes higher. None takes away a goal or changes a finished match.

**Certain and eliminated.** A chance has one of these labels only when the points bounds say so. No way of finishing the listed matches, or of breaking ties, can make it false. Under "If home win" and the like, that holds as long as the match has that result, by any score. A team's own labels stay for the rest of the run. Every adjustment is checked for that, and the check refuses only one that would give some team back a place that it's eliminated from.

**Other chances.** A percentage comes from the share of the trials that had that finish or result. A finish reads unlikely or eliminated exactly when no trial had it, and likely or certain exactly when every trial had it. After a result that some trial had, the same holds of the trials with that result, unless the chance reads "too few trials". It reads so only if there were fewer than 100. Any other chance after a result is certain, is eliminated or rests on at least 100. A team's own chances never read "too few trials".

**Events.** After any events, the run holds the same teams, matches and rules that a fresh run would read from the snapshot as they left it. An event that starts its match leaves the same ones as `kick_off` and then that event. No event takes away a goal, or changes a finished match or the league's rules. Only an adjustment changes a team, and it changes nothing but the named team's `points_adjustment`. Nothing lowers the added time that a live match was given, except a `clock` for that match that isn't late.

**Refused lines.** A refused line changes no team, match or rule. Once a line is found to need a fresh snapshot, no more odds are printed and no more lines are read. When a `goal` or a `full_time` is refused for its score, or because its match isn't live, the run only goes on if that loses no goal or full time of a live match. If those sides have results, such a full time also has the score of one of them.

The compiler also checks that parsing the snapshot, applying an event, playing the trials and laying out the odds can't use the clock, a file or unseeded random numbers.

## What's only tested

**Input.** Tests cover reading the options, the snapshot and the events, refusing any mistake but a wrong number of matches or a blank or repeated name, and each refusal's message and exit code.

**The odds.** Each factor in a scoring rate is tested, and single matches and a small season are compared with exactly computed chances. The tiebreakers and mini tables are compared with a slow model, with up to 20 teams. So are which matches matter most, for which zone and by what swing. Tests also check which matches count as today's, and that a seed repeats its odds on one core or several.

**The bounds.** Tests on every ending of small leagues check that the bounds are as tight as comparing two teams at a time allows. It's also only tested that a chance after a result does read certain or eliminated when that result would settle it on points.

**Events.** A plain model of editing the snapshot by hand checks which lines are accepted, which start a match, just which end the run, and what each one changes. That includes finding an event's match by its teams' names, which the proofs rely on. A 20-team day and a run of adjustments go through real pipes, to check that each update has the odds of a fresh run, and is written before the next line is read.

**Output.** The tables and the JSON are checked cell by cell on generated leagues. Tests also cover turning counts into a percentage or a `probability`, and each update's heading and moves.

## Working on it

Run `stet prove --thorough` for the proofs, and `stet test --thorough --scripts` for the tests. [NOTES.md](NOTES.md) has the rules that must always hold, and the finer ones that this page leaves out.

Start reading at src/main.stet. A snapshot is checked in src/snapshot.stet, an event's rules are in src/events.stet, and src/forecast.stet joins the trials to the bounds. The longer proofs are in src/lemmas/, and the tests of the whole command are in src/main.tests and src/end_to_end/.
