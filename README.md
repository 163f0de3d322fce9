# Live League Table Odds

A command that plays out the matches in progress minute by minute, and then the rest of the season, many times over. It prints every team's chance of each finishing place, and which of today's matches matter most to it.

    stet release -o out/league-odds
    out/league-odds examples/last-day.json
    out/league-odds --trials 100000 --seed 7 --json < examples/last-day.json

The first run begins:

    Table, with live scores as they stand
       Team      P  GD  Pts       Title  Relegation
    1  Brookley  6  +3   12       47.8%  eliminated
    2  Ashford   6  +5   11       52.2%  eliminated
    3  Dunmere   6  -4    5  eliminated       52.2%
    4  Carwick   6  -4    4  eliminated       47.8%

    Today's matches       Minute  Sent off  Home win   Draw  Away win
    Ashford 1-1 Dunmere      70'       0-1     42.5%  50.2%      7.3%
    Brookley 1-0 Carwick     68'               81.4%  16.4%      2.3%

    Brookley
      1st 47.8%  2nd 52.2%  3rd-4th eliminated
      Matters most          For    Swing  If home win  If draw  If away win
      Ashford 1-1 Dunmere   Title   40.6   eliminated    81.1%        96.6%
      Brookley 1-0 Carwick  Title   15.5        57.3%     7.1%   eliminated

**Certain** and **eliminated** mean that points bounds prove it. **Likely** and **unlikely** mean only that it happened in every trial, or in none. **Too few trials** takes the place of a chance under "If home win", "If draw" or "If away win" when fewer than 100 trials had that result, unless the bounds settle it. **Swing** is how many percentage points the match's final score will move the chance, on average. So a match that's as good as won still matters while its goals can decide a tiebreaker.

With `--json`, teams are in the snapshot's order and `swing` is a fraction. Each chance has a `label`, as above, and a `probability` only if the label is a percentage.

The default 20,000 trials put a percentage within about 0.7 points of the model's true figure, 19 times in 20. A chance after a rare result rests on fewer trials, so it's rougher. One from 100 trials is only within about 10 points, 19 times in 20, and a true 3% can read as "unlikely". More `--trials` make it finer, and can fill a cell that had too few. A team's own chances, and a match's, are shown at any number of trials.

A whole 20-team season takes about a second on four cores. The exit code is 1 for a mistake in the snapshot, 2 for a wrong option or an unreadable file, and 3 if output was lost.

## The snapshot

It's a JSON object, like [examples/last-day.json](examples/last-day.json). The first four fields are required.

| Field | What it holds |
|-|-|
| `teams` | Each has a `name`, and a `scoring_rate` in goals per match. It may have a `conceding_factor`, which multiplies its opponents' rates, a `points_adjustment`, and its own number of `matches`, from 0 up, which takes the place of `matches_per_team`. |
| `tiebreakers` | In order, any of `goal_difference`, `goals_for`, `away_goals`, `wins`, `away_wins`, `head_to_head_points`, `head_to_head_goal_difference`, `head_to_head_goals_for` and `head_to_head_away_goals`. |
| `zones` | Each has a `name`, and its first and last `places`, such as `[18, 20]`. |
| `matches_per_team` | How many matches a team has in the season. |
| `results` | Each has `home`, `away` and a `score`, such as `[2, 1]`. |
| `live` | The same, and the `minute`, which should stay at 45 until the second half. It may have `dismissed`, such as `[0, 1]`, and the `added_minutes` announced for the second half. |
| `fixtures` | Each has `home` and `away`, and `"today": true` if it starts later today. |
| `points` | For a `win` (3), a `draw` (1) and a `loss` (0). |
| `reapply_head_to_head` | Whether teams that a mini table leaves level get a smaller one of their own (false). |
| `factors` | What a rate is multiplied by: `home` (1.1), `away` (0.9), `leading` (0.9), `trailing` (1.1), and for each player sent off, `own_dismissal` (0.7) and `opponent_dismissal` (1.25). |

Each team's results, live match and fixtures together must come to its number. Otherwise the snapshot is refused, and the message names the first such team, the number expected and the number found. Counting can't see mistakes that cancel out, such as a result that's sent twice while the return match is missing. Such a snapshot is accepted, and its odds and labels are only true of the matches that it lists.

## What's proved

- Odds are laid out only if each team has exactly its number among the matches that were read. The count is checked on every run, and that check refuses no schedule whose counts are right.
- Every trial fills each place exactly once, and a team with more points always finishes higher.
- No trial takes away a goal that's been scored, or changes a finished match.
- A chance is certain or eliminated only when the points bounds say so. No way of finishing the listed matches, or of breaking ties, can make that label false.
- Under "If home win" and the like, no ending in which the match has that result, by any score, can make certain or eliminated false.
- As many trials are played as were asked for, and each is counted once. The counts behind a team's chance are those of the trials in which it finished there. After a result, they come from just the trials that had that result, and the result's own chance is their share of all the trials.
- A finish is worded as unlikely or eliminated just when no trial had it, and as likely or certain just when every trial had it. The same goes after a result, of the trials that had that result, unless it reads "too few trials".
- A chance after a result is certain or eliminated whenever the bounds settle it. Otherwise it reads "too few trials" just when fewer than 100 trials had that result. A team's own chances never read so.

The proofs start from the teams and matches that were read, and stop at each chance and its word. They're about runs that finish, and don't rule out a crash. The compiler also checks that parsing the snapshot, playing the trials and laying out the odds can't use the clock, a file or unseeded random numbers.

## What's only tested

- Reading the snapshot, and refusing any mistake in it but a wrong number of matches. What each refusal says. Passing `--trials` and `--seed` on to the trials.
- Putting each chance in the right cell of the tables or the JSON, which is checked cell by cell on generated leagues, and turning its counts into a percentage or a `probability`.
- The tiebreakers and mini tables, against a slow model, with up to 20 teams.
- That trials have the right odds. Each factor in a scoring rate is checked, and single matches and a small season are compared with exactly computed chances.
- That the bounds are as tight as comparing two teams at a time allows, on every ending of small leagues.
- Which matches count as today's. Which of them matter most, for which zone and by what swing, against a slow model, and against the known swing of a season's last match.
- That a seed repeats its odds, on one core or several.
