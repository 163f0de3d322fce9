# Live League Table Odds

A command that plays out the matches in progress minute by minute, and then the rest of the season, many times over. It prints every team's chance of each finishing place, and which of today's matches matter most to it.

    stet release -o out/league-odds
    out/league-odds examples/last-day.json
    out/league-odds --trials 100000 --seed 7 --json < examples/last-day.json

The first run begins:

    Table, with live scores as they stand
       Team      P  GD  Pts       Title  Relegation
    1  Brookley  6  +3   12       47.8%  eliminated
    2  Ashford   6  +5   11       52.2%  eliminated
    3  Dunmere   6  -4    5  eliminated       52.2%
    4  Carwick   6  -4    4  eliminated       47.8%

    Today's matches       Minute  Sent off  Home win   Draw  Away win
    Ashford 1-1 Dunmere      70'       0-1     42.5%  50.2%      7.3%
    Brookley 1-0 Carwick     68'               81.4%  16.4%      2.3%

    Brookley
      1st 47.8%  2nd 52.2%  3rd-4th eliminated
      Matters most          For    Swing  If home win  If draw  If away win
      Ashford 1-1 Dunmere   Title   40.6   eliminated    81.1%        96.6%
      Brookley 1-0 Carwick  Title   15.5        57.3%     7.1%   eliminated

**Certain** and **eliminated** mean that points bounds prove it. **Likely** and **unlikely** mean only that it happened in every trial, or in none. **Swing** is how many percentage points the match's result will move the chance, on average.

With `--json`, teams are in the snapshot's order and `swing` is a fraction. Each chance has a `label`, as above, and a `probability` only if the label is a percentage.

The default 20,000 trials put a percentage within about 0.7 points of the model's true figure, 19 times in 20. A chance after a rare result rests on fewer trials, so it's rougher. A whole 20-team season takes about a second on four cores. The exit code is 1 for a mistake in the snapshot, 2 for a wrong option or an unreadable file, and 3 if output was lost.

## The snapshot

It's a JSON object, like [examples/last-day.json](examples/last-day.json). The first three fields are required.

| Field | What it holds |
|-|-|
| `teams` | Each has a `name`, and a `scoring_rate` in goals per match. It may have a `conceding_factor`, which multiplies its opponents' rates, and a `points_adjustment`. |
| `tiebreakers` | In order, any of `goal_difference`, `goals_for`, `away_goals`, `wins`, `away_wins`, `head_to_head_points`, `head_to_head_goal_difference`, `head_to_head_goals_for` and `head_to_head_away_goals`. |
| `zones` | Each has a `name`, and its first and last `places`, such as `[18, 20]`. |
| `results` | Each has `home`, `away` and a `score`, such as `[2, 1]`. |
| `live` | The same, and the `minute`, which should stay at 45 until the second half. It may have `dismissed`, such as `[0, 1]`, and the `added_minutes` announced for the second half. |
| `fixtures` | Each has `home` and `away`, and `"today": true` if it starts later today. |
| `matches_per_team` | Refuses a snapshot in which a team has more or fewer. Give it if you can: the labels are only true of the matches that are listed. |
| `points` | For a `win` (3), a `draw` (1) and a `loss` (0). |
| `reapply_head_to_head` | Whether teams that a mini table leaves level get a smaller one of their own (false). |
| `factors` | What a rate is multiplied by: `home` (1.1), `away` (0.9), `leading` (0.9), `trailing` (1.1), and for each player sent off, `own_dismissal` (0.7) and `opponent_dismissal` (1.25). |

## What's proved

- Every trial fills each place exactly once, and a team with more points always finishes higher.
- No trial takes away a goal that's been scored, or changes a finished match.
- A chance is certain or eliminated only when the points bounds say so. No way of finishing the listed matches, or of breaking ties, can make that label false.
- A chance that's estimated from trials is never worded as certain or eliminated, and it's worded as unlikely just when its count of trials is zero. The counting is only tested.

## What's only tested

- Reading the snapshot, and putting each chance in the right cell of the tables or the JSON.
- The tiebreakers and mini tables, against a slow model.
- The scoring rates and their adjustments, against exactly computed chances.
- That the bounds are as tight as comparing two teams at a time allows, and that the labels under "If home win" and the like hold in every ending with that result. Both are tried on every ending of small leagues.
- Which matches matter most, the rounding of percentages, and that a seed repeats its odds.
