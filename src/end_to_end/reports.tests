// The whole report, for leagues with different rules.
import server/scenarios { CommandResult, run_command }
import ../main { legend, with_tool }
import ./leagues { back_to_back, rematch, uneven_season }

test "teams needn't all play as many matches" with scenarios {
  with_tool(() => {
    expect run_command("", input: uneven_season) == CommandResult {
      stdout: """
        Table, with live scores as they stand
           Team   P  GD  Pts       Title
        1  Ash    3  +2    6      likely
        2  Birch  3   0    6    unlikely
        3  Cedar  2  -2    0  eliminated

        Ash
          1st likely  2nd unlikely  3rd eliminated

        Birch
          1st unlikely  2nd likely  3rd eliminated

        Cedar
          1st-2nd eliminated  3rd certain

        From 20,000 trials.
        {legend}

        """,
    }
  })
}

test "a mini table leaves out adjustments, and can be reapplied" with scenarios {
  with_tool(() => {
    league = """
      \{
        "teams": [
          \{"name": "Ash", "scoring_rate": 1.4},
          \{"name": "Birch", "scoring_rate": 1.4, "matches": 2},
          \{"name": "Cedar", "scoring_rate": 1.4, "points_adjustment": -3}
        ],
        "tiebreakers": ["head_to_head_points", "goal_difference"],
        "reapply_head_to_head": true,
        "zones": [\{"name": "Down", "places": [3, 3]}],
        "matches_per_team": 3,
        "results": [
          \{"home": "Birch", "away": "Ash", "score": [1, 0]},
          \{"home": "Ash", "away": "Cedar", "score": [5, 0]},
          \{"home": "Cedar", "away": "Birch", "score": [1, 0]},
          \{"home": "Cedar", "away": "Ash", "score": [1, 0]}
        ]
      }
      """
    stdout = """
      Table, with live scores as they stand
         Team   P  GD  Pts      Down
      1  Cedar  3  -3    3  unlikely
      2  Birch  2   0    3  unlikely
      3  Ash    3  +3    3    likely

      Cedar
        1st likely  2nd-3rd unlikely

      Birch
        1st unlikely  2nd likely  3rd unlikely

      Ash
        1st-2nd unlikely  3rd likely

      From 20,000 trials.
      {legend}

      """
    expect run_command("", input: league) == CommandResult { stdout }
  })
}

test "a league has its own points, and may break ties by wins and away goals" with scenarios {
  with_tool(() => {
    league = """
      \{
        "teams": [
          \{"name": "Ash", "scoring_rate": 1.4},
          \{"name": "Birch", "scoring_rate": 1.4},
          \{"name": "Cedar", "scoring_rate": 1.4},
          \{"name": "Deal", "scoring_rate": 1.4}
        ],
        "tiebreakers": ["wins", "away_goals"],
        "points": \{"win": 3, "draw": 2, "loss": 1},
        "zones": [\{"name": "Title", "places": [1, 1]}],
        "matches_per_team": 3,
        "results": [
          \{"home": "Ash", "away": "Birch", "score": [3, 3]},
          \{"home": "Cedar", "away": "Ash", "score": [4, 4]},
          \{"home": "Ash", "away": "Deal", "score": [0, 0]},
          \{"home": "Birch", "away": "Cedar", "score": [5, 2]},
          \{"home": "Cedar", "away": "Deal", "score": [6, 4]},
          \{"home": "Deal", "away": "Birch", "score": [1, 0]}
        ]
      }
      """
    stdout = """
      Table, with live scores as they stand
         Team   P  GD  Pts     Title
      1  Deal   3  -1    6    likely
      2  Birch  3  +2    6  unlikely
      3  Cedar  3  -1    6  unlikely
      4  Ash    3   0    6  unlikely

      Deal
        1st likely  2nd-4th unlikely

      Birch
        1st unlikely  2nd likely  3rd-4th unlikely

      Cedar
        1st-2nd unlikely  3rd likely  4th unlikely

      Ash
        1st-3rd unlikely  4th likely

      From 20,000 trials.
      {legend}

      """
    expect run_command("", input: league) == CommandResult { stdout }
  })
}

test "a live match is played out with the snapshot's own factors" with scenarios {
  with_tool(() => {
    league = """
      \{
        "teams": [
          \{"name": "Ash", "scoring_rate": 1.5, "conceding_factor": 1.3},
          \{"name": "Birch", "scoring_rate": 1.2, "conceding_factor": 0.8}
        ],
        "tiebreakers": [],
        "zones": [\{"name": "Title", "places": [1, 1]}],
        "matches_per_team": 1,
        "factors": \{
          "home": 1.3, "away": 0.8, "leading": 0.6, "trailing": 1.5,
          "own_dismissal": 0.5, "opponent_dismissal": 1.6
        },
        "live": [
          \{"home": "Ash", "away": "Birch", "score": [1, 0], "minute": 80, "added_minutes": 12, "dismissed": [2, 1]}
        ]
      }
      """
    stdout = """
      Table, with live scores as they stand
         Team   P  GD  Pts  Title
      1  Ash    1  +1    3  77.2%
      2  Birch  1  -1    0  22.8%

      Today's matches  Minute  Sent off  Home win   Draw  Away win
      Ash 1-0 Birch       80'       2-1     60.3%  33.2%      6.5%

      Ash
        1st 77.2%  2nd 22.8%
        Matters most   For    Swing  If home win  If draw  If away win
        Ash 1-0 Birch  Title   27.5      certain    50.7%   eliminated

      Birch
        1st 22.8%  2nd 77.2%
        Matters most   For    Swing  If home win  If draw  If away win
        Ash 1-0 Birch  Title   27.5   eliminated    49.3%      certain

      From 20,000 trials.
      {legend}

      """
    expect run_command("", input: league) == CommandResult { stdout }
  })
}

test "with no zones a match matters for a Top N, and the last --trials counts" with scenarios {
  with_tool(() => {
    league = """
      \{
        "teams": [
          \{"name": "Ash", "scoring_rate": 1.4},
          \{"name": "Birch", "scoring_rate": 1.4},
          \{"name": "Cedar", "scoring_rate": 1.4},
          \{"name": "Deal", "scoring_rate": 1.4},
          \{"name": "Elm", "scoring_rate": 1.4},
          \{"name": "Fir", "scoring_rate": 1.4}
        ],
        "tiebreakers": [],
        "zones": [],
        "matches_per_team": 1,
        "results": [\{"home": "Elm", "away": "Fir", "score": [1, 1]}],
        "live": [
          \{"home": "Ash", "away": "Birch", "score": [0, 0], "minute": 60},
          \{"home": "Cedar", "away": "Deal", "score": [1, 1], "minute": 75}
        ]
      }
      """
    stdout = """
      Table, with live scores as they stand
         Team   P  GD  Pts
      1  Ash    1   0    1
      2  Birch  1   0    1
      3  Cedar  1   0    1
      4  Deal   1   0    1
      5  Elm    1   0    1
      6  Fir    1   0    1

      Today's matches  Minute  Sent off  Home win   Draw  Away win
      Ash 0-0 Birch       60'               29.6%  47.7%     22.7%
      Cedar 1-1 Deal      75'               22.8%  59.6%     17.7%

      Ash
        1st 29.0%  2nd 15.3%  3rd 9.9%  4th 9.0%  5th 14.1%
        6th 22.9%
        Matters most    For    Swing  If home win  If draw  If away win
        Ash 0-0 Birch   Top 2   33.0       likely    30.6%   eliminated
        Cedar 1-1 Deal  Top 1   11.2        15.0%    38.4%        15.1%

      Birch
        1st 22.7%  2nd 14.9%  3rd 9.4%  4th 10.0%  5th 14.6%
        6th 28.5%
        Matters most    For    Swing  If home win  If draw  If away win
        Ash 0-0 Birch   Top 4   33.7     unlikely    71.8%      certain
        Cedar 1-1 Deal  Top 5   11.6        86.5%    61.8%        85.0%

      Cedar
        1st 21.3%  2nd 18.2%  3rd 13.4%  4th 13.0%  5th 16.6%
        6th 17.6%
        Matters most    For    Swing  If home win  If draw  If away win
        Cedar 1-1 Deal  Top 2   27.5       likely    28.1%   eliminated
        Ash 0-0 Birch   Top 1   11.6         9.5%    33.5%        11.2%

      Deal
        1st 17.4%  2nd 17.4%  3rd 12.3%  4th 12.7%  5th 18.4%
        6th 21.9%
        Matters most    For    Swing  If home win  If draw  If away win
        Cedar 1-1 Deal  Top 4   27.2     unlikely    70.7%      certain
        Ash 0-0 Birch   Top 5   11.3        89.3%    66.3%        88.4%

      Elm
        1st 4.8%  2nd 17.2%  3rd 28.8%  4th 26.4%  5th 18.2%
        6th 4.6%
        Matters most    For    Swing  If home win  If draw  If away win
        Cedar 1-1 Deal  Top 2    9.0        11.7%    29.6%         9.8%
        Ash 0-0 Birch   Top 4    7.7        84.0%    69.1%        85.5%

      Fir
        1st 4.8%  2nd 17.1%  3rd 26.3%  4th 29.0%  5th 18.4%
        6th 4.5%
        Matters most    For    Swing  If home win  If draw  If away win
        Cedar 1-1 Deal  Top 4    8.3        87.8%    70.2%        86.7%
        Ash 0-0 Birch   Top 4    7.8        83.5%    68.9%        85.9%

      From 4,000 trials.
      {legend}

      """
    expect run_command("--trials 5 --trials 4000", input: league) == CommandResult { stdout }
  })
}

test "a match that starts later today has its odds too" with scenarios {
  with_tool(() => {
    stdout = """
      Table, with live scores as they stand
         Team   P  GD  Pts  Title
      1  Ash    1  +1    3  84.1%
      2  Birch  1  -1    0  15.9%

      Today's matches  Minute  Sent off  Home win   Draw  Away win
      Ash v Birch       later               49.8%  26.5%     23.7%

      Ash
        1st 84.1%  2nd 15.9%
        Matters most  For    Swing  If home win  If draw  If away win
        Ash v Birch   Title   24.2      certain  certain        33.0%

      Birch
        1st 15.9%  2nd 84.1%
        Matters most  For    Swing  If home win     If draw  If away win
        Ash v Birch   Title   24.2   eliminated  eliminated        67.0%

      From 20,000 trials.
      {legend}

      """
    expect run_command("", input: rematch) == CommandResult { stdout }
  })
}

test "a team that plays twice today has both matches listed" with scenarios {
  with_tool(() => {
    stdout = """
      Table, with live scores as they stand
         Team   P  GD  Pts  Title
      1  Birch  2   0    2  12.0%
      2  Ash    1   0    1  50.9%
      3  Cedar  1   0    1  37.1%

      Today's matches  Minute  Sent off  Home win   Draw  Away win
      Ash 1-1 Birch       91'       0-1     14.5%  80.1%      5.4%
      Cedar v Ash       later               29.9%  29.0%     41.1%

      Birch
        1st 12.0%  2nd 69.9%  3rd 18.1%
        Matters most   For    Swing  If home win  If draw  If away win
        Cedar v Ash    Title   11.4         1.5%    31.6%         5.8%
        Ash 1-1 Birch  Title    7.4   eliminated     9.6%        80.3%

      Ash
        1st 50.9%  2nd 14.3%  3rd 34.8%
        Matters most   For    Swing  If home win  If draw  If away win
        Cedar v Ash    Title   35.6   eliminated    42.0%        94.2%
        Ash 1-1 Birch  Title    5.6        70.1%    50.8%   eliminated

      Cedar
        1st 37.1%  2nd 15.8%  3rd 47.1%
        Matters most   For    Swing  If home win  If draw  If away win
        Cedar v Ash    Title   36.7        98.5%    26.4%   eliminated
        Ash 1-1 Birch  Title    4.0        29.9%    39.6%        19.7%

      From 20,000 trials.
      {legend}

      """
    expect run_command("", input: back_to_back) == CommandResult { stdout }
  })
}
