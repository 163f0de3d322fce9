// Lines that are refused, and which of them end the run. Adjustments have their own file.
import server/scenarios { CommandResult }
import ../main { updates, with_tool }
import ./leagues {
  ashford_goal, ashford_goal_update, back_to_back, kick_off, last_day, not_started,
}

test "a refused line gets its number and reason, and the run goes on" with scenarios {
  with_tool(() => {
    events = """
      {ashford_goal}
      \{"event": "goal", "home": "Ashford", "away": "Dunmere", "minute": 94, "score": [2, 1]}
      \{"event": "goal", "home": "Ashford", "away": "Dunmere", "minute": 60, "score": [1, 1]}
      \{"event": "full_time", "home": "Carwick", "away": "Brookley", "score": [1, 1]}
      \{"event":"goal"
      \{"event": "clock", "home": "Ashford", "away": "Dunmere", "minute": 94, "score": [2, 1]}
      \{"event": "clock", "home": "Dunmere", "away": "Ashford", "minute": 94}
      \{"event": "clock", "home": "Ashford", "away": "Dunmere", "minute": 79}
      \{"event": "full_time", "home": "Ashford", "away": "Dunmere", "score": [2, 1]}
      \{"event": "goal", "home": "Ashford", "away": "Dunmere", "minute": 95, "score": [2, 2]}
      """
    stdout = """

      {ashford_goal_update}

      Clock: Ashford 2-1 Dunmere, 79'

      Full time: Ashford 2-1 Dunmere
        Ashford, Title: 94.2% -> certain
        Brookley, Title: 5.8% -> eliminated
        Carwick, Relegation: 5.8% -> unlikely
        Dunmere, Relegation: 94.2% -> likely

      """
    stderr = """
      league-odds: line 2: score: is already 2-1
      league-odds: line 3: score: can't fall from 2-1 to 1-1
      league-odds: line 4: Carwick v Brookley isn't live
      league-odds: line 5: must be JSON, but ends too soon
      league-odds: line 6: score: the name at column 72 isn't allowed here
      league-odds: line 7: Dunmere v Ashford isn't live
      league-odds: line 10: Ashford v Dunmere isn't live

      """
    expect updates(last_day, events) == CommandResult { exit_code: 1, stdout, stderr }
  })
}

test "events keep to the snapshot's rules, and a move can be exactly one point" with scenarios {
  with_tool(() => {
    league = """
      \{
        "teams": [
          \{"name": "Ash", "scoring_rate": 1.5},
          \{"name": "Birch", "scoring_rate": 1.2},
          \{"name": "Cedar", "scoring_rate": 1.0}
        ],
        "tiebreakers": ["goal_difference"],
        "zones": [\{"name": "Title", "places": [1, 1]}],
        "matches_per_team": 2,
        "live": [\{"home": "Ash", "away": "Birch", "score": [1, 0], "minute": 80, "dismissed": [0, 4]}],
        "fixtures": [\{"home": "Birch", "away": "Cedar"}, \{"home": "Cedar", "away": "Ash", "today": true}]
      }
      """
    events = """
      \{"event": "kick_off", "home": "Cedar", "away": "Ash"}
      \{"event": "dismissal", "home": "Ash", "away": "Birch", "minute": 85, "dismissed": [0, 5]}
      \{"event": "full_time", "home": "Ash", "away": "Birch", "score": [1, 0]}
      \{"event": "kick_off", "home": "Birch", "away": "Cedar"}
      \{"event": "kick_off", "home": "Cedar", "away": "Ash"}
      \{"event": "clock", "home": "Cedar", "away": "Ash", "minute": 1}
      \{"event": "clock", "home": "Cedar", "away": "Ash", "minute": 4}
      \{"event": "clock", "home": "Cedar", "away": "Ash", "minute": 8}
      \{"event": "clock", "home": "Cedar", "away": "Ash", "minute": 12}
      """
    stdout = """

      Full time: Ash 1-0 Birch
        Ash, Title: 77.0% -> 70.0%
        Birch, Title: 5.0% -> 6.0%
        Cedar, Title: 18.0% -> 24.0%

      Kick-off: Cedar 0-0 Ash, 0'

      Clock: Cedar 0-0 Ash, 1'

      Clock: Cedar 0-0 Ash, 4'

      Clock: Cedar 0-0 Ash, 8'
        Ash, Title: 70.0% -> 71.0%
        Birch, Title: 6.0% -> 5.0%

      Clock: Cedar 0-0 Ash, 12'
        Ash, Title: 71.0% -> 72.0%
        Birch, Title: 5.0% -> 6.0%
        Cedar, Title: 24.0% -> 22.0%

      """
    stderr = """
      league-odds: line 1: live[1]: Ash is already playing
      league-odds: line 2: dismissed[1]: must be 0 to 4
      league-odds: line 4: Birch v Cedar isn't one of today's fixtures

      """
    expect updates(league, events, "--trials 100") == CommandResult { exit_code: 1, stdout, stderr }
  })
}

test "blank lines are counted but skipped, and bad UTF-8 doesn't stop the run" with scenarios {
  with_tool(() => {
    followed =
      updates(not_started, concat(["\n \t\r\n", [0xff], "\n{kick_off}\r\n"]), "--trials 100")
    expect followed.exit_code == 1 and followed.stdout == "\nKick-off: Ash 0-0 Birch, 0'\n"
    expect followed.stderr.lines() is [only] and only.starts_with("league-odds: line 3: ")
  })
}

test "a full time without a disallowed goal ends the run" with scenarios {
  with_tool(() => {
    events = """
      {ashford_goal}
      \{"event": "full_time", "home": "Ashford", "away": "Dunmere", "score": [1, 1]}
      \{"event": "full_time", "home": "Brookley", "away": "Carwick", "score": [1, 0]}
      """
    stdout = """

      {ashford_goal_update}

      """
    stderr = """
      league-odds: line 2: score: can't fall from 2-1 to 1-1, so it needs a fresh snapshot

      """
    expect updates(last_day, events) == CommandResult { exit_code: 4, stdout, stderr }
  })
}

test "a goal that raises one total and lowers the other ends the run" with scenarios {
  with_tool(() => {
    events = """
      {ashford_goal}
      \{"event": "goal", "home": "Ashford", "away": "Dunmere", "minute": 94, "score": [2, 1]}
      \{"event": "goal", "home": "Ashford", "away": "Dunmere", "minute": 94, "score": [1, 3]}
      \{"event": "full_time", "home": "Brookley", "away": "Carwick", "score": [0, 0]}
      \{"event":"goal"
      """
    stdout = """

      {ashford_goal_update}

      """
    stderr = """
      league-odds: line 2: score: is already 2-1
      league-odds: line 3: score: can't fall from 2-1 to 1-3, so it needs a fresh snapshot

      """
    expect updates(last_day, events) == CommandResult { exit_code: 4, stdout, stderr }
  })
}

test "a corrected full time ends the run, but a resent line doesn't" with scenarios {
  with_tool(() => {
    events = """
      {ashford_goal}
      \{"event": "goal", "home": "Ashford", "away": "Dunmere", "minute": 94, "score": [2, 1]}
      \{"event": "goal", "home": "Ashford", "away": "Dunmere", "minute": 30, "score": [1, 0]}
      \{"event": "full_time", "home": "Ashford", "away": "Dunmere", "score": [2, 1]}
      \{"event": "goal", "home": "Ashford", "away": "Dunmere", "minute": 95, "score": [2, 2]}
      \{"event": "full_time", "home": "Ashford", "away": "Dunmere", "score": [2, 1]}
      \{"event": "clock", "home": "Brookley", "away": "Carwick", "minute": 85}
      \{"event": "full_time", "home": "Ashford", "away": "Dunmere", "score": [1, 2]}
      \{"event": "full_time", "home": "Brookley", "away": "Carwick", "score": [1, 0]}
      """
    stdout = """

      {ashford_goal_update}

      Full time: Ashford 2-1 Dunmere
        Ashford, Title: 94.2% -> certain
        Brookley, Title: 5.8% -> eliminated
        Carwick, Relegation: 5.8% -> unlikely
        Dunmere, Relegation: 94.2% -> likely

      Clock: Brookley 1-0 Carwick, 85'

      """
    stderr = """
      league-odds: line 2: score: is already 2-1
      league-odds: line 3: score: can't fall from 2-1 to 1-0
      league-odds: line 5: Ashford v Dunmere isn't live
      league-odds: line 6: Ashford v Dunmere isn't live
      league-odds: line 8: score: Ashford v Dunmere isn't live, and has no result of 1-2, so it needs a fresh snapshot

      """
    expect updates(last_day, events) == CommandResult { exit_code: 4, stdout, stderr }
  })
}

test "a full time that corrects one of the snapshot's results ends the run" with scenarios {
  with_tool(() => {
    events = """
      \{"event": "full_time", "home": "Birch", "away": "Cedar", "score": [1, 1]}
      \{"event": "full_time", "home": "Birch", "away": "Cedar", "score": [2, 1]}
      \{"event": "full_time", "home": "Ash", "away": "Birch", "score": [2, 1]}
      """
    stderr = """
      league-odds: line 1: Birch v Cedar isn't live
      league-odds: line 2: score: Birch v Cedar isn't live, and has no result of 2-1, so it needs a fresh snapshot

      """
    expect updates(back_to_back, events) == CommandResult { exit_code: 4, stderr }
  })
}
