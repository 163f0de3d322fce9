// Events that dock a team points, or give some back.
import server/scenarios { CommandResult, run_command, start_command, write_file }
import ../main { updates, with_tool }
import ../snapshot { FixtureEntry }
import ./leagues { early_season, edited, last_day, not_started, with_unprintable_birch }

test "an adjustment gets a heading and its moves" with scenarios {
  with_tool(() => {
    events = """
      \{"event": "adjustment", "team": "Ashford", "points_adjustment": -3}
      """
    stdout = """

      Adjustment: Ashford -3
        Ashford, Title: 52.1% -> 27.5%
        Ashford, Relegation: 4.7% -> 16.1%
        Brookley, Title: 28.1% -> 40.9%
        Brookley, Relegation: 13.5% -> 11.3%
        Carwick, Title: 16.1% -> 25.9%
        Carwick, Relegation: 14.8% -> 12.3%
        Dunmere, Title: 3.7% -> 5.8%
        Dunmere, Relegation: 67.0% -> 60.3%

      """
    expect updates(early_season, events) == CommandResult { stdout }
  })
}

test "an adjustment's heading has the name as the report prints it" with scenarios {
  with_tool(() => {
    ruling = `{"event": "adjustment", "team": "b\n\u200eH", "points_adjustment": 1}`
    followed = updates(with_unprintable_birch(not_started), ruling, "--trials 100")
    expect followed.stdout.starts_with("\nAdjustment: B\u{fffd}h +1\n")
  })
}

test "with --json, an adjustment has its moves and the odds of a fresh run" with scenarios {
  with_tool(() => {
    ruling = `{"event": "adjustment", "team": "Carwick", "points_adjustment": -4}`
    docked = edited(early_season, given => given.teams[2].points_adjustment = -4)
    before = run_command("--trials 1000 --json", input: early_season).stdout
    after = run_command("--trials 1000 --json", input: docked).stdout
    moves = [
      `{"team":"Ashford","zone":"Title","before":{"label":"51.6%","probability":0.516},`,
      `"after":{"label":"58.4%","probability":0.584}},`,
      `{"team":"Ashford","zone":"Relegation","before":{"label":"4.5%","probability":0.045},`,
      `"after":{"label":"1.7%","probability":0.017}},`,
      `{"team":"Brookley","zone":"Title","before":{"label":"30.2%","probability":0.302},`,
      `"after":{"label":"34.9%","probability":0.349}},`,
      `{"team":"Brookley","zone":"Relegation","before":{"label":"12.8%","probability":0.128},`,
      `"after":{"label":"8.5%","probability":0.085}},`,
      `{"team":"Carwick","zone":"Title","before":{"label":"15.2%","probability":0.152},`,
      `"after":{"label":"2.8%","probability":0.028}},`,
      `{"team":"Carwick","zone":"Relegation","before":{"label":"16.2%","probability":0.162},`,
      `"after":{"label":"51.8%","probability":0.518}},`,
      `{"team":"Dunmere","zone":"Relegation","before":{"label":"66.5%","probability":0.665},`,
      `"after":{"label":"38.0%","probability":0.38}}`,
    ].join("")

    write_file("league.json", early_season)
    expect run_command("--events - --trials 1000 --json league.json", input: "\n{ruling}\n")
      == CommandResult {
        stdout: """
          \{"line":0,"moves":[],"odds":{before.trim()}}
          \{"line":2,"moves":[{moves}],"odds":{after.trim()}}

          """,
      }
  })
}

test "a total replaces the one before, and no match needs to be on today" with scenarios {
  with_tool(() => {
    league = edited(early_season, given => {
      given.teams[0].points_adjustment = -3  // Ashford has already been docked.
      postponed = given.live.remove(0)
      given.fixtures.insert(0, FixtureEntry { home: postponed.home, away: postponed.away })
      for edit game in given.fixtures { game.today = false }
    })

    events = """
      \{"event": "adjustment", "team": "ASHFORD", "points_adjustment": -2}
      \{"event": "adjustment", "team": "ashford", "points_adjustment": 0}
      \{"event": "adjustment", "team": "Dunmere", "points_adjustment": 2}
      """
    stdout = """

      Adjustment: Ashford -2
        Ashford, Title: 21.9% -> 28.7%
        Ashford, Relegation: 20.9% -> 15.1%
        Brookley, Title: 40.5% -> 37.0%
        Brookley, Relegation: 10.3% -> 11.4%
        Carwick, Title: 32.0% -> 29.3%
        Dunmere, Relegation: 58.5% -> 62.2%

      Adjustment: Ashford 0
        Ashford, Title: 28.7% -> 44.8%
        Ashford, Relegation: 15.1% -> 7.1%
        Brookley, Title: 37.0% -> 28.9%
        Brookley, Relegation: 11.4% -> 12.9%
        Carwick, Title: 29.3% -> 22.7%
        Carwick, Relegation: 10.3% -> 12.8%
        Dunmere, Title: 5.6% -> 3.6%
        Dunmere, Relegation: 62.2% -> 67.2%

      Adjustment: Dunmere +2
        Ashford, Title: 44.8% -> 42.6%
        Ashford, Relegation: 7.1% -> 10.8%
        Brookley, Title: 28.9% -> 27.4%
        Brookley, Relegation: 12.9% -> 18.8%
        Carwick, Title: 22.7% -> 21.4%
        Carwick, Relegation: 12.8% -> 21.7%
        Dunmere, Title: 3.6% -> 8.6%
        Dunmere, Relegation: 67.2% -> 48.7%

      """
    expect updates(league, events) == CommandResult { stdout }
  })
}

test "an adjustment stays through the other events" with scenarios {
  with_tool(() => {
    events = """
      \{"event": "goal", "home": "Ashford", "away": "Carwick", "minute": 64, "score": [1, 1]}
      \{"event": "adjustment", "team": "Ashford", "points_adjustment": -2}
      \{"event": "kick_off", "home": "Brookley", "away": "Dunmere"}
      \{"event": "full_time", "home": "Ashford", "away": "Carwick", "score": [2, 1]}
      """
    stdout = """

      Goal: Ashford 1-1 Carwick, 64'
        Ashford, Title: 52.1% -> 39.8%
        Ashford, Relegation: 5.1% -> 8.4%
        Brookley, Title: 27.9% -> 30.7%
        Carwick, Title: 16.3% -> 26.0%
        Carwick, Relegation: 14.6% -> 11.0%

      Adjustment: Ashford -2
        Ashford, Title: 39.8% -> 24.3%
        Ashford, Relegation: 8.4% -> 17.9%
        Brookley, Title: 30.7% -> 38.1%
        Brookley, Relegation: 13.5% -> 11.6%
        Carwick, Title: 26.0% -> 32.8%
        Carwick, Relegation: 11.0% -> 9.2%
        Dunmere, Title: 3.7% -> 4.8%
        Dunmere, Relegation: 66.8% -> 61.3%

      Kick-off: Brookley 0-0 Dunmere, 0'

      Full time: Ashford 2-1 Carwick
        Ashford, Title: 24.3% -> 38.7%
        Ashford, Relegation: 17.9% -> 8.9%
        Brookley, Title: 38.1% -> 36.0%
        Brookley, Relegation: 11.6% -> 12.9%
        Carwick, Title: 32.8% -> 20.4%
        Carwick, Relegation: 9.2% -> 14.7%
        Dunmere, Relegation: 61.3% -> 63.4%

      """
    expect updates(early_season, events, "--trials 5000 --seed 7") == CommandResult { stdout }
  })
}

test "an adjustment can settle a zone" with scenarios {
  with_tool(() => {
    events = """
      \{"event": "adjustment", "team": "Ashford", "points_adjustment": 3}
      """
    stdout = """

      Adjustment: Ashford +3
        Ashford, Title: 52.2% -> certain
        Brookley, Title: 47.8% -> eliminated

      """
    expect updates(last_day, events) == CommandResult { stdout }
  })
}

test "a deduction can undo what was only certain after a result" with scenarios {
  with_tool(() => {
    events = """
      \{"event": "adjustment", "team": "Ashford", "points_adjustment": -1}
      \{"event": "full_time", "home": "Ashford", "away": "Dunmere", "score": [3, 1]}
      \{"event": "full_time", "home": "Brookley", "away": "Carwick", "score": [1, 0]}
      """
    stdout = """

      Adjustment: Ashford -1
        Ashford, Title: 52.2% -> 8.9%
        Brookley, Title: 47.8% -> 91.1%

      Full time: Ashford 3-1 Dunmere
        Ashford, Title: 8.9% -> 18.8%
        Brookley, Title: 91.1% -> 81.2%
        Carwick, Relegation: 47.8% -> unlikely
        Dunmere, Relegation: 52.2% -> likely

      Full time: Brookley 1-0 Carwick
        Ashford, Title: 18.8% -> unlikely
        Brookley, Title: 81.2% -> likely

      """
    expect updates(last_day, events) == CommandResult { stdout }
  })
}

test "a ruling that's sent twice counts once" with scenarios {
  with_tool(() => {
    events = """
      \{"event": "adjustment", "team": "Brookley", "points_adjustment": 0}
      \{"event": "adjustment", "team": "Brookley", "points_adjustment": -2}
      \{"event": "adjustment", "team": "Brookley", "points_adjustment": -2}
      \{"event": "adjustment", "team": "Carwick", "points_adjustment": -2}
      """
    stdout = """

      Adjustment: Brookley -2
        Ashford, Title: 52.1% -> 60.9%
        Brookley, Title: 28.1% -> 15.5%
        Brookley, Relegation: 13.5% -> 24.4%
        Carwick, Title: 16.1% -> 19.2%
        Carwick, Relegation: 14.8% -> 12.4%
        Dunmere, Relegation: 67.0% -> 59.4%

      Adjustment: Carwick -2
        Ashford, Title: 60.9% -> 66.9%
        Ashford, Relegation: 4.7% -> 2.8%
        Brookley, Title: 15.5% -> 17.7%
        Brookley, Relegation: 24.4% -> 20.5%
        Carwick, Title: 19.2% -> 9.4%
        Carwick, Relegation: 12.4% -> 26.6%
        Dunmere, Title: 3.7% -> 6.0%
        Dunmere, Relegation: 59.4% -> 50.1%

      """
    stderr = """
      league-odds: line 1: points_adjustment: is already 0
      league-odds: line 3: points_adjustment: is already -2

      """
    expect updates(early_season, events) == CommandResult { exit_code: 1, stdout, stderr }
  })
}

test "a wrong adjustment is refused like any other line" with scenarios {
  with_tool(() => {
    events = """
      \{"event": "adjustment", "team": "Eastwick", "points_adjustment": -3}
      \{"event": "adjustment", "team": "Ashford", "points_adjustment": -1.5}
      \{"event": "adjustment", "team": "Ashford"}
      \{"event": "adjustment", "team": "Ashford", "points_adjustment": -3, "home": "Ashford", "away": "Carwick"}

      \{"event": "goal", "home": "Ashford", "away": "Carwick", "minute": 64, "score": [2, 0], "team": "Ashford"}
      \{"event": "adjustment", "team": "Ashford", "points_adjustment": -1}
      """
    stdout = """

      Adjustment: Ashford -1
        Ashford, Title: 52.1% -> 43.9%
        Ashford, Relegation: 4.7% -> 7.6%
        Brookley, Title: 28.1% -> 32.7%
        Carwick, Title: 16.1% -> 19.0%
        Dunmere, Relegation: 67.0% -> 65.3%

      """
    stderr = """
      league-odds: line 1: team: Eastwick isn't one of the teams
      league-odds: line 2: points_adjustment: must be a whole number
      league-odds: line 3: points_adjustment: is needed
      league-odds: line 4: home: the name at column 69 isn't allowed here
      league-odds: line 6: team: the name at column 88 isn't allowed here

      """
    expect updates(early_season, events) == CommandResult { exit_code: 1, stdout, stderr }
  })
}

test "an adjustment that would undo a label ends the run, with its input open" with scenarios {
  with_tool(() => {
    events = """
      \{"event": "adjustment", "team": "Ashford", "points_adjustment": -3}
      \{"event": "full_time", "home": "Ashford", "away": "Dunmere", "score": [2, 1]}
      \{"event": "full_time", "home": "Brookley", "away": "Carwick", "score": [1, 0]}

      """
    command = each("--events - league.json --json", "--events - league.json")
    opening = run_command(command).stdout
    process = start_command(command)
    process.type_text(events)
    expect process.wait_for_exit(1m) == 4
    expect process.stdout() == opening

    message = "line 1: points_adjustment: would undo Ashford's elimination from place 4"
    expect process.stderr() == "league-odds: {message}, so it needs a fresh snapshot\n"
  })
}
