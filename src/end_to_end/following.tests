// The update that an event gets: its heading and its moves, as text and as JSON.
import server/scenarios { CommandResult, run_command, write_file }
import ../main { updates, with_tool }
import ./leagues {
  ashford_goal_update, edited, kick_off, last_day, last_day_events, not_started, one_match,
  with_unprintable_birch,
}

test "each event gets a heading and its moves" with scenarios {
  with_tool(() => {
    stdout = """

      {ashford_goal_update}

      Dismissal: Brookley 1-0 Carwick, 80'

      Clock: Ashford 2-1 Dunmere, 90'
        Ashford, Title: 94.2% -> 96.4%
        Brookley, Title: 5.8% -> 3.6%
        Carwick, Relegation: 5.8% -> 3.6%
        Dunmere, Relegation: 94.2% -> 96.4%

      Goal: Ashford 2-2 Dunmere, 92'
        Ashford, Title: 96.4% -> 27.7%
        Brookley, Title: 3.6% -> 72.3%
        Carwick, Relegation: 3.6% -> 72.3%
        Dunmere, Relegation: 96.4% -> 27.7%

      Full time: Brookley 1-0 Carwick
        Ashford, Title: 27.7% -> 13.6%
        Brookley, Title: 72.3% -> 86.4%
        Carwick, Relegation: 72.3% -> 86.4%
        Dunmere, Relegation: 27.7% -> 13.6%

      Full time: Ashford 2-2 Dunmere
        Ashford, Title: 13.6% -> eliminated
        Brookley, Title: 86.4% -> certain
        Carwick, Relegation: 86.4% -> certain
        Dunmere, Relegation: 13.6% -> eliminated

      """
    expect updates(last_day, last_day_events) == CommandResult { stdout }
  })
}

test "a late event counts, and its heading has the match's own names and minute" with scenarios {
  with_tool(() => {
    events = """
      \{"event": "clock", "home": "Brookley", "away": "Carwick", "minute": 85}
      \{"event": "goal", "home": "BROOKLEY", "away": "carwick", "minute": 83, "score": [1, 2]}
      \{"event": "full_time", "home": "Ashford", "away": "Dunmere", "score": [1, 2]}
      """
    stdout = """

      Clock: Brookley 1-0 Carwick, 85'
        Ashford, Title: 52.7% -> 48.1%
        Brookley, Title: 47.3% -> 51.9%
        Carwick, Relegation: 47.3% -> 51.9%
        Dunmere, Relegation: 52.7% -> 48.1%

      Goal: Brookley 1-2 Carwick, 85'
        Ashford, Title: 48.1% -> 98.3%
        Brookley, Title: 51.9% -> 1.7%
        Carwick, Relegation: 51.9% -> 1.7%
        Dunmere, Relegation: 48.1% -> 98.3%

      Full time: Ashford 1-2 Dunmere
        Ashford, Title: 98.3% -> 84.5%
        Brookley, Title: 1.7% -> 15.5%
        Carwick, Relegation: 1.7% -> 15.5%
        Dunmere, Relegation: 98.3% -> 84.5%

      """
    expect updates(last_day, events, "--seed 7") == CommandResult { stdout }
  })
}

test "a late clock may set or raise the added time, but not lower it" with scenarios {
  with_tool(() => {
    events = """
      \{"event": "clock", "home": "Ashford", "away": "Dunmere", "minute": 92}
      \{"event": "clock", "home": "Ashford", "away": "Dunmere", "minute": 90, "added_minutes": 4}
      \{"event": "clock", "home": "Ashford", "away": "Dunmere", "minute": 94, "added_minutes": 12}
      \{"event": "clock", "home": "Ashford", "away": "Dunmere", "minute": 90, "added_minutes": 4}
      \{"event": "clock", "home": "Ashford", "away": "Dunmere", "minute": 93, "added_minutes": 15}
      \{"event": "clock", "home": "Ashford", "away": "Dunmere", "minute": 94, "added_minutes": 6}
      """
    stdout = """

      Clock: Ashford 1-1 Dunmere, 92'
        Ashford, Title: 52.2% -> 24.1%
        Brookley, Title: 47.8% -> 75.9%
        Carwick, Relegation: 47.8% -> 75.9%
        Dunmere, Relegation: 52.2% -> 24.1%

      Clock: Ashford 1-1 Dunmere, 92'
        Ashford, Title: 24.1% -> 22.5%
        Brookley, Title: 75.9% -> 77.5%
        Carwick, Relegation: 75.9% -> 77.5%
        Dunmere, Relegation: 24.1% -> 22.5%

      Clock: Ashford 1-1 Dunmere, 94'
        Ashford, Title: 22.5% -> 31.9%
        Brookley, Title: 77.5% -> 68.1%
        Carwick, Relegation: 77.5% -> 68.1%
        Dunmere, Relegation: 22.5% -> 31.9%

      Clock: Ashford 1-1 Dunmere, 94'

      Clock: Ashford 1-1 Dunmere, 94'
        Ashford, Title: 31.9% -> 36.5%
        Brookley, Title: 68.1% -> 63.5%
        Carwick, Relegation: 68.1% -> 63.5%
        Dunmere, Relegation: 31.9% -> 36.5%

      Clock: Ashford 1-1 Dunmere, 94'
        Ashford, Title: 36.5% -> 22.5%
        Brookley, Title: 63.5% -> 77.5%
        Carwick, Relegation: 63.5% -> 77.5%
        Dunmere, Relegation: 36.5% -> 22.5%

      """
    expect updates(last_day, events) == CommandResult { stdout }
  })
}

test "slow drift shows in the end" with scenarios {
  with_tool(() => {
    league = one_match(`"live": [{"home": "Ash", "away": "Birch", "score": [1, 0], "minute": 60}]`)
    events = """
      \{"event": "clock", "home": "Ash", "away": "Birch", "minute": 61}
      \{"event": "clock", "home": "Ash", "away": "Birch", "minute": 62}
      \{"event": "clock", "home": "Ash", "away": "Birch", "minute": 63}
      \{"event": "clock", "home": "Ash", "away": "Birch", "minute": 64}
      \{"event": "clock", "home": "Ash", "away": "Birch", "minute": 65}
      \{"event": "clock", "home": "Ash", "away": "Birch", "minute": 66}
      \{"event": "clock", "home": "Ash", "away": "Birch", "minute": 67}
      \{"event": "clock", "home": "Ash", "away": "Birch", "minute": 68}
      """
    stdout = """

      Clock: Ash 1-0 Birch, 61'

      Clock: Ash 1-0 Birch, 62'

      Clock: Ash 1-0 Birch, 63'

      Clock: Ash 1-0 Birch, 64'

      Clock: Ash 1-0 Birch, 65'
        Ash, Title: 86.9% -> 88.0%
        Birch, Title: 13.1% -> 12.1%

      Clock: Ash 1-0 Birch, 66'

      Clock: Ash 1-0 Birch, 67'

      Clock: Ash 1-0 Birch, 68'

      """
    expect updates(league, events) == CommandResult { stdout }
  })
}

test "a change between >99.9% and likely isn't listed" with scenarios {
  with_tool(() => {
    league = one_match(`"live": [{"home": "Ash", "away": "Birch", "score": [3, 0], "minute": 80}]`)
    events = """
      \{"event": "clock", "home": "Ash", "away": "Birch", "minute": 94}
      \{"event": "goal", "home": "Ash", "away": "Birch", "minute": 94, "score": [3, 2]}
      \{"event": "full_time", "home": "Ash", "away": "Birch", "score": [3, 2]}
      """
    stdout = """

      Clock: Ash 3-0 Birch, 94'

      Goal: Ash 3-2 Birch, 94'

      Full time: Ash 3-2 Birch
        Ash, Title: >99.9% -> certain
        Birch, Title: <0.1% -> eliminated

      """
    expect updates(league, events) == CommandResult { stdout }
  })
}

test "a name can't add a line to an update or to a refusal" with scenarios {
  with_tool(() => {
    full_time = `{"event": "full_time", "home": "Ash", "away": "Birch", "score": [1, 0]}`
    events = with_unprintable_birch("{kick_off}\n{full_time}\n{full_time}")
    league = edited(with_unprintable_birch(not_started), given => given.zones[0].name = "T\u{1b}e")
    followed = updates(league, events, "--trials 1000")
    expect run_command("league.json --trials 1").stdout.contains("Ash v B\u{fffd}h ")
    expect followed.stderr.lines().size == 1
    expect followed.stdout == """

      Kick-off: Ash 0-0 B\u{fffd}h, 0'

      Full time: Ash 1-0 B\u{fffd}h
        Ash, T\u{fffd}e: 61.7% -> certain
        B\u{fffd}h, T\u{fffd}e: 38.3% -> eliminated

      """
  })
}

test "with --json, each update is one line, and so are the opening odds" with scenarios {
  with_tool(() => {
    events = """
      {kick_off}

      \{"event": "goal", "home": "Ash", "away": "Birch", "minute": 30, "score": [0, 1]}
      \{"event": "full_time", "home": "Ash", "away": "Birch", "score": [0, 1]}

      """
    level = [
      `{"trials":1000,"today":[{"home":"Ash","away":"Birch","outcomes":{"home_win":{"label":"47.6%","probability":0.476},`,
      `"draw":{"label":"25.6%","probability":0.256},`,
      `"away_win":{"label":"26.8%","probability":0.268}}}],`,
      `"teams":[{"name":"Ash","zones":[{"name":"Title","chance":{"label":"61.7%","probability":0.617}}],`,
      `"places":[{"label":"61.7%","probability":0.617},{"label":"38.3%","probability":0.383}],`,
      `"matters_most":[{"home":"Ash","away":"Birch","zone":"Title","swing":0.364616,"chance_after":{"home_win":{"label":"certain"},`,
      `"draw":{"label":"55.1%","probability":0.55078125},"away_win":{"label":"eliminated"}}}]},`,
      `{"name":"Birch","zones":[{"name":"Title","chance":{"label":"38.3%","probability":0.383}}],`,
      `"places":[{"label":"38.3%","probability":0.383},{"label":"61.7%","probability":0.617}],`,
      `"matters_most":[{"home":"Ash","away":"Birch","zone":"Title","swing":0.364616,"chance_after":{"home_win":{"label":"eliminated"},`,
      `"draw":{"label":"44.9%","probability":0.44921875},"away_win":{"label":"certain"}}}]}]}`,
    ].join("")
    goal = [
      `{"line":3,"moves":[{"team":"Ash","zone":"Title","before":{"label":"61.7%","probability":0.617},`,
      `"after":{"label":"35.3%","probability":0.353}},`,
      `{"team":"Birch","zone":"Title","before":{"label":"38.3%","probability":0.383},`,
      `"after":{"label":"64.7%","probability":0.647}}],`,
      `"odds":{"trials":1000,"today":[{"home":"Ash","away":"Birch","outcomes":{"home_win":{"label":"20.3%","probability":0.203},`,
      `"draw":{"label":"27.2%","probability":0.272},`,
      `"away_win":{"label":"52.5%","probability":0.525}}}],`,
      `"teams":[{"name":"Ash","zones":[{"name":"Title","chance":{"label":"35.3%","probability":0.353}}],`,
      `"places":[{"label":"35.3%","probability":0.353},{"label":"64.7%","probability":0.647}],`,
      `"matters_most":[{"home":"Ash","away":"Birch","zone":"Title","swing":0.37065,"chance_after":{"home_win":{"label":"certain"},`,
      `"draw":{"label":"55.1%","probability":0.5514705882352942},`,
      `"away_win":{"label":"eliminated"}}}]},`,
      `{"name":"Birch","zones":[{"name":"Title","chance":{"label":"64.7%","probability":0.647}}],`,
      `"places":[{"label":"64.7%","probability":0.647},{"label":"35.3%","probability":0.353}],`,
      `"matters_most":[{"home":"Ash","away":"Birch","zone":"Title","swing":0.37065,"chance_after":{"home_win":{"label":"eliminated"},`,
      `"draw":{"label":"44.9%","probability":0.4485294117647059},`,
      `"away_win":{"label":"certain"}}}]}]}}`,
    ].join("")
    full_time = [
      `{"line":4,"moves":[{"team":"Ash","zone":"Title","before":{"label":"35.3%","probability":0.353},`,
      `"after":{"label":"eliminated"}},`,
      `{"team":"Birch","zone":"Title","before":{"label":"64.7%","probability":0.647},`,
      `"after":{"label":"certain"}}],"odds":{"trials":1000,"today":[],`,
      `"teams":[{"name":"Ash","zones":[{"name":"Title","chance":{"label":"eliminated"}}],`,
      `"places":[{"label":"eliminated"},{"label":"certain"}],"matters_most":[]},`,
      `{"name":"Birch","zones":[{"name":"Title","chance":{"label":"certain"}}],`,
      `"places":[{"label":"certain"},{"label":"eliminated"}],"matters_most":[]}]}}`,
    ].join("")

    write_file("league.json", not_started)
    expect run_command("--events - --trials 1000 --json league.json", input: events)
      == CommandResult {
        stdout: """
          \{"line":0,"moves":[],"odds":{level}}
          \{"line":1,"moves":[],"odds":{level}}
          {goal}
          {full_time}

          """,
      }
  })
}
