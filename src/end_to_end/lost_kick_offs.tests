// When an event other than a kick-off starts its match.
import server/scenarios { CommandResult }
import ../main { updates, with_tool }
import ../snapshot { FixtureEntry }
import ./leagues { back_to_back, double_header, edited, last_day, rematch }

test "a goal starts a match whose kick-off was lost" with scenarios {
  with_tool(() => {
    league = edited(last_day, given => {
      game = given.live.remove(0)  // Ashford v Dunmere hasn't kicked off.
      given.fixtures.push(FixtureEntry { home: game.home, away: game.away, today: true })
    })

    events = """
      \{"event": "goal", "home": "Ashford", "away": "Dunmere", "minute": 20, "score": [0, 1]}
      \{"event": "full_time", "home": "Ashford", "away": "Dunmere", "score": [0, 1]}
      \{"event": "full_time", "home": "Brookley", "away": "Carwick", "score": [1, 0]}
      """
    stdout = """

      Goal: Ashford 0-1 Dunmere, 20'
        Ashford, Title: 68.7% -> 41.4%
        Brookley, Title: 31.3% -> 58.6%
        Carwick, Relegation: 31.3% -> 58.6%
        Dunmere, Relegation: 68.7% -> 41.4%

      Full time: Ashford 0-1 Dunmere
        Ashford, Title: 41.4% -> 2.4%
        Brookley, Title: 58.6% -> 97.6%
        Carwick, Relegation: 58.6% -> 97.6%
        Dunmere, Relegation: 41.4% -> 2.4%

      Full time: Brookley 1-0 Carwick
        Ashford, Title: 2.4% -> eliminated
        Brookley, Title: 97.6% -> certain
        Carwick, Relegation: 97.6% -> certain
        Dunmere, Relegation: 2.4% -> eliminated

      """
    expect updates(league, events) == CommandResult { stdout }
  })
}

test "a refused line starts no match, and a resent one doesn't play a second" with scenarios {
  with_tool(() => {
    events = """
      \{"event": "dismissal", "home": "Ash", "away": "Birch", "minute": 80, "dismissed": [0, 5]}
      \{"event": "full_time", "home": "Ash", "away": "Birch", "score": [1, 0]}
      \{"event": "full_time", "home": "Ash", "away": "Birch", "score": [1, 0]}
      \{"event": "clock", "home": "Ash", "away": "Birch", "minute": 90}
      \{"event": "kick_off", "home": "Ash", "away": "Birch"}
      \{"event": "goal", "home": "Ash", "away": "Birch", "minute": 10, "score": [0, 1]}
      """
    stdout = """

      Full time: Ash 1-0 Birch
        Ash, Title: 68.4% -> 84.1%
        Birch, Title: 31.6% -> 15.9%

      Kick-off: Ash 0-0 Birch, 0'

      Goal: Ash 0-1 Birch, 10'
        Ash, Title: 84.1% -> 66.8%
        Birch, Title: 15.9% -> 33.2%

      """
    stderr = """
      league-odds: line 1: dismissed[1]: must be 0 to 4
      league-odds: line 3: Ash v Birch isn't live
      league-odds: line 4: Ash v Birch isn't live

      """
    expect updates(double_header, events) == CommandResult { exit_code: 1, stdout, stderr }
  })
}

test "a result in the snapshot doesn't stop an event from starting the next match" with scenarios {
  with_tool(() => {
    events = """
      \{"event": "dismissal", "home": "Ash", "away": "Birch", "minute": 15, "dismissed": [1, 0]}
      \{"event": "full_time", "home": "Ash", "away": "Birch", "score": [0, 2]}
      """
    stdout = """

      Dismissal: Ash 0-0 Birch, 15'
        Ash, Title: 84.1% -> 73.7%
        Birch, Title: 15.9% -> 26.3%

      Full time: Ash 0-2 Birch
        Ash, Title: 73.7% -> unlikely
        Birch, Title: 26.3% -> likely

      """
    expect updates(rematch, events) == CommandResult { stdout }
  })
}

test "a full time that can't start its match is refused, and the run goes on" with scenarios {
  with_tool(() => {
    events = """
      \{"event": "clock", "home": "Ash", "away": "Birch", "minute": 90, "added_minutes": 2}
      \{"event": "dismissal", "home": "Ash", "away": "Birch", "minute": 92, "dismissed": [1, 0]}
      \{"event": "full_time", "home": "Cedar", "away": "Ash", "score": [2, 0]}
      \{"event": "full_time", "home": "Ash", "away": "Birch", "score": [2, 1]}
      \{"event": "full_time", "home": "Cedar", "away": "Ash", "score": [2, 0]}
      """
    stdout = """

      Clock: Ash 1-1 Birch, 91'

      Full time: Ash 2-1 Birch
        Ash, Title: 50.9% -> 70.4%
        Birch, Title: 12.0% -> eliminated
        Cedar, Title: 37.1% -> 29.6%

      Full time: Cedar 2-0 Ash
        Ash, Title: 70.4% -> eliminated
        Cedar, Title: 29.6% -> certain

      """
    stderr = """
      league-odds: line 2: dismissed: can't fall from 0-1 to 1-0
      league-odds: line 3: live[1]: Ash is already playing

      """
    expect updates(back_to_back, events) == CommandResult { exit_code: 1, stdout, stderr }
  })
}
