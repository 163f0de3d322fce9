// The leagues that the end-to-end tests run on, and the events that several of them send.
import json
import ../snapshot { ResultEntry, Snapshot }

// Returns the league's JSON after a change to its fields.
pub fn edited(league: [u8], change: fn(edit Snapshot)) -> Text {
  var given = snapshot.decode<Snapshot>(league)
  change(edit given)
  json.encode(given)
}

// The README's example. Ashford v Dunmere and Brookley v Carwick are live, and end the season.
pub const last_day: [u8] = embed "../../examples/last-day.json"
pub const last_day_events: [u8] = embed "../../examples/last-day-events.jsonl"

// The first of those events, and the update that it gets.
pub const ashford_goal =
  `{"event": "goal", "home": "Ashford", "away": "Dunmere", "minute": 78, "score": [2, 1]}`

pub const ashford_goal_update = """
  Goal: Ashford 2-1 Dunmere, 78'
    Ashford, Title: 52.2% -> 94.2%
    Brookley, Title: 47.8% -> 5.8%
    Carwick, Relegation: 47.8% -> 5.8%
    Dunmere, Relegation: 52.2% -> 94.2%
  """

// The same teams in their second round. Ashford v Carwick is live, and Brookley v Dunmere is later
// today.
pub const early_season = """
  \{
    "tiebreakers": [
      "head_to_head_points", "head_to_head_goal_difference", "goal_difference", "goals_for"
    ],
    "zones": [
      \{"name": "Title", "places": [1, 1]},
      \{"name": "Relegation", "places": [4, 4]}
    ],
    "matches_per_team": 6,
    "teams": [
      \{"name": "Ashford", "scoring_rate": 1.8},
      \{"name": "Brookley", "scoring_rate": 1.4},
      \{"name": "Carwick", "scoring_rate": 1.1},
      \{"name": "Dunmere", "scoring_rate": 0.9}
    ],
    "results": [
      \{"home": "Ashford", "away": "Brookley", "score": [1, 1]},
      \{"home": "Carwick", "away": "Dunmere", "score": [2, 0]}
    ],
    "live": [\{"home": "Ashford", "away": "Carwick", "score": [1, 0], "minute": 60}],
    "fixtures": [
      \{"home": "Brookley", "away": "Dunmere", "today": true},
      \{"home": "Dunmere", "away": "Ashford"}, \{"home": "Carwick", "away": "Brookley"},
      \{"home": "Brookley", "away": "Ashford"}, \{"home": "Dunmere", "away": "Carwick"},
      \{"home": "Carwick", "away": "Ashford"}, \{"home": "Dunmere", "away": "Brookley"},
      \{"home": "Ashford", "away": "Dunmere"}, \{"home": "Brookley", "away": "Carwick"}
    ]
  }
  """

// A finished season, in which Cedar had a match fewer than the others.
pub const uneven_season = """
  \{
    "teams": [
      \{"name": "Ash", "scoring_rate": 1.5},
      \{"name": "Birch", "scoring_rate": 1.5},
      \{"name": "Cedar", "scoring_rate": 1.5, "matches": 2}
    ],
    "tiebreakers": ["goal_difference"],
    "zones": [\{"name": "Title", "places": [1, 1]}],
    "matches_per_team": 3,
    "results": [
      \{"home": "Ash", "away": "Birch", "score": [2, 0]},
      \{"home": "Birch", "away": "Ash", "score": [1, 0]},
      \{"home": "Ash", "away": "Cedar", "score": [1, 0]},
      \{"home": "Cedar", "away": "Birch", "score": [0, 1]}
    ]
  }
  """

// Birch is 2-0 down after 80 minutes, so few trials have a draw, and fewer an away win.
pub const two_down = """
  \{
    "teams": [
      \{"name": "Ash", "scoring_rate": 1.5},
      \{"name": "Birch", "scoring_rate": 1.5},
      \{"name": "Cedar", "scoring_rate": 1.5}
    ],
    "tiebreakers": ["goal_difference", "goals_for"],
    "zones": [\{"name": "Title", "places": [1, 1]}],
    "matches_per_team": 2,
    "results": [\{"home": "Ash", "away": "Cedar", "score": [1, 1]}],
    "live": [\{"home": "Ash", "away": "Birch", "score": [2, 0], "minute": 80}],
    "fixtures": [\{"home": "Birch", "away": "Cedar"}]
  }
  """

// A season of one match, between Ash and Birch.
pub fn one_match(listed: Str) -> Text {
  """
    \{
      "teams": [\{"name": "Ash", "scoring_rate": 1.5}, \{"name": "Birch", "scoring_rate": 1.2}],
      "tiebreakers": ["goal_difference"],
      "zones": [\{"name": "Title", "places": [1, 1]}],
      "matches_per_team": 1,
      {listed}
    }
    """
}

pub const not_started = one_match(`"fixtures": [{"home": "Ash", "away": "Birch", "today": true}]`)
pub const kick_off = `{"event": "kick_off", "home": "Ash", "away": "Birch"}`

// Ash and Birch meet twice today.
pub const double_header = edited(not_started, given => {
  given.matches_per_team = 2
  given.fixtures.push(given.fixtures[0])
})

// Ash has beaten Birch, and they meet again today.
pub const rematch = edited(not_started, given => {
  given.matches_per_team = 2
  given.results.push(ResultEntry { home: "Ash", away: "Birch", score: (1, 0) })
})

// Ash is in added time against Birch, and then plays Cedar.
pub const back_to_back = """
  \{
    "teams": [
      \{"name": "Ash", "scoring_rate": 1.5},
      \{"name": "Birch", "scoring_rate": 1.2},
      \{"name": "Cedar", "scoring_rate": 1.0}
    ],
    "tiebreakers": ["goal_difference"],
    "zones": [\{"name": "Title", "places": [1, 1]}],
    "matches_per_team": 2,
    "results": [\{"home": "Birch", "away": "Cedar", "score": [1, 1]}],
    "live": [
      \{"home": "Ash", "away": "Birch", "score": [1, 1], "minute": 91, "added_minutes": 9, "dismissed": [0, 1]}
    ],
    "fixtures": [\{"home": "Cedar", "away": "Ash", "today": true}]
  }
  """

// Renames Birch, in a league or its events, to a name with a line break and a direction mark.
pub fn with_unprintable_birch(source: Str) -> Text { source.replace("Birch", `B\n\u200eh`) }
