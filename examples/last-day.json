{
  "tiebreakers": ["head_to_head_points", "head_to_head_goal_difference", "goal_difference", "goals_for"],
  "zones": [
    {"name": "Title", "places": [1, 1]},
    {"name": "Relegation", "places": [4, 4]}
  ],
  "matches_per_team": 6,
  "teams": [
    {"name": "Ashford", "scoring_rate": 1.8},
    {"name": "Brookley", "scoring_rate": 1.4},
    {"name": "Carwick", "scoring_rate": 1.1},
    {"name": "Dunmere", "scoring_rate": 0.9}
  ],
  "results": [
    {"home": "Ashford", "away": "Brookley", "score": [1, 1]},
    {"home": "Carwick", "away": "Dunmere", "score": [2, 0]},
    {"home": "Ashford", "away": "Carwick", "score": [3, 0]},
    {"home": "Brookley", "away": "Dunmere", "score": [2, 1]},
    {"home": "Dunmere", "away": "Ashford", "score": [0, 2]},
    {"home": "Carwick", "away": "Brookley", "score": [1, 1]},
    {"home": "Brookley", "away": "Ashford", "score": [2, 1]},
    {"home": "Dunmere", "away": "Carwick", "score": [1, 0]},
    {"home": "Carwick", "away": "Ashford", "score": [1, 2]},
    {"home": "Dunmere", "away": "Brookley", "score": [1, 1]}
  ],
  "live": [
    {"home": "Ashford", "away": "Dunmere", "score": [1, 1], "minute": 70, "dismissed": [0, 1]},
    {"home": "Brookley", "away": "Carwick", "score": [1, 0], "minute": 68}
  ]
}
