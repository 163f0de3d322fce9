{"event": "goal", "home": "Ashford", "away": "Dunmere", "minute": 78, "score": [2, 1]}
{"event": "dismissal", "home": "Brookley", "away": "Carwick", "minute": 80, "dismissed": [1, 0]}
{"event": "clock", "home": "Ashford", "away": "Dunmere", "minute": 90, "added_minutes": 8}
{"event": "goal", "home": "Ashford", "away": "Dunmere", "minute": 92, "score": [2, 2]}
{"event": "full_time", "home": "Brookley", "away": "Carwick", "score": [1, 0]}
{"event": "full_time", "home": "Ashford", "away": "Dunmere", "score": [2, 2]}
