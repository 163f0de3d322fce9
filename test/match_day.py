#!/usr/bin/env python3
"""Follows a 20-team match day through real pipes, and compares each update with a fresh run."""
import json
import os
import random
import signal
import subprocess
import sys

sys.dont_write_bytecode = True
from full_season import snapshot

TRIALS = 2000
COMMAND = [os.environ["PROGRAM"], "--json", "--trials", str(TRIALS), "--seed", "5"]


def opening_snapshot():
    """Two rounds are left. Half of the first is live, and the rest of it starts later today."""
    league = snapshot(20, 36)
    for game in league["live"][5:]:
        league["fixtures"].append({"home": game["home"], "away": game["away"], "today": True})
    del league["live"][5:]
    return league


def events(league):
    """Yields a day's events, and edits the snapshot for each one as a provider would."""
    rng = random.Random(2)
    while today := league["live"] + [game for game in league["fixtures"] if game.get("today")]:
        game = rng.choice(today)
        sides = {"home": game["home"], "away": game["away"]}
        kind = rng.choice(["clock", "goal", "goal", "dismissal", "full_time"])
        if "today" in game:
            kind, fields = "kick_off", {}
            league["fixtures"].remove(game)
            league["live"].append({**sides, "score": [0, 0], "minute": 0})
        elif kind == "full_time" or "dismissed" in game:
            kind, fields = "full_time", {"score": game["score"]}
            league["live"].remove(game)
            league["results"].append({**sides, **fields})
        else:
            fields = {"minute": game["minute"] + rng.randrange(15)}
            one_more = rng.choice([[1, 0], [0, 1]])
            if kind == "goal":
                fields["score"] = [had + more for had, more in zip(game["score"], one_more)]
            elif kind == "dismissal":
                fields["dismissed"] = one_more
            else:
                fields["added_minutes"] = rng.randrange(10)
            game.update(fields)
        yield {"event": kind, **sides, **fields}


def rulings(league):
    """Yields deductions and appeals, and edits the snapshot for each one."""
    for at, total in [(0, -10), (19, 4), (0, -6), (19, 0), (1, -(2**31)), (18, 2**31 - 1)]:
        team = league["teams"][at]
        team["points_adjustment"] = total
        yield {"event": "adjustment", "team": team["name"], "points_adjustment": total}


def fresh_odds(league):
    return json.loads(subprocess.check_output(COMMAND, input=json.dumps(league).encode()))


def zone_chances(odds):
    return {
        (team["name"], zone["name"]): zone["chance"]
        for team in odds["teams"]
        for zone in team["zones"]
    }


def is_move(before, after):
    if "probability" in before and "probability" in after:
        return round(abs(before["probability"] - after["probability"]) * TRIALS) >= TRIALS // 100
    labels = {before["label"], after["label"]}
    return len(labels) == 2 and labels not in [{"unlikely", "<0.1%"}, {"likely", ">99.9%"}]


def check_day(source, league, events_of):
    with open("league.json", "w") as file:
        json.dump(league, file)
    command = COMMAND + ["--events", source, "league.json"]
    with subprocess.Popen(command, stdin=subprocess.PIPE, stdout=subprocess.PIPE, text=True) as run:
        odds = fresh_odds(league)
        assert json.loads(run.stdout.readline()) == {"line": 0, "moves": [], "odds": odds}
        listed = zone_chances(odds)
        with run.stdin if source == "-" else open(source, "w") as pipe:
            for line, event in enumerate(events_of(league), 1):
                print(json.dumps(event), file=pipe, flush=True)
                odds, moves = fresh_odds(league), []
                for (team, zone), after in zone_chances(odds).items():
                    before = listed[team, zone]
                    if is_move(before, after):
                        moves.append({"team": team, "zone": zone, "before": before, "after": after})
                        listed[team, zone] = after
                update = json.loads(run.stdout.readline())
                assert update == {"line": line, "moves": moves, "odds": odds}, f"after {event}"
        assert run.stdout.read() == "" and run.wait() == 0


def check_ends_with_the_pipe_open(source):
    league = opening_snapshot()
    with open("league.json", "w") as file:
        json.dump(league, file)
    correction = {"event": "full_time", **league["results"][0], "score": [20, 20]}
    command = COMMAND + ["--events", source, "league.json"]
    with subprocess.Popen(command, stdin=subprocess.PIPE, stdout=subprocess.PIPE, text=True) as run:
        assert json.loads(run.stdout.readline())["line"] == 0
        with run.stdin if source == "-" else open(source, "w") as pipe:
            print(json.dumps(correction), file=pipe, flush=True)
            assert run.wait(timeout=20) == 4 and run.stdout.read() == ""


# The next event is only sent once the last update has come, so one that's held back would hang.
signal.alarm(120)
check_day("-", opening_snapshot(), events)
os.mkfifo("events.pipe")
check_day("events.pipe", opening_snapshot(), events)
check_day("-", snapshot(20, 15), rulings)
check_ends_with_the_pipe_open("-")
check_ends_with_the_pipe_open("events.pipe")
