#!/usr/bin/env python3
"""Runs the built program, $PROGRAM, on 20-team seasons with its default number of trials."""
import json
import os
import random
import subprocess


def rounds(team_count):
    """A double round robin, by the circle method."""
    circle, first_half = list(range(team_count)), []
    for _ in range(team_count - 1):
        first_half.append([(circle[at], circle[-1 - at]) for at in range(team_count // 2)])
        circle.insert(1, circle.pop())
    return first_half + [[(away, home) for home, away in games] for games in first_half]


def snapshot(team_count, rounds_played):
    """A season whose next round is live, with the strongest team first."""
    rng = random.Random(1)
    rates = [2.2 - 1.4 * team / team_count for team in range(team_count)]
    league = {
        "teams": [{"name": f"Team {at}", "scoring_rate": rate} for at, rate in enumerate(rates)],
        "tiebreakers": ["head_to_head_points", "head_to_head_goal_difference", "goal_difference"],
        "zones": [
            {"name": "Title", "places": [1, 1]},
            {"name": "Relegation", "places": [team_count - 2, team_count]},
        ],
        "matches_per_team": 2 * (team_count - 1),
        "results": [],
        "live": [],
        "fixtures": [],
    }

    def score(pair, minutes):
        return [sum(rng.random() < rates[team] / 90 for _ in range(minutes)) for team in pair]

    for number, games in enumerate(rounds(team_count)):
        for pair in games:
            game = {"home": f"Team {pair[0]}", "away": f"Team {pair[1]}"}
            if number < rounds_played:
                league["results"].append({**game, "score": score(pair, 90)})
            elif number == rounds_played:
                league["live"].append({**game, "score": score(pair, 30), "minute": 30})
            else:
                league["fixtures"].append(game)
    return league


def team_odds(league):
    command = [os.environ["PROGRAM"], "--json"]
    return json.loads(subprocess.check_output(command, input=json.dumps(league).encode()))["teams"]


def share(chance):
    words = {"certain": 1, "likely": 1, "unlikely": 0, "eliminated": 0}
    return chance["probability"] if "probability" in chance else words[chance["label"]]


def check_season(rounds_played):
    teams = team_odds(snapshot(20, rounds_played))
    grid = [[share(chance) for chance in team["places"]] for team in teams]
    for line in grid + list(zip(*grid)):
        assert abs(sum(line) - 1) < 1e-9, f"after {rounds_played} rounds: {line}"
    return {chance["label"] for team in teams for chance in team["places"]}


def check_one_core_gives_the_same_odds():
    league = snapshot(20, 35)
    on_every_core = team_odds(league)
    cores = os.sched_getaffinity(0)
    os.sched_setaffinity(0, {min(cores)})
    on_one_core = team_odds(league)
    os.sched_setaffinity(0, cores)
    assert on_one_core == on_every_core, "the odds depend on the number of cores"


if __name__ == "__main__":
    opening_day = check_season(0)
    assert "unlikely" in opening_day and not opening_day & {"certain", "eliminated"}
    assert "eliminated" in check_season(37)
    assert "certain" in check_season(38)
    if hasattr(os, "sched_setaffinity"):
        check_one_core_gives_the_same_odds()
