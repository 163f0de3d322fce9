// Snapshots that are refused, and so get no odds.
import json
import server/scenarios { run_command }
import ../main { refused, with_tool }
import ../snapshot { FixtureEntry, LiveEntry, ZoneEntry }
import ./leagues { edited, last_day, rematch, two_down, uneven_season }

test "the first team with the wrong number of matches is named" with scenarios {
  with_tool(() => {
    one_for_cedar = edited(two_down, given => given.teams[2].matches = 1)
    expect run_command("", input: one_for_cedar)
      == refused("teams[2].matches: is 1, but Cedar has 2 matches")

    still_live = LiveEntry { home: "Birch", away: "Ash", score: (1, 0), minute: 90 }
    expect run_command("", input: edited(uneven_season, given => given.live.push(still_live)))
      == refused("matches_per_team: is 3, but Ash has 4 matches")
  })
}

test "a feed that drops or doubles a live match gets no odds" with scenarios {
  with_tool(() => {
    dropped = edited(last_day, given => given.live.clear())
    doubled = edited(last_day, given => {
      given.fixtures.push(FixtureEntry { home: "Ashford", away: "Dunmere" })
    })

    expect run_command("", input: dropped)
      == refused("matches_per_team: is 6, but Ashford has 5 matches")
    expect run_command("", input: doubled)
      == refused("matches_per_team: is 6, but Ashford has 7 matches")

    var uncounted = json.parse(each(dropped, doubled)).tree()
    _ = uncounted.remove("matches_per_team")
    expect run_command("", input: uncounted.json()) == refused("matches_per_team: is needed")
  })
}

test "a zone's name can't be blank or repeat another's" with scenarios {
  with_tool(() => {
    (first, second, message) = each(
      ("Play-off", "play-off", "zones[1].name: play-off is listed twice"),
      ("", "Relegation", "zones[0].name: can't be blank"),
      (" ", "Relegation", "zones[0].name: can't be blank"),
    )

    league = edited(last_day, given => {
      given.zones[0].name = first
      given.zones[1].name = second
    })

    expect run_command("", input: league) == refused(message)
  })
}

test "a zone can't go past the last place" with scenarios {
  with_tool(() => {
    down = ZoneEntry { name: "Down", places: (2, 3) }
    expect run_command("", input: edited(rematch, given => given.zones.push(down)))
      == refused("zones[1].places: must be a first and a last place, in that order, from 1 to 2")
  })
}
