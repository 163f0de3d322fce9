// Which snapshots get odds, and what their fields do to them.
import json
import server/scenarios { CommandResult, run_command }
import ../main { legend, refused, with_tool }
import ../snapshot { FixtureEntry, LiveEntry }
import ./leagues { edited, last_day, two_down, uneven_season }

test "teams needn't all play as many matches" with scenarios {
  with_tool(() => {
    expect run_command("", input: uneven_season) == CommandResult {
      stdout: """
        Table, with live scores as they stand
           Team   P  GD  Pts       Title
        1  Ash    3  +2    6      likely
        2  Birch  3   0    6    unlikely
        3  Cedar  2  -2    0  eliminated

        Ash
          1st likely  2nd unlikely  3rd eliminated

        Birch
          1st unlikely  2nd likely  3rd eliminated

        Cedar
          1st-2nd eliminated  3rd certain

        From 20,000 trials.
        {legend}

        """,
    }
  })
}

test "the first team with the wrong number of matches is named" with scenarios {
  with_tool(() => {
    one_for_cedar = edited(two_down, given => given.teams[2].matches = 1)
    expect run_command("", input: one_for_cedar)
      == refused("teams[2].matches: is 1, but Cedar has 2 matches")

    still_live = LiveEntry { home: "Birch", away: "Ash", score: (1, 0), minute: 90 }
    expect run_command("", input: edited(uneven_season, given => given.live.push(still_live)))
      == refused("matches_per_team: is 3, but Ash has 4 matches")
  })
}

test "a feed that drops or doubles a live match gets no odds" with scenarios {
  with_tool(() => {
    dropped = edited(last_day, given => given.live.clear())
    doubled = edited(last_day, given => {
      given.fixtures.push(FixtureEntry { home: "Ashford", away: "Dunmere" })
    })

    expect run_command("", input: dropped)
      == refused("matches_per_team: is 6, but Ashford has 5 matches")
    expect run_command("", input: doubled)
      == refused("matches_per_team: is 6, but Ashford has 7 matches")

    var uncounted = json.parse(each(dropped, doubled)).tree()
    _ = uncounted.remove("matches_per_team")
    expect run_command("", input: uncounted.json()) == refused("matches_per_team: is needed")
  })
}

test "a zone's name can't be blank or repeat another's" with scenarios {
  with_tool(() => {
    (first, second, message) = each(
      ("Play-off", "play-off", "zones[1].name: play-off is listed twice"),
      ("", "Relegation", "zones[0].name: can't be blank"),
      (" ", "Relegation", "zones[0].name: can't be blank"),
    )

    league = edited(last_day, given => {
      given.zones[0].name = first
      given.zones[1].name = second
    })

    expect run_command("", input: league) == refused(message)
  })
}
