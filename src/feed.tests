import ./chance { Estimate }
import ./league { Zone }
import ./samples { league_of, live }

fn entry_for(hits: Size) -> ChanceEntry { chance_entry(:estimated(Estimate { hits, trials: 4 })) }

test "only a percentage comes with a number" {
  expect entry_for(1) == ChanceEntry { label: "25.0%", probability: 0.25 }
  expect entry_for(0) == ChanceEntry { label: "unlikely", probability: none }
  expect entry_for(4) == ChanceEntry { label: "likely", probability: none }
}

test "the feed has today's matches, and each team's zones, places and stakes" {
  var league = League { ..league_of(2), zones: [Zone { name: "Title", places: Places.only(1) }] }
  league.teams[0].points_adjustment = 1
  league.matches = [live(0, 0, 0, 1, 30)]
  feed = json.decode<Feed>(text(Forecast.new(league, 500, 1)))
  expect feed.trials == 500
  expect feed.today.map(game => "{game.home} v {game.away}") == ["A v B"]

  // B takes the title just when it wins.
  chaser = feed.teams[1]
  away_win = feed.today[0].outcomes.away_win
  expect chaser.name == "B" and chaser.zones == [ZoneEntry { name: "Title", chance: away_win }]
  expect chaser.places[0] == away_win and feed.teams[0].places[1] == away_win

  after = chaser.matters_most[0].chance_after
  expect [after.home_win, after.draw, after.away_win].map(entry => entry.label)
    == ["eliminated", "eliminated", "certain"]
}
