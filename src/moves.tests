import ./chance { Estimate }
import ./league { League, Places }
import ./samples { fixture, league_of }
import ./standings
import ./tally { Tally, Trial }

fn out_of_20_000(hits: Size) -> Chance { :estimated(Estimate { hits, trials: 20_000 }) }

test "two percentages make a move from exactly one point apart" {
  low = each(1, 19, 20, 1400, 5800, 11_400, 19_799)
  (gap, moves) = each((0, false), (199, false), (200, true))
  expect is_move(out_of_20_000(low), out_of_20_000(low + gap)) == moves
  expect is_move(out_of_20_000(low + gap), out_of_20_000(low)) == moves
}

test "any change to or from a word is a move, except the two that are mostly noise" {
  words: List<Chance> = [:certain, :eliminated, out_of_20_000(0), out_of_20_000(20_000)]
  percentages = [1, 19, 20, 10_000, 19_980, 19_981, 19_999].map(hits => out_of_20_000(hits))
  word = each(words)
  other = each(words + percentages)
  is_noise = (word.text(), other.text()) is ("unlikely", "<0.1%") | ("likely", ">99.9%")
  expect is_move(word, other) == (word != other and not is_noise)
  expect is_move(other, word) == is_move(word, other)
}

// The odds after 1,000 trials of a league of two, in which A came first this many times.
fn odds_with(titles: Int) -> Odds {
  zones = [1, 2].map(place => Zone { name: "Place", places: Places.only(place) })
  league = League { ..league_of(2), matches: [fixture(0, 1)], zones }
  var tally = Tally.new(2)
  for number in 0..1000 {
    lots: List<TeamId> = if number < titles { [0, 1] } else { [1, 0] }
    tally.record(Trial { results: [], order: standings.finishing_order(league, [], lots) })
  }

  Odds.new(league, tally, least_trials: 1)
}

fn Listed.shown_at(edit self, titles: Int) -> List<Text> {
  @move_to(odds_with(titles)).map(move => {
    "{move.team} {move.zone.places.first} {move.before.text()} {move.after.text()}"
  })
}

test "slow drift is measured from the chance that was last listed" {
  var listed = Listed.new(odds_with(300))
  expect listed.shown_at(306).is_empty()
  expect listed.shown_at(312)
    == ["0 1 30.0% 31.2%", "0 2 70.0% 68.8%", "1 1 70.0% 68.8%", "1 2 30.0% 31.2%"]
  expect listed.shown_at(321).is_empty() and listed.shown_at(303).is_empty()
  expect listed.shown_at(302)[0] == "0 1 31.2% 30.2%"
}
