fn shown(hits: Size, trials: Size) -> Text { Chance.estimated(Estimate { hits, trials }).text() }

test "what never or always happened is only unlikely or likely" {
  trials = each(1, 1_000_000)
  expect shown(0, trials) == "unlikely"
  expect shown(trials, trials) == "likely"
}

test "a percentage is rounded to a tenth, but never to 0 or 100" {
  expect [1, 9, 10, 15, 3333, 6667, 9990, 9991, 9999].map(hits => shown(hits, 10_000))
    == ["<0.1%", "<0.1%", "0.1%", "0.2%", "33.3%", "66.7%", "99.9%", ">99.9%", ">99.9%"]
}

expect Chance.too_few_trials.text() == "too few trials"
