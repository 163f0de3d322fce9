// How a chance is worded. Only the bounds can make one certain or eliminated.

// The share of the trials in which something happened.
pub data Estimate { hits: Size, trials: Size } where hits <= trials and trials > 0

pub fn Estimate.fraction(self) -> F64 { F64(@hits) / F64(@trials) }

pub fn Estimate.is_percentage(self) -> Bool { 0 < @hits < @trials }

// Never says 0% or 100%, even by rounding.
pub fn Estimate.text(self) -> Text {
  if @hits == 0 { return "unlikely" }
  if @hits == @trials { return "likely" }
  if @hits * 1000 < @trials { return "<0.1%" }
  if @hits * 1000 > @trials * 999 { return ">99.9%" }
  tenths = (@hits * 1000 + @trials / 2) / @trials
  "{tenths / 10}.{tenths % 10}%"
}

// A chance is `too_few_trials` if it's open, and supposes a result that was too rare in the trials.
pub type Chance = certain | eliminated | estimated(Estimate) | too_few_trials

pub fn Chance.text(self) -> Text {
  claim (result == "certain") == (self is :certain)
  claim (result == "eliminated") == (self is :eliminated)
  claim (result == "unlikely") == (self is :estimated(estimate) and estimate.hits == 0)
  claim (result == "likely") == (self is :estimated(estimate) and estimate.hits == estimate.trials)
  claim (result == "too few trials") == (self is :too_few_trials)

  match self {
    :certain => "certain"
    :eliminated => "eliminated"
    :estimated(estimate) => estimate.text()
    :too_few_trials => "too few trials"
  }
}
