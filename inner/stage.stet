// The search settles a recipe's miss, then its shortfall, and then its cost.
//
// It can't do them all at once. The best fractional recipe in a part is usually a little safer than
// any whole one, and what it costs says nothing of the recipes that are only as safe as the best so
// far. So each stage gives the fractional recipes the leeway that the earlier stages' answers had.
import ./relaxed { Leeway }
import ./task { Score, highest_tie }
import ./tolerances { overlap }

pub type Stage = miss | shortfall | cost

// Returns the totals that a recipe may have and still be as safe as the best, in the earlier
// stages.
pub fn Stage.leeway(self, best: Score) -> Leeway {
  miss = if best.miss == 0.0 { 0.0 } else { highest_tie(best.miss) }
  match self {
    :miss => Leeway {}
    :shortfall => Leeway { miss }
    :cost => Leeway {
      miss: if miss > 0.0 { miss + overlap } else { 0.0 },
      shortfall: highest_tie(best.shortfall) + overlap,
    }
  }
}

// Returns the score that a part's hope has to beat. Nothing that's left to a later stage can.
pub fn Stage.rival(self, best: Score) -> Score {
  match self {
    :miss => Score { miss: best.miss, cost: -F64.infinity() }
    :shortfall => {
      // Leeway that's to spare can stand in for as much of a shortfall.
      spare = @leeway(best).miss - best.miss
      Score { miss: 0.0, shortfall: best.shortfall - spare, cost: -F64.infinity() }
    }
    :cost => Score { miss: 0.0, cost: best.cost }
  }
}
