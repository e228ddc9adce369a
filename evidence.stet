// Accumulates evidence of a drift that's too small to show in any one batch.
import ./equation { Equation, Residual }

// Up to twice an equation's wander limit.
type Level = i128 where 0 <= it <= 1 << 122

// A two-sided cumulative sum (CUSUM) of one equation's residuals. Each side holds the most by which
// a run of residuals that ends now has exceeded what the sensors' biases allow.
pub data Evidence { rise: Level = 0, fall: Level = 0 }

// Adds a batch's residual, and returns whether the equation is broken, by this batch or by a run.
pub fn Evidence.add(edit self, equation: Equation, residual: Residual) -> Bool {
  rise = max(@rise + residual - equation.bias_limit, 0)
  fall = max(@fall - residual - equation.bias_limit, 0)

  // The cap stops a lasting fault from overflowing, and lets a passing one be forgotten. It's twice
  // the limit so that the other sensors' wander can't pull a lasting fault back under the limit.
  @rise = min(rise, 2 * equation.wander_limit)
  @fall = min(fall, 2 * equation.wander_limit)

  (residual.abs() > equation.noise_limit) | (max(rise, fall) > equation.wander_limit)
}
