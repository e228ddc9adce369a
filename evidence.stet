// Accumulates evidence of a drift that's too small to show in any one batch.
import ./equation { Equation, Limit, Residual }

// Up to twice an equation's wander limit.
type Level = i128 where 0 <= it <= 1 << 122

// A two-sided cumulative sum (CUSUM) of one equation's residuals. Each side holds the most by which
// a run of residuals that ends now has exceeded what the sensors' biases allow.
pub data Evidence { rise: Level = 0, fall: Level = 0 }

pub spec fn Evidence.is_broken_by(self, equation: Equation, residual: Residual) -> Bool {
  residual > equation.noise_limit
    or -residual > equation.noise_limit
    or @rise + residual - equation.bias_limit > equation.wander_limit
    or @fall - residual - equation.bias_limit > equation.wander_limit
}

pub spec fn Evidence.is_at_most(self, other: Evidence) -> Bool {
  @rise <= other.rise and @fall <= other.fall
}

// Whether this evidence is what the earlier evidence and one more residual justify, up to the cap.
pub spec fn Evidence.follows(
  self,
  earlier: Evidence,
  equation: Equation,
  residual: Residual,
) -> Bool {
  cap = 2 * equation.wander_limit
  @rise == min(max(earlier.rise + residual - equation.bias_limit, 0), cap)
    and @fall == min(max(earlier.fall - residual - equation.bias_limit, 0), cap)
}

// Adds a batch's residual, and returns whether the equation is broken, by this batch or by a run.
pub fn Evidence.add(edit self, equation: Equation, residual: Residual) -> Bool {
  claim result == (old self).is_broken_by(equation, residual)
  claim @follows(old self, equation, residual)

  rise = at_least_zero(@rise + residual - equation.bias_limit)
  fall = at_least_zero(@fall - residual - equation.bias_limit)
  if rise > equation.wander_limit or fall > equation.wander_limit {
    // The cap stops a lasting fault from overflowing, and lets a passing one be forgotten. It's
    // twice the limit so that the others' wander can't pull a lasting fault back under the limit.
    cap = equation.wander_limit + equation.wander_limit
    self = Evidence { rise: min(rise, cap), fall: min(fall, cap) }
    return true
  }

  self = Evidence { rise, fall }
  residual > equation.noise_limit or -residual > equation.noise_limit
}

// Whether this evidence is the least that the earlier evidence could have become, on each side,
// with one more residual that's within the noise.
pub spec fn Evidence.is_set_back_from(self, earlier: Evidence, equation: Equation) -> Bool {
  @rise == max(earlier.rise - equation.noise_limit - equation.bias_limit, 0)
    and @fall == max(earlier.fall - equation.noise_limit - equation.bias_limit, 0)
}

// Allows for a residual that's unknown. The lost errors may have been the ones that cancel a good
// sensor's others, so each side has to suppose that they did.
pub fn Evidence.set_back(edit self, equation: Equation) {
  claim @is_set_back_from(old self, equation)

  most = equation.noise_limit + equation.bias_limit
  self = Evidence { rise: at_least_zero(@rise - most), fall: at_least_zero(@fall - most) }
}

// Whether this evidence is all of the earlier evidence, but for what the wander limit has lost.
pub spec fn Evidence.is_carried_from(self, earlier: Evidence, narrowing: Int) -> Bool {
  @rise == max(earlier.rise - narrowing, 0) and @fall == max(earlier.fall - narrowing, 0)
}

// Allows for a change in the equation's limits. A run that has begun may still use a wander that's
// now narrower, so each side keeps the room that it had below the limit.
pub fn Evidence.carried_over(self, narrowing: Limit) -> Evidence {
  claim result.is_carried_from(self, narrowing)

  Evidence { rise: at_least_zero(@rise - narrowing), fall: at_least_zero(@fall - narrowing) }
}

// Whether one more residual could break the equation without being beyond the noise.
pub fn Evidence.is_near_limit(self, equation: Equation) -> Bool {
  max(@rise, @fall) + equation.noise_limit - equation.bias_limit > equation.wander_limit
}

// On an i128, this takes far fewer instructions than `max` does.
fn at_least_zero(n: i128) -> i128 {
  claim result == max(n, 0)

  n & ~(n >> 127)
}
