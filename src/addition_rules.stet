// README.md's rules for a concentration, as claims state them. They're in whole units, and share no
// code with additions.stet, so that one slip can't change both.
import big { Integer }
import ./additions { Obstacle, Outcome, Point, Quality, Signal }

part addition_lemmas

// Each rule below that uses one also says that its bottom is above 0.
pub spec data Fraction { top: Int, bottom: Int }

spec fn whole(n: Int) -> Fraction { Fraction { top: n, bottom: 1 } }

spec fn minus(a: Fraction, b: Fraction) -> Fraction {
  Fraction { top: a.top * b.bottom - b.top * a.bottom, bottom: a.bottom * b.bottom }
}

spec fn times(a: Fraction, b: Fraction) -> Fraction {
  Fraction { top: a.top * b.top, bottom: a.bottom * b.bottom }
}

spec fn over(a: Fraction, b: Fraction) -> Fraction {
  Fraction { top: a.top * b.bottom, bottom: a.bottom * b.top }
}

spec fn is_positive(a: Fraction) -> Bool { a.top > 0 and a.bottom > 0 }

// Whether `a` is at least n − ½, and less than n + ½.
pub spec fn rounds_to(a: Fraction, n: Int) -> Bool {
  a.bottom > 0 and (2 * n - 1) * a.bottom <= 2 * a.top < (2 * n + 1) * a.bottom
}

pub spec fn rounded(a: Fraction) -> Int {
  claim if a.bottom > 0 { rounds_to(a, result) }

  if a.bottom > 0 { (2 * a.top + a.bottom).floor_div(2 * a.bottom) } else { 0 }
}

// Whether a's square root rounds to n. The root needn't be a fraction itself.
pub spec fn root_rounds_to(a: Fraction, n: Int) -> Bool {
  n >= 0
    and a.bottom > 0
    and 4 * a.top < (2 * n + 1) * (2 * n + 1) * a.bottom
    and (n == 0 or (2 * n - 1) * (2 * n - 1) * a.bottom <= 4 * a.top)
}

spec fn rounds_above(a: Fraction, n: Int) -> Bool {
  a.bottom > 0 and 2 * a.top >= (2 * n + 1) * a.bottom
}

// The sums that least squares needs, where x is an addition and y a height.
pub spec data Sums { n: Int, x: Int, y: Int, xx: Int, xy: Int, yy: Int }

pub spec fn sums(points: [Point]) -> Sums {
  Sums {
    n: points.size,
    x: points.sum(point => point.added.units),
    y: points.sum(point => point.signal.units),
    xx: points.sum(point => point.added.units * point.added.units),
    xy: points.sum(point => point.added.units * point.signal.units),
    yy: points.sum(point => point.signal.units * point.signal.units),
  }
}

pub spec fn slope(s: Sums) -> Fraction {
  Fraction { top: s.n * s.xy - s.x * s.y, bottom: s.n * s.xx - s.x * s.x }
}

spec fn height_at_zero(s: Sums) -> Fraction {
  minus(Fraction { top: s.y, bottom: s.n }, times(slope(s), Fraction { top: s.x, bottom: s.n }))
}

pub spec fn r_squared(s: Sums) -> Fraction {
  times(slope(s), Fraction { top: s.n * s.xy - s.x * s.y, bottom: s.n * s.yy - s.y * s.y })
}

pub spec fn rises(s: Sums) -> Bool { is_positive(slope(s)) }

pub spec fn fits(s: Sums) -> Bool {
  r_squared(s).bottom > 0 and 100 * r_squared(s).top >= 98 * r_squared(s).bottom
}

pub spec fn mean(blanks: [Signal]) -> Fraction {
  Fraction { top: blanks.sum(blank => blank.units), bottom: blanks.size }
}

pub spec fn variance(blanks: [Signal]) -> Fraction {
  total = blanks.sum(blank => blank.units)
  squares = blanks.sum(blank => blank.units * blank.units)
  Fraction { top: blanks.size * squares - total * total, bottom: blanks.size * (blanks.size - 1) }
}

pub spec fn concentration(blank_mean: Fraction, s: Sums) -> Fraction {
  over(minus(height_at_zero(s), blank_mean), slope(s))
}

// Whether `limit` is 3 standard deviations over the slope, rounded, and at least 1.
pub spec fn is_true_limit(limit: Int, blank_variance: Fraction, s: Sums) -> Bool {
  square = over(times(whole(9), blank_variance), times(slope(s), slope(s)))
  limit >= 1 and (root_rounds_to(square, limit) or (limit == 1 and root_rounds_to(square, 0)))
}

pub spec fn is_true_blank_level(blank_level: Int, blank_mean: Fraction, s: Sums) -> Bool {
  rounds_to(over(blank_mean, slope(s)), blank_level)
}

pub spec fn is_true_r2(r2: Int, s: Sums) -> Bool {
  rounds_to(times(whole(10_000), r_squared(s)), r2)
}

spec fn is_true_quality(quality: Quality, blanks: [Signal], points: [Point]) -> Bool {
  is_true_limit(quality.limit.value(), variance(blanks), sums(points))
    and is_true_blank_level(quality.blank_level.value(), mean(blanks), sums(points))
    and is_true_r2(quality.r2.value(), sums(points))
}

pub spec fn water_mean(points: [Point]) -> Fraction {
  water = points.filter(point => point.added == 0)
  Fraction { top: water.sum(point => point.signal.units), bottom: water.size }
}

pub spec fn is_water_above(blank_mean: Fraction, points: [Point]) -> Bool {
  is_positive(minus(water_mean(points), blank_mean))
}

pub spec fn own_level(mean_of_water: Fraction, blank_mean: Fraction, s: Sums) -> Int {
  rounded(over(minus(mean_of_water, blank_mean), slope(s)))
}

pub spec fn has_three_amounts(points: [Point]) -> Bool {
  (any point in points { point.added == 0 }) and any a in points {
    any b in points { 0 < a.added < b.added }
  }
}

spec fn obstacle(blanks: [Signal], points: [Point]) -> Obstacle? {
  if blanks.size < 3 { return :too_few_blanks }
  if not has_three_amounts(points) { return :too_few_additions }
  if not rises(sums(points)) { return :no_rise }
  if not fits(sums(points)) { return :poor_fit }
  none
}

// The obstacles that come after those, and need the line's limit.
spec fn disagreement(limit: Int, blanks: [Signal], points: [Point]) -> Obstacle? {
  own = own_level(water_mean(points), mean(blanks), sums(points))
  distance = (rounded(concentration(mean(blanks), sums(points))) - own).abs()
  if is_water_above(mean(blanks), points) and distance > limit and 5 * distance > own {
    return :misses_water
  }

  if -own > 2 * limit { return :blanks_above }
  none
}

pub spec fn is_true_outcome(outcome: Outcome, blanks: [Signal], points: [Point]) -> Bool {
  exact = concentration(mean(blanks), sums(points))
  is_water_higher = is_water_above(mean(blanks), points)
  match outcome {
    :not_quantified(given) => if obstacle(blanks, points) is some(first) {
      given == first
    } else {
      any limit: Integer {
        is_true_limit(limit.value(), variance(blanks), sums(points))
          and disagreement(limit.value(), blanks, points) == given
      }
    }
    :found(reported, quality) => obstacle(blanks, points) is none
      and is_true_quality(quality, blanks, points)
      and disagreement(quality.limit.value(), blanks, points) is none
      and rounds_to(exact, reported.value())
      and reported.value() > quality.limit.value()
      and is_water_higher
    :below_limit(quality) => obstacle(blanks, points) is none
      and is_true_quality(quality, blanks, points)
      and disagreement(quality.limit.value(), blanks, points) is none
      and not (rounds_above(exact, quality.limit.value()) and is_water_higher)
  }
}
