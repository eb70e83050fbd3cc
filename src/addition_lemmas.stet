// The algebra that the proofs in additions.stet need.
part of addition_rules

// A line through different amounts has a slope, and if that's above 0, it has an r² too.
pub proof fn spreads_are_positive(points: [Point]) {
  require has_three_amounts(points) and slope(sums(points)).top > 0
  claim rises(sums(points)) and r_squared(sums(points)).bottom > 0

  spec s = sums(points)
  xs = points.map(point => point.added.units)
  ys = points.map(point => point.signal.units)
  variation_is_positive(xs)
  variation_is_positive(ys)
  prove any x in xs { x != xs[0] }
  prove s.n * s.xx - s.x * s.x > 0
  if every y in ys { y == ys[0] } {
    prove every point in points { point.signal.units == ys[0] }
    flat_points(points, ys[0])
  }

  prove s.n * s.yy - s.y * s.y > 0
}

proof fn flat_points(points: [Point], height: Int) {
  require every point in points { point.signal.units == height }
  claim sums(points).y == points.size * height and sums(points).xy == sums(points).x * height

  if points.size > 0 { flat_points(points[..points.size - 1], height) }
}

spec fn variation(values: [Int]) -> Int {
  values.size * values.sum(value => value * value) - values.sum() * values.sum()
}

// Each new value adds its squared distances from the others.
proof fn variation_is_positive(values: [Int]) {
  claim variation(values) >= 0
  claim if any value in values { value != values[0] } { variation(values) > 0 }

  if values.size > 0 {
    rest = values[..values.size - 1]
    variation_is_positive(rest)
    distances_are_positive(rest, values[values.size - 1])
  }
}

spec fn squared_distances(values: [Int], from: Int) -> Int {
  values.sum(value => value * value) - 2 * from * values.sum() + values.size * from * from
}

proof fn distances_are_positive(values: [Int], from: Int) {
  claim squared_distances(values, from) >= 0
  claim if any value in values { value != from } { squared_distances(values, from) > 0 }

  if values.size > 0 {
    rest = values[..values.size - 1]
    distance = values[values.size - 1] - from
    distances_are_positive(rest, from)
    prove squared_distances(values, from) == squared_distances(rest, from) + distance * distance
  }
}

pub proof fn higher_water_has_peak(blanks: [Signal], points: [Point]) {
  require is_water_above(mean(blanks), points)
  claim any point in points { point.added == 0 and point.signal > 0 }

  water = points.filter(point => point.added == 0)
  prove water.sum(point => point.signal.units) > 0
}

pub proof fn rounding_is_unique(a: Fraction, n: Int) {
  claim if rounds_to(a, n) { rounded(a) == n }
}

pub proof fn factor_cancels(a: Fraction, factor: Int, n: Int) {
  claim if factor > 0 and rounds_to(a, n) {
    rounds_to(Fraction { top: factor * a.top, bottom: factor * a.bottom }, n)
  }
}

// `square` is 4a rounded down, and `twice` is its root rounded down.
pub proof fn half_of_root(a: Fraction, square: Int, twice: Int, n: Int) {
  require twice >= 0 and twice * twice <= square < (twice + 1) * (twice + 1)
  require 2 * n - 1 <= twice <= 2 * n
  claim if a.bottom > 0 and square * a.bottom <= 4 * a.top < (square + 1) * a.bottom {
    root_rounds_to(a, n)
  }
}
