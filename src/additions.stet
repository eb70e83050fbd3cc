// Works out a concentration by standard addition. The arithmetic is exact, in whole numbers of any
// size: the sums outgrow an i128, and a line that barely rises gives results that outgrow an Int.
import big { Integer }
import ./addition_rules as rules { Fraction }
import ./plans { Amount }

// A height in nA times its dilution. It has the places of both, so it's never rounded.
pub type Diluted = Decimal(6)

// The limit is the greatest Height times the greatest Dilution.
pub type Signal = Diluted where 0 <= it <= 200_000_000_000

pub data Point { added: Amount, signal: Signal }

// `limit` and `blank` count 0.001 µg/L, as a concentration does, and `r2` counts 0.0001.
pub data Quality { limit: Integer, blank: Integer, r2: Integer }

pub type Outcome = found(Integer, Quality) | below_limit(Quality) | not_quantified(Obstacle)

pub table Obstacle  | reason: Str {
  too_few_blanks    | "too few blank scans"
  too_few_additions | "too few additions"
  no_rise           | "the heights don't rise"
  poor_fit          | "the heights don't fit a line"
  misses_water      | "the line misses the water"
  blanks_above      | "the blanks read above the water"
}

const min_blanks = 3
const min_r2_percent = 98

pub fn quantify(blanks: [Signal], points: [Point]) -> Outcome {
  // A concentration is only reported above its detection limit, from a rising line that fits.
  claim if result is :found(amount, quality) {
    amount.value() > quality.limit.value() >= 1
      and rules.rises(rules.sums(points))
      and rules.fits(rules.sums(points))
  }

  // Metal is never reported in water that gave no peak, whatever the additions read.
  claim if result is :found(_, _) {
    any point in points { point.added == 0 and point.signal > 0 }
  }

  // Whatever the additions read, the answer agrees with what the water itself read.
  spec level = rules.own_level(rules.water_mean(points), rules.mean(blanks), rules.sums(points))
  claim if result is :below_limit(quality) { level.abs() <= 2 * quality.limit.value() }
  claim if result is :found(amount, quality) {
    (amount.value() - level).abs() <= quality.limit.value()
      or 4 * level <= 5 * amount.value() <= 6 * level
  }

  // Every outcome, and every number in it, is the one that README.md's rules give.
  claim rules.is_true_outcome(result, blanks, points)

  if blanks.size < min_blanks { return :not_quantified(:too_few_blanks) }
  if not has_enough_additions(points) { return :not_quantified(:too_few_additions) }

  line = Line(points)
  if line.covariation().sign() <= 0 { return :not_quantified(:no_rise) }
  proof rules.spreads_are_positive(points)
  if not line.fits() { return :not_quantified(:poor_fit) }

  noise = Totals.of_signals(blanks)
  quality = Quality { limit: line.limit(noise), blank: line.level(noise), r2: line.r2() }
  amount = line.concentration(noise)
  proof rules.rounding_is_unique(rules.concentration(noise.mean(), line.sums()), amount.value())

  // r² says little about the line's foot, since large additions outweigh the water in the fit.
  water = Totals.of_water(points)
  is_water_above = water.excess_over(noise).sign() > 0
  own_level = line.own_level(water, noise)
  prove water.count > 0
  prove is_water_above == rules.is_water_above(rules.mean(blanks), points)
  prove own_level.value() == level
  prove if is_water_above { level >= 0 } else { level <= 0 }
  if is_water_above and misses(amount, own_level, quality.limit) {
    return :not_quantified(:misses_water)
  }

  if own_level.compare(quality.limit.mul_int(-2)) < 0 { return :not_quantified(:blanks_above) }

  // A bent line can pass above the blanks although the water itself doesn't.
  if amount.compare(quality.limit) > 0 and is_water_above {
    proof rules.higher_water_has_peak(blanks, points)
    :found(amount, quality)
  } else {
    :below_limit(quality)
  }
}

fn has_enough_additions(points: [Point]) -> Bool {
  claim result == rules.has_three_amounts(points)

  spiked = points.first_where(point => point.added != 0) else return false
  points.any(point => point.added == 0)
    and points.any(point => point.added != 0 and point.added != spiked.added)
}

fn misses(amount: Integer, own_level: Integer, limit: Integer) -> Bool {
  distance = amount.sub(own_level).abs()
  distance.compare(limit) > 0 and distance.mul_int(5).compare(own_level) > 0
}

data Totals { count: Size, sum: Integer, squares: Integer }

fn Totals.new(values: [Int]) -> Totals {
  claim result.count == values.size
    and result.sum.value() == values.sum()
    and result.squares.value() == values.sum(value => value * value)

  var sum = Integer.from_int(0), squares = Integer.from_int(0)
  for value in values {
    sum = sum.add_int(value)
    squares = squares.add(Integer.from_int(value).mul_int(value))
  }

  Totals { count: values.size, sum, squares }
}

fn Totals.of_signals(signals: [Signal]) -> Totals {
  claim result.count == signals.size
    and result.mean() == rules.mean(signals)
    and result.variance() == rules.variance(signals)

  Totals(signals.map(signal => signal.units))
}

fn Totals.of_water(points: [Point]) -> Totals {
  claim result.mean() == rules.water_mean(points)

  Totals(points.filter(point => point.added == 0).map(point => point.signal.units))
}

// The sum of the squared distances from the mean, times the count so that it's whole.
fn Totals.variation(self) -> Integer { @squares.mul_int(@count).sub(@sum.mul(@sum)) }

// How far the mean is above another, times both counts so that it's whole.
fn Totals.excess_over(self, other: Totals) -> Integer {
  @sum.mul_int(other.count).sub(other.sum.mul_int(@count))
}

spec fn Totals.mean(self) -> Fraction { Fraction { top: @sum.value(), bottom: @count } }

spec fn Totals.variance(self) -> Fraction {
  Fraction {
    top: @count * @squares.value() - @sum.value() * @sum.value(),
    bottom: @count * (@count - 1),
  }
}

// The least-squares line of y, the heights, against x, the additions.
data Line { x: Totals, y: Totals, products: Integer } where x.count == y.count

fn Line.new(points: [Point]) -> Line {
  claim result.sums() == rules.sums(points)

  var products = Integer.from_int(0)
  for point in points {
    products = products.add(Integer.from_int(point.added.units).mul_int(point.signal.units))
  }

  Line {
    x: Totals(points.map(point => point.added.units)),
    y: Totals(points.map(point => point.signal.units)),
    products,
  }
}

spec fn Line.sums(self) -> rules.Sums {
  rules.Sums {
    n: @x.count,
    x: @x.sum.value(),
    y: @y.sum.value(),
    xx: @x.squares.value(),
    xy: @products.value(),
    yy: @y.squares.value(),
  }
}

// The slope is this over x's variation.
fn Line.covariation(self) -> Integer { @products.mul_int(@x.count).sub(@x.sum.mul(@y.sum)) }

// Returns r² as a numerator and a denominator.
fn Line.exact_r2(self) -> (Integer, Integer) {
  claim Fraction { top: result.0.value(), bottom: result.1.value() } == rules.r_squared(@sums())

  (@covariation().mul(@covariation()), @x.variation().mul(@y.variation()))
}

fn Line.fits(self) -> Bool {
  claim if rules.r_squared(@sums()).bottom > 0 { result == rules.fits(@sums()) }

  (explained, whole) = @exact_r2()
  explained.mul_int(100).compare(whole.mul_int(min_r2_percent)) >= 0
}

fn Line.r2(self) -> Integer {
  claim if rules.fits(@sums()) { rules.is_true_r2(result.value(), @sums()) }

  (explained, whole) = @exact_r2()
  nearest(explained.mul_int(10_000), whole)
}

fn Line.level(self, blanks: Totals) -> Integer {
  claim if rules.rises(@sums()) and blanks.count > 0 and blanks.sum.value() >= 0 {
    rules.is_true_level(result.value(), blanks.mean(), @sums())
  }

  nearest(blanks.sum.mul(@x.variation()), @covariation().mul_int(blanks.count))
}

// The line passes through the means, so this is (the mean height − the blanks' mean) / slope, less
// the mean addition.
fn Line.concentration(self, blanks: Totals) -> Integer {
  claim if rules.rises(@sums()) and @x.count > 0 and blanks.count > 0 {
    rules.rounds_to(rules.concentration(blanks.mean(), @sums()), result.value())
  }

  divisor = @covariation().mul_int(blanks.count)
  top = @y.excess_over(blanks).mul(@x.variation()).sub(@x.sum.mul(divisor))
  bottom = divisor.mul_int(@x.count)
  amount = nearest(top, bottom)

  spec factor = @x.count * rules.slope(@sums()).bottom
  spec reduced = Fraction { top: top.value(), bottom: bottom.value() }
  prove rules.concentration(blanks.mean(), @sums())
    == Fraction { top: factor * reduced.top, bottom: factor * reduced.bottom }
  proof rules.factor_cancels(reduced, factor, amount.value())
  amount
}

// What the water's own heights come to, using nothing of the line but its slope.
fn Line.own_level(self, water: Totals, blanks: Totals) -> Integer {
  claim if rules.rises(@sums()) and water.count > 0 and blanks.count > 0 {
    result.value() == rules.own_level(water.mean(), blanks.mean(), @sums())
  }

  top = water.excess_over(blanks).mul(@x.variation())
  bottom = @covariation().mul_int(water.count).mul_int(blanks.count)
  level = nearest(top, bottom)
  proof rules.rounding_is_unique(
    Fraction { top: top.value(), bottom: bottom.value() },
    level.value(),
  )
  level
}

fn Line.limit(self, blanks: Totals) -> Integer {
  claim if rules.rises(@sums()) and blanks.count > 1 {
    rules.is_true_limit(result.value(), blanks.variance(), @sums())
  }

  limit = nearest_root(
    blanks.variation().mul(@x.variation()).mul(@x.variation()).mul_int(9),
    @covariation().mul(@covariation()).mul_int(blanks.count).mul_int(blanks.count - 1),
  )

  if limit.is_zero() { Integer.from_int(1) } else { limit }
}

// The whole number that's nearest to a fraction, with halves up.
fn nearest(top: Integer, bottom: Integer) -> Integer {
  claim if bottom.value() > 0 {
    rules.rounds_to(Fraction { top: top.value(), bottom: bottom.value() }, result.value())
  }

  floor(top.mul_int(2).add(bottom), bottom.mul_int(2))
}

// The whole number that's nearest to a fraction's square root, with halves up.
fn nearest_root(top: Integer, bottom: Integer) -> Integer {
  claim if bottom.value() > 0 {
    rules.root_rounds_to(Fraction { top: top.value(), bottom: bottom.value() }, result.value())
  }

  // Twice the root, rounded down, is enough to tell which side of a half the root is on.
  square = floor(top.mul_int(4), bottom)
  twice = floor_root(square)
  root = nearest(twice, Integer.from_int(2))
  proof rules.half_of_root(
    Fraction { top: top.value(), bottom: bottom.value() },
    square.value(),
    twice.value(),
    root.value(),
  )
  root
}

fn floor(top: Integer, bottom: Integer) -> Integer {
  claim if bottom.value() > 0 {
    result.value() * bottom.value() <= top.value() < (result.value() + 1) * bottom.value()
  }

  division = top.div_rem_floor(bottom) else panic("a line that rises gives no divisor of 0")
  division.quotient
}

// The library's square root isn't proved, so its answer is checked.
fn floor_root(square: Integer) -> Integer {
  claim result.value() >= 0
  claim result.value() * result.value()
    <= square.value()
    < (result.value() + 1) * (result.value() + 1)

  root = square.magnitude.sqrt().to_integer()
  next = root.add_int(1)
  if root.mul(root).compare(square) > 0 or next.mul(next).compare(square) <= 0 {
    panic("the square root is wrong")
  }

  root
}
