// Works out a concentration by standard addition. The arithmetic is exact, in whole numbers of any
// size: the sums outgrow an i128, and a line that barely rises gives results that outgrow an Int.
import big { Integer }
import ./addition_rules as rules { Fraction }
import ./plans { Amount }

// A height in nA times its dilution. It has the places of both, so it's never rounded.
pub type Diluted = Decimal(6)

// The limit is the greatest Height times the greatest Dilution.
pub type Signal = Diluted where 0 <= it <= 200_000_000_000

pub data Point { added: Amount, signal: Signal }

// `limit` and `blank_level` count 0.001 µg/L, as a concentration does, and `r2` counts 0.0001.
pub data Quality { limit: Integer, blank_level: Integer, r2: Integer }

pub type Outcome = found(Integer, Quality) | below_limit(Quality) | not_quantified(Obstacle)

pub table Obstacle  | reason: Str {
  too_few_blanks    | "too few blank scans"
  too_few_additions | "too few additions"
  no_rise           | "the heights don't rise"
  poor_fit          | "the heights don't fit a line"
  misses_water      | "the line misses the water"
  blanks_above      | "the blanks read above the water"
}

const min_blanks = 3
const min_r2_percent = 98

// The detection limit is this many of the blanks' standard deviations.
const limit_deviations = 3

// A concentration may differ from the water's own level by this much of it, or else by the limit.
const max_miss_percent = 20

// The water's own level may be this many detection limits below 0.
const max_limits_below_zero = 2

pub fn quantify(blanks: [Signal], points: [Point]) -> Outcome {
  // A concentration is only reported above its detection limit, from a rising line that fits.
  claim if result is :found(concentration, quality) {
    concentration.value() > quality.limit.value() >= 1
      and rules.rises(rules.sums(points))
      and rules.fits(rules.sums(points))
  }

  // Metal is never reported in water that gave no peak, whatever the additions read.
  claim if result is :found(_, _) {
    any point in points { point.added == 0 and point.signal > 0 }
  }

  // Whatever the additions read, the answer agrees with what the water itself read.
  spec own_level = rules.own_level(rules.water_mean(points), rules.mean(blanks), rules.sums(points))
  claim if result is :below_limit(quality) { own_level.abs() <= 2 * quality.limit.value() }
  claim if result is :found(concentration, quality) {
    (concentration.value() - own_level).abs() <= quality.limit.value()
      or 4 * own_level <= 5 * concentration.value() <= 6 * own_level
  }

  // Every outcome, and every number in it, is the one that README.md's rules give.
  claim rules.is_true_outcome(result, blanks, points)

  if blanks.size < min_blanks { return :not_quantified(:too_few_blanks) }
  if not has_enough_additions(points) { return :not_quantified(:too_few_additions) }

  line = Line(points)
  if line.covariation().sign() <= 0 { return :not_quantified(:no_rise) }
  proof rules.spreads_are_positive(points)
  if not line.fits() { return :not_quantified(:poor_fit) }

  blank_totals = Totals.of_signals(blanks)
  concentration = line.concentration(blank_totals)
  quality = Quality {
    limit: line.limit(blank_totals),
    blank_level: line.blank_level(blank_totals),
    r2: line.r2(),
  }

  water = Water(points, blank_totals, line)
  if water.objection(concentration, quality.limit) is some(obstacle) {
    return :not_quantified(obstacle)
  }

  // A bent line can pass above the blanks although the water itself doesn't.
  if concentration.compare(quality.limit) > 0 and water.is_above_blanks {
    proof rules.higher_water_has_peak(blanks, points)
    :found(concentration, quality)
  } else {
    :below_limit(quality)
  }
}

fn has_enough_additions(points: [Point]) -> Bool {
  claim result == rules.has_three_amounts(points)

  first_addition = points.first_where(point => point.added != 0) else return false
  points.any(point => point.added == 0)
    and points.any(point => point.added != 0 and point.added != first_addition.added)
}

// What the water read with nothing added. The line is checked against this, since large additions
// outweigh the water in the fit, and so r² says little about the line's foot.
data Water { is_above_blanks: Bool, own_level: Integer }

fn Water.new(points: [Point], blanks: Totals, line: Line) -> Water {
  claim if rules.has_three_amounts(points) and rules.rises(line.sums()) and blanks.count > 0 {
    result.is_above_blanks == rules.is_water_above(blanks.mean(), points)
      and result.own_level.value()
        == rules.own_level(rules.water_mean(points), blanks.mean(), line.sums())
      and if result.is_above_blanks {
        result.own_level.value() >= 0
      } else {
        result.own_level.value() <= 0
      }
  }

  totals = Totals.of_water(points)
  prove if rules.has_three_amounts(points) { totals.count > 0 }
  Water {
    is_above_blanks: totals.excess_over(blanks).sign() > 0,
    own_level: line.own_level(totals, blanks),
  }
}

// Returns the first reason that the water's own reading gives to doubt a concentration.
fn Water.objection(self, concentration: Integer, limit: Integer) -> Obstacle? {
  miss = concentration.sub(@own_level).abs()
  is_missed =
    miss.compare(limit) > 0 and miss.mul_int(100).compare(@own_level.mul_int(max_miss_percent)) > 0
  if @is_above_blanks and is_missed { return :misses_water }
  if @own_level.compare(limit.mul_int(-max_limits_below_zero)) < 0 { return :blanks_above }
  none
}

data Totals { count: Size, sum: Integer, squares: Integer }

fn Totals.new(values: [Int]) -> Totals {
  claim result.count == values.size
    and result.sum.value() == values.sum()
    and result.squares.value() == values.sum(value => value * value)

  var sum = Integer.from_int(0), squares = Integer.from_int(0)
  for value in values {
    sum = sum.add_int(value)
    squares = squares.add(Integer.from_int(value).mul_int(value))
  }

  Totals { count: values.size, sum, squares }
}

fn Totals.of_signals(signals: [Signal]) -> Totals {
  claim result.count == signals.size
    and result.mean() == rules.mean(signals)
    and result.variance() == rules.variance(signals)

  Totals(signals.map(signal => signal.units))
}

fn Totals.of_water(points: [Point]) -> Totals {
  claim result.mean() == rules.water_mean(points)

  Totals(points.filter(point => point.added == 0).map(point => point.signal.units))
}

// The sum of the squared distances from the mean, times the count so that it's whole.
fn Totals.variation(self) -> Integer { @squares.mul_int(@count).sub(@sum.mul(@sum)) }

// How far the mean is above another, times both counts so that it's whole.
fn Totals.excess_over(self, other: Totals) -> Integer {
  @sum.mul_int(other.count).sub(other.sum.mul_int(@count))
}

spec fn Totals.mean(self) -> Fraction { Fraction { top: @sum.value(), bottom: @count } }

spec fn Totals.variance(self) -> Fraction {
  Fraction {
    top: @count * @squares.value() - @sum.value() * @sum.value(),
    bottom: @count * (@count - 1),
  }
}

// The least-squares line of y, the heights, against x, the additions.
data Line { x: Totals, y: Totals, products: Integer } where x.count == y.count

fn Line.new(points: [Point]) -> Line {
  claim result.sums() == rules.sums(points)

  var products = Integer.from_int(0)
  for point in points {
    products = products.add(Integer.from_int(point.added.units).mul_int(point.signal.units))
  }

  Line {
    x: Totals(points.map(point => point.added.units)),
    y: Totals(points.map(point => point.signal.units)),
    products,
  }
}

spec fn Line.sums(self) -> rules.Sums {
  rules.Sums {
    n: @x.count,
    x: @x.sum.value(),
    y: @y.sum.value(),
    xx: @x.squares.value(),
    xy: @products.value(),
    yy: @y.squares.value(),
  }
}

// The slope is this over x's variation.
fn Line.covariation(self) -> Integer { @products.mul_int(@x.count).sub(@x.sum.mul(@y.sum)) }

// Returns r² as a numerator and a denominator.
fn Line.exact_r2(self) -> (Integer, Integer) {
  claim Fraction { top: result.0.value(), bottom: result.1.value() } == rules.r_squared(@sums())

  (@covariation().mul(@covariation()), @x.variation().mul(@y.variation()))
}

fn Line.fits(self) -> Bool {
  claim if rules.r_squared(@sums()).bottom > 0 { result == rules.fits(@sums()) }

  (explained, whole) = @exact_r2()
  explained.mul_int(100).compare(whole.mul_int(min_r2_percent)) >= 0
}

fn Line.r2(self) -> Integer {
  claim if rules.fits(@sums()) { rules.is_true_r2(result.value(), @sums()) }

  (explained, whole) = @exact_r2()
  nearest(explained.mul_int(10_000), whole)
}

fn Line.blank_level(self, blanks: Totals) -> Integer {
  claim if rules.rises(@sums()) and blanks.count > 0 and blanks.sum.value() >= 0 {
    rules.is_true_blank_level(result.value(), blanks.mean(), @sums())
  }

  nearest(blanks.sum.mul(@x.variation()), @covariation().mul_int(blanks.count))
}

// The line passes through the means, so this is (the mean height − the blanks' mean) / slope, less
// the mean addition.
fn Line.concentration(self, blanks: Totals) -> Integer {
  claim if rules.rises(@sums()) and @x.count > 0 and blanks.count > 0 {
    exact = rules.concentration(blanks.mean(), @sums())
    rules.rounds_to(exact, result.value()) and result.value() == rules.rounded(exact)
  }

  divisor = @covariation().mul_int(blanks.count)
  top = @y.excess_over(blanks).mul(@x.variation()).sub(@x.sum.mul(divisor))
  bottom = divisor.mul_int(@x.count)
  concentration = nearest(top, bottom)

  spec factor = @x.count * rules.slope(@sums()).bottom
  spec reduced = Fraction { top: top.value(), bottom: bottom.value() }
  prove rules.concentration(blanks.mean(), @sums())
    == Fraction { top: factor * reduced.top, bottom: factor * reduced.bottom }
  proof rules.factor_cancels(reduced, factor, concentration.value())
  proof rules.rounding_is_unique(rules.concentration(blanks.mean(), @sums()), concentration.value())
  concentration
}

// What the water's own heights come to, using nothing of the line but its slope.
fn Line.own_level(self, water: Totals, blanks: Totals) -> Integer {
  claim if rules.rises(@sums()) and water.count > 0 and blanks.count > 0 {
    result.value() == rules.own_level(water.mean(), blanks.mean(), @sums())
  }

  top = water.excess_over(blanks).mul(@x.variation())
  bottom = @covariation().mul_int(water.count).mul_int(blanks.count)
  own_level = nearest(top, bottom)
  proof rules.rounding_is_unique(
    Fraction { top: top.value(), bottom: bottom.value() },
    own_level.value(),
  )
  own_level
}

fn Line.limit(self, blanks: Totals) -> Integer {
  claim if rules.rises(@sums()) and blanks.count > 1 {
    rules.is_true_limit(result.value(), blanks.variance(), @sums())
  }

  limit = nearest_root(
    blanks.variation()
      .mul(@x.variation())
      .mul(@x.variation())
      .mul_int(limit_deviations * limit_deviations),
    @covariation().mul(@covariation()).mul_int(blanks.count).mul_int(blanks.count - 1),
  )

  if limit.is_zero() { Integer.from_int(1) } else { limit }
}

// The whole number that's nearest to a fraction, with halves up.
fn nearest(top: Integer, bottom: Integer) -> Integer {
  claim if bottom.value() > 0 {
    rules.rounds_to(Fraction { top: top.value(), bottom: bottom.value() }, result.value())
  }

  floor(top.mul_int(2).add(bottom), bottom.mul_int(2))
}

// The whole number that's nearest to a fraction's square root, with halves up.
fn nearest_root(top: Integer, bottom: Integer) -> Integer {
  claim if bottom.value() > 0 {
    rules.root_rounds_to(Fraction { top: top.value(), bottom: bottom.value() }, result.value())
  }

  // Twice the root, rounded down, is enough to tell which side of a half the root is on.
  square = floor(top.mul_int(4), bottom)
  twice = floor_root(square)
  root = nearest(twice, Integer.from_int(2))
  proof rules.half_of_root(
    Fraction { top: top.value(), bottom: bottom.value() },
    square.value(),
    twice.value(),
    root.value(),
  )
  root
}

fn floor(top: Integer, bottom: Integer) -> Integer {
  claim if bottom.value() > 0 {
    result.value() * bottom.value() <= top.value() < (result.value() + 1) * bottom.value()
  }

  division = top.div_rem_floor(bottom) else panic("a line that rises gives no divisor of 0")
  division.quotient
}

// The library's square root isn't proved, so its answer is checked.
fn floor_root(square: Integer) -> Integer {
  claim result.value() >= 0
  claim result.value() * result.value()
    <= square.value()
    < (result.value() + 1) * (result.value() + 1)

  root = square.magnitude.sqrt().to_integer()
  next = root.add_int(1)
  if root.mul(root).compare(square) > 0 or next.mul(next).compare(square) <= 0 {
    panic("the square root is wrong")
  }

  root
}
