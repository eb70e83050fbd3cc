// Works out a concentration by standard addition. The arithmetic is exact, in whole numbers of any
// size: the sums outgrow an i128, and a line that barely rises gives results that outgrow an Int.
import big { Integer }
import ./plans { Amount }

// A height in nA times its dilution. It has the places of both, so it's never rounded.
pub type Signal = Decimal(6)

pub data Point { added: Amount, signal: Signal }

// `limit` and `blank` count 0.001 µg/L, as a concentration does, and `r2` counts 0.0001.
pub data Quality { limit: Integer, blank: Integer, r2: Integer }

pub type Outcome = found(Integer, Quality) | below_limit(Quality) | not_quantified(Obstacle)

pub table Obstacle  | reason: Str {
  too_few_blanks    | "too few blank scans"
  too_few_additions | "too few additions"
  no_rise           | "the heights don't rise"
  poor_fit          | "the heights don't fit a line"
}

const min_blanks = 3
const min_r2_percent = 98

pub fn quantify(blanks: [Signal], points: [Point]) -> Outcome {
  if blanks.size < min_blanks { return :not_quantified(:too_few_blanks) }
  if not has_enough_additions(points) { return :not_quantified(:too_few_additions) }

  // The line's slope is xy / xx, and r² is xy² / (xx × yy).
  xs = points.map(point => point.added.units)
  ys = points.map(point => point.signal.units)
  xx = covariation(xs, xs)
  xy = covariation(xs, ys)
  yy = covariation(ys, ys)
  if xy.sign() <= 0 { return :not_quantified(:no_rise) }
  if xy.mul(xy).mul_int(100).compare(xx.mul(yy).mul_int(min_r2_percent)) < 0 {
    return :not_quantified(:poor_fit)
  }

  bs = blanks.map(blank => blank.units)
  quality = Quality {
    limit: detection_limit(bs, xy, xx),
    blank: nearest(total(bs).mul(xx), xy.mul_int(bs.size)),
    r2: nearest(xy.mul(xy).mul_int(10_000), xx.mul(yy)),
  }

  // The line passes through the means, so (its height at 0 − the blanks' mean) / slope is
  // (the mean height − the blanks' mean) / slope − the mean addition.
  concentration = nearest(
    mean_excess(ys, bs).mul(xx).sub(total(xs).mul(xy).mul_int(bs.size)),
    xy.mul_int(xs.size).mul_int(bs.size),
  )

  // A bent line can pass above the blanks although the water itself doesn't.
  water = points.filter(point => point.added == 0).map(point => point.signal.units)
  if concentration.compare(quality.limit) > 0 and mean_excess(water, bs).sign() > 0 {
    :found(concentration, quality)
  } else {
    :below_limit(quality)
  }
}

fn has_enough_additions(points: [Point]) -> Bool {
  spiked = points.first_where(point => point.added != 0) else return false
  points.any(point => point.added == 0)
    and points.any(point => point.added != 0 and point.added != spiked.added)
}

// Three of the blanks' standard deviations over the slope, which is xy / xx.
fn detection_limit(blanks: [Int], xy: Integer, xx: Integer) -> Integer {
  limit = nearest_root(
    covariation(blanks, blanks).mul(xx).mul(xx).mul_int(9),
    xy.mul(xy).mul_int(blanks.size).mul_int(blanks.size - 1),
  )

  if limit.is_zero() { Integer.from_int(1) } else { limit }
}

fn total(values: [Int]) -> Integer {
  var sum = Integer.from_int(0)
  for value in values { sum = sum.add_int(value) }
  sum
}

// The covariance of a and b, times the square of their size so that it's whole.
fn covariation(a: [Int], b: [Int]) -> Integer {
  require a.size == b.size

  var products = Integer.from_int(0)
  for index, value in a {
    products = products.add(Integer.from_int(value).mul_int(b[index]))
  }

  products.mul_int(a.size).sub(total(a).mul(total(b)))
}

// How far a's mean is above b's, times both of their sizes so that it's whole.
fn mean_excess(a: [Int], b: [Int]) -> Integer {
  total(a).mul_int(b.size).sub(total(b).mul_int(a.size))
}

fn nearest(numerator: Integer, denominator: Integer) -> Integer {
  numerator.div_rounded(denominator, :half_up) else panic("a line that rises gives no divisor of 0")
}

// The whole number that's nearest to a fraction's square root, with halves up.
fn nearest_root(numerator: Integer, denominator: Integer) -> Integer {
  // Rounding twice the root down keeps all that's needed to tell which side of a half it's on.
  square = numerator.mul_int(4).div_rounded(denominator, :floor)
    else panic("a line that rises gives no divisor of 0")
  nearest(square.magnitude.sqrt().to_integer(), Integer.from_int(2))
}
