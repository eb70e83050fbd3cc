// Describes the outcome for these blanks, and for heights at additions of 0, 1, 2 and so on.
fn outcome(blanks: [Signal], heights: [Signal]) -> Text {
  points = List.filled_by(heights.size, index => Point {
    added: Amount.units(1000 * index),
    signal: heights[index],
  })

  describe(quantify(blanks, points))
}

fn describe(outcome: Outcome) -> Text {
  match outcome {
    :found(concentration, q) => "{concentration}, limit {q.limit}, blank {q.blank_level}, r2 {q.r2}"
    :below_limit(q) => "below limit {q.limit}, blank {q.blank_level}, r2 {q.r2}"
    :not_quantified(obstacle) => obstacle.reason
  }
}

fn points_of(pairs: [(Amount, Signal)]) -> List<Point> {
  pairs.map(((added, signal)) => Point { added, signal })
}

test "the blanks' mean is taken off, and their spread sets the limit" {
  expect outcome([1, 2, 3], [22, 32, 42]) == "2000, limit 300, blank 200, r2 10000"
  expect outcome([0, 0, 3], [11, 14, 17]) == "3333, limit 1732, blank 333, r2 10000"
}

test "each scan is a point of its own, in any order" {
  points = points_of([(2, 42), (0, 21), (1, 32), (0, 23)])
  expect describe(quantify([1, 2, 3], points)) == "2000, limit 300, blank 200, r2 9928"
}

test "a concentration is found only if it's above the limit once both are rounded" {
  expect outcome([1, 2, 3], [5.004999, 15.004999, 25.004999])
    == "below limit 300, blank 200, r2 10000"
  expect outcome([1, 2, 3], [5.005, 15.005, 25.005]) == "301, limit 300, blank 200, r2 10000"
  expect outcome([1, 2, 3], [0, 10, 20]) == "below limit 300, blank 200, r2 10000"
}

test "a limit or a blank's level that's exactly on a half is rounded up" {
  expect outcome([0, 0.005, 0.01], [20, 30, 40]) == "2000, limit 2, blank 1, r2 10000"
  expect outcome([0, 0.004999, 0.009998], [20, 30, 40]) == "2000, limit 1, blank 0, r2 10000"
}

test "identical blanks give a limit of 0.001" {
  expect outcome([5, 5, 5], [5.01, 15.01, 25.01]) == "below limit 1, blank 500, r2 10000"
  expect outcome([5, 5, 5], [5.02, 15.02, 25.02]) == "2, limit 1, blank 500, r2 10000"
}

test "a bent line doesn't find metal in water that reads no higher than the blanks" {
  expect outcome([0, 0, 0], [0, 11, 20]) == "below limit 1, blank 0, r2 9967"
  expect outcome([0, 0, 0], [0.000001, 11, 20]) == "the line misses the water"
}

test "r² is compared with 0.98 before it's rounded" {
  ends = points_of([(0, 15), (0, 17), (2, 29), (2, 31)])
  expect describe(quantify([1, 2, 3], ends + points_of([(1, 23), (1, 23)])))
    == "2000, limit 429, blank 286, r2 9800"
  expect quantify([1, 2, 3], ends + points_of([(1, 22.999999), (1, 23.000001)]))
    == :not_quantified(:poor_fit)
}

test "the first obstacle that applies is given" {
  expect outcome([1, 2], [9, 1]) == "too few blank scans"
  expect outcome([1, 2, 3], [9, 1]) == "too few additions"
  expect outcome([1, 2, 3], []) == "too few additions"
  expect outcome([1, 2, 3], [9, 20, 1]) == "the heights don't rise"
  expect outcome([1, 2, 3], [9, 9, 9]) == "the heights don't rise"
  expect outcome([1, 2, 3], [9, 20, 10]) == "the heights don't fit a line"
}

test "the additions have to be 0 and two other amounts" {
  (a, b, c): (Amount, Amount, Amount) = each((0, 1, 1), (0, 0, 1), (1, 2, 3), (0, 0, 0))
  expect quantify([1, 2, 3], points_of([(a, 10), (b, 20), (c, 30)]))
    == :not_quantified(:too_few_additions)
}

test "the tallest heights on the flattest line are worked out exactly" {
  points = points_of([
    (0, 199_999_999_999.999998),
    (500_000, 199_999_999_999.999999),
    (1_000_000, 200_000_000_000),
  ])

  expect describe(quantify([0, 1, 2], points))
    == "99999999999499999000000000, limit 1500000000000000, blank 500000000000000, r2 10000"
}
