import ./scans { Reading, Sweep }

// The scan starts at -500 mV and rises in steps of 10 mV. A none is a reading that was lost.
fn scan_of(currents: [Current?]) -> Scan {
  readings = currents.map(current => {
    if current is some(value) { Reading.fetched(value) } else { Reading.lost(:missing) }
  })

  Scan { sweep: Sweep { start: -500, step: 10, points: currents.size }, readings }
}

fn measured(currents: [Current?], low: Potential, high: Potential) -> Outcome {
  measure(scan_of(currents), Window { metal: :lead, low, high })
}

test "a triangle is measured the same on a flat, a rising and a falling baseline" {
  triangle = Outcome.peak(Peak { potential: -470, height: 8, area: 160, low: -490, high: -450 })
  expect measured([0, 0, 4, 8, 4, 0, 0], -500, -440) == triangle
  expect measured([100, 110, 124, 138, 144, 150, 160], -500, -440) == triangle
  expect measured([-5, -15, -21, -27, -41, -55, -65], -500, -440) == triangle
}

test "a dip and a second hump aren't part of the peak's area" {
  expect measured([0, -90, 6, 2, -1, 5, 0], -500, -440)
    == :peak(Peak { potential: -480, height: 6, area: 80, low: -490, high: -460 })
}

test "the lower potential wins a tie" {
  expect measured([0, 5, 0, 5, 0], -500, -460) is :peak(Peak { potential: -490, .. })
  expect measured([0, 5, 5, 0], -500, -470) is :peak(Peak { potential: -490, area: 100, .. })
}

test "a line or a dip has no peak" {
  expect measured([1, 2, 3, 4], -500, -470) == :no_peak
  expect measured([0, 0.333, 0.667, 1], -500, -470) == :no_peak
  expect measured([0, -7, -3, 0], -500, -470) == :no_peak
}

test "what lies outside the window doesn't count, even a gap or a taller peak" {
  expect measured([none, 0, 3, 0, 99, 0], -499, -461)
    == :peak(Peak { potential: -480, height: 3, area: 30, low: -490, high: -470 })
}

test "a gap anywhere in the window stops the measurement" {
  var currents: List<Current?> = [0, 0, 9, 0, 0, 0]
  currents[each(0..6)] = none
  expect measured(currents, -500, -450) == :not_measured(:gap)
}

test "a window has to be inside the scan, and to hold three readings" {
  expect measured([0, 9, 0], -500.001, -480) == :not_measured(:outside_scan)
  expect measured([0, 9, 0], -500, -479.999) == :not_measured(:outside_scan)
  expect measured([0, 9, 0], -500, -480.001) == :not_measured(:too_few_readings)
  expect measured([0, 9, 0], -499, -491) == :not_measured(:too_few_readings)
}

test "the widest and tallest peak doesn't overflow" {
  sweep = Sweep { start: -10_000, step: 1, points: 20_001 }
  var readings = List.filled(sweep.points, Reading.fetched(100_000_000))
  readings[0] = :fetched(-100_000_000)
  readings[20_000] = :fetched(-100_000_000)
  expect measure(Scan { sweep, readings }, Window { metal: :lead, low: -10_000, high: 10_000 })
    is :peak(Peak { height: 200_000_000, area: 3_999_800_000_000, .. })
}

// A slow, plain reading of README.md's rules, in floats. The baseline is rounded as it says.
fn model(currents: [Int?], low: Int, high: Int) -> Outcome {
  if low < -500 or high > -500 + 10 * (currents.size - 1) { return :not_measured(:outside_scan) }

  var points = List<(Int, Int)>()
  for index, current in currents {
    potential = -500 + 10 * index
    if potential < low or potential > high { continue }
    points.push((potential, (current else return :not_measured(:gap)) * 1000))
  }

  if points.size < 3 { return :not_measured(:too_few_readings) }

  (x0, y0) = points[0]
  (x1, y1) = points[points.size - 1]
  above = points.map(((x, y)) => {
    risen = (F64((y1 - y0) * (x - x0)) / F64(x1 - x0)).round().to_int() else panic("it's finite")
    (x, y - y0 - risen)
  })

  (top, height) = above.sorted_by(((x, y)) => (-y, x))[0]
  if height <= 0 { return :no_peak }

  feet = above.filter(((_, y)) => y <= 0).map(((x, _)) => x)
  left = feet.filter(x => x < top).max() else panic("the first reading is a foot")
  right = feet.filter(x => x > top).min() else panic("the last reading is a foot")
  outline = above.filter(((x, _)) => left <= x <= right).map(((_, y)) => max(y, 0))
  var area = 0
  for index in 1..outline.size { area += (outline[index - 1] + outline[index]) * 10_000 / 2 }

  :peak(Peak {
    potential: Potential(top),
    height: Nanoamps.units(height),
    area: Area.units(area),
    low: Potential(left),
    high: Potential(right),
  })
}

type Level = Int where -9 <= it <= 9
type Inset = Int where -1 <= it <= 30

test "measuring agrees with the model" (levels: [Level; 12], lost: u8, left: Inset, right: Inset) {
  var currents = List<Int?>()
  for index, level in levels {
    currents.push(if index == lost { none } else { level })
  }

  low = -500 + left
  high = -390 - right
  expect measured(currents.map(c => c.map(n => Current(n))), Potential(low), Potential(high))
    == model(currents, low, high)
}
