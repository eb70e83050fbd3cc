import ./scans { Reading, Sweep, scan_of }
import ./units { Millivolts }

fn measured(
  currents: [Current?],
  low: Potential,
  high: Potential,
  dip_limit: DipLimit = 3,
  spike_limit: SpikeLimit? = none,
) -> Outcome {
  measure(scan_of(currents), Window { metal: :lead, low, high }, dip_limit, spike_limit)
}

// No dip is deeper than this.
const any_dip: DipLimit = 200_000_000

test "a triangle is measured the same on a flat, a rising and a falling baseline" {
  triangle = Outcome.peak(Peak { potential: -470, height: 8, area: 160, low: -490, high: -450 })
  expect measured([0, 0, 4, 8, 4, 0, 0], -500, -440) == triangle
  expect measured([100, 110, 124, 138, 144, 150, 160], -500, -440) == triangle
  expect measured([-5, -15, -21, -27, -41, -55, -65], -500, -440) == triangle
}

test "a dip and a second hump aren't part of the peak's area" {
  expect measured([0, -90, 6, 2, -1, 5, 0], -500, -440, any_dip)
    == :peak(Peak { potential: -480, height: 6, area: 80, low: -490, high: -460 })
}

test "the lower potential wins a tie" {
  expect measured([0, 5, 0, 5, 0], -500, -460) is :peak(Peak { potential: -490, .. })
  expect measured([0, 5, 5, 0], -500, -470) is :peak(Peak { potential: -490, area: 100, .. })
}

test "a line or a dip has no peak" {
  expect measured([1, 2, 3, 4], -500, -470) == :no_peak
  expect measured([0, 0.333, 0.667, 1], -500, -470) == :no_peak
  expect measured([0, -7, -3, 0], -500, -470, any_dip) == :no_peak
}

test "what lies outside the window doesn't count, even a gap or a taller peak" {
  expect measured([none, 0, 3, 0, 99, 0], -499, -461)
    == :peak(Peak { potential: -480, height: 3, area: 30, low: -490, high: -470 })
}

test "a gap anywhere in the window stops the measurement" {
  var currents: List<Current?> = [0, 0, 9, 0, 0, 0]
  currents[each(0..6)] = none
  expect measured(currents, -500, -450) == :not_measured(:gap)
}

test "a window has to be inside the scan, and to hold three readings" {
  expect measured([0, 9, 0], -500.001, -480) == :not_measured(:outside_scan)
  expect measured([0, 9, 0], -500, -479.999) == :not_measured(:outside_scan)
  expect measured([0, 9, 0], -500, -480.001) == :not_measured(:too_few_readings)
  expect measured([0, 9, 0], -499, -491) == :not_measured(:too_few_readings)
}

test "the widest and tallest peak doesn't overflow" {
  sweep = Sweep { start: -10_000, step: 1, points: 20_001 }
  var readings = List.filled(sweep.points, Reading.fetched(100_000_000))
  readings[0] = :fetched(-100_000_000)
  readings[20_000] = :fetched(-100_000_000)
  expect measure(
    Scan { sweep, readings },
    Window { metal: :lead, low: -10_000, high: 10_000 },
    0,
    none,
  ) is :peak(Peak { height: 200_000_000, area: 3_999_800_000_000, .. })
}

test "a baseline that's halfway between two values is rounded toward its last reading" {
  expect measured([0, 1, 0.001], -500, -480) is :peak(Peak { height: 0.999, .. })
  expect measured([0.001, 1, 0], -500, -480) is :peak(Peak { height: 1, .. })
}

test "a dip may equal the limit, but not pass it" {
  expect measured([0, -3, 0, 10, 0], -500, -460) is :peak(Peak { height: 10, area: 100, .. })
  expect measured([0, -3.001, 0, 10, 0], -500, -460) == :not_measured(:dip(3.001))
  expect measured([0, -3, 0], -500, -480) == :no_peak
  expect measured([0, -3.001, 0], -500, -480) == :not_measured(:dip(3.001))
  expect measured([0, 0, 0], -500, -480, dip_limit: 0) == :no_peak
  expect measured([0, -0.001, 0], -500, -480, dip_limit: 0) == :not_measured(:dip(0.001))
}

test "a dip may equal a twentieth of the peak's height, but not pass it" {
  expect measured([0, -5, 0, 100, 0], -500, -460) is :peak(Peak { height: 100, .. })
  expect measured([0, -5, 0, 99.999, 0], -500, -460) == :not_measured(:dip(5))
}

test "a dip is measured from the rounded baseline, and only inside the window" {
  expect measured([0, 0.333, 0.667, 1], -500, -470, dip_limit: 0) == :no_peak
  expect measured([0, 0, 0.001], -500, -480, dip_limit: 0) == :not_measured(:dip(0.001))
  expect measured([-99, 0, 9, 0, -99], -490, -470) is :peak(Peak { height: 9, .. })
}

test "the other obstacles come before a dip" {
  expect measured([0, -90, 0, 0], -500, -469) == :not_measured(:outside_scan)
  expect measured([0, -90, none, 0], -500, -470) == :not_measured(:gap)
}

test "a doubtful end is the last obstacle, and only counts if there's a spike limit" {
  expect measured([-40, 0, 0, 0], -500, -470) is :peak(_)
  expect measured([-40, 0, 0, 0], -500, -470, spike_limit: 5) == :not_measured(:doubtful_end)
  expect measured([-40, 0, -90, 0], -500, -470, spike_limit: 5) is :not_measured(:dip(_))
  expect measured([-40, 0, 0, 0], -500, -490, spike_limit: 5) == :not_measured(:too_few_readings)
  expect measured([-40, 0, none, 0], -500, -470, spike_limit: 5) == :not_measured(:gap)
  expect measured([-40, 0, 0, 0], -500, -469, spike_limit: 5) == :not_measured(:outside_scan)
}

test "the deepest dip doesn't overflow" {
  currents: List<Current?> = [100_000_000, -100_000_000, 100_000_000]
  expect measured(currents, -500, -480, 199_999_999.999) == :not_measured(:dip(200_000_000))
  expect measured(currents, -500, -480, any_dip) == :no_peak
}

// A slow, plain reading of README.md's rules, in thousandths of a mV and of a nA.
fn model(sweep: Sweep, currents: [Current?], window: Window, dip_limit: DipLimit) -> Outcome {
  (low, high) = (window.low.units, window.high.units)
  potentials = List.filled_by(currents.size, index => sweep.start.units + sweep.step.units * index)
  if potentials.all(x => x > low) or potentials.all(x => x < high) {
    return :not_measured(:outside_scan)
  }

  var points = List<(Int, Int)>()
  for index, potential in potentials {
    if potential < low or potential > high { continue }
    points.push((potential, (currents[index] else return :not_measured(:gap)).units))
  }

  if points.size < 3 { return :not_measured(:too_few_readings) }

  (x0, y0) = points[0]
  (x1, y1) = points[points.size - 1]
  above = points.map(((x, y)) => (x, y - y0 - rounded((y1 - y0) * (x - x0), x1 - x0)))

  (top, height) = above.sorted_by(((x, y)) => (-y, x))[0]
  dip = above.map(((_, y)) => max(-y, 0)).max() else panic("there are three readings")
  if dip > dip_limit.units and 20 * dip > max(height, 0) {
    return :not_measured(:dip(Nanoamps.units(dip)))
  }

  if height <= 0 { return :no_peak }

  feet = above.filter(((_, y)) => y <= 0).map(((x, _)) => x)
  left = feet.filter(x => x < top).max() else panic("the first reading is a foot")
  right = feet.filter(x => x > top).min() else panic("the last reading is a foot")
  outline = above.filter(((x, _)) => left <= x <= right).map(((x, y)) => (x, max(y, 0)))
  var twice_area = 0
  for index in 1..outline.size {
    (from, to) = (outline[index - 1], outline[index])
    twice_area += (from.1 + to.1) * (to.0 - from.0)
  }

  :peak(Peak {
    potential: Millivolts.units(top),
    height: Nanoamps.units(height),
    area: Area.units(twice_area / 2),
    low: Millivolts.units(left),
    high: Millivolts.units(right),
  })
}

fn rounded(numerator: Int, denominator: Int) -> Int {
  is_half_or_more = 2 * (numerator % denominator).abs() >= denominator
  numerator / denominator + if is_half_or_more { numerator.sign() } else { 0 }
}

fn expect_agreement(sweep: Sweep, currents: [Current?], low: Potential, high: Potential) {
  window = Window { metal: :lead, low, high }
  scan = scan_of(currents, sweep.start, sweep.step)

  // Most drawn scans dip, so it takes the highest limit to have their peaks compared too.
  for dip_limit in [DipLimit(0), 3, any_dip] {
    expect measure(scan, window, dip_limit, none) == model(sweep, currents, window, dip_limit)
  }
}

type Level = Int where -9 <= it <= 9
type Inset = Int where -1 <= it <= 30

test "measuring agrees with the model" (levels: [Level; 12], lost: u8, left: Inset, right: Inset) {
  var currents = List<Current?>()
  for index, level in levels {
    currents.push(if index == lost { none } else { Current(level) })
  }

  sweep = Sweep { start: -500, step: 10, points: 12 }
  expect_agreement(sweep, currents, Potential(-500 + left), Potential(-390 - right))
}

type Start = Millivolts where -9000 <= it <= 0
type AnyStep = Millivolts where 0 < it <= 500
type Count = Int where 6 <= it <= 20

// A window's end, in quarters of a step inside the scan's, and then moved by the least amount.
data End { quarters: Quarters, nudge: Nudge }
type Quarters = Int where 0 <= it <= 5
type Nudge = Int where -1 <= it <= 1

fn End.inset(self, step: Millivolts) -> Millivolts {
  Millivolts.units(step.units * @quarters / 4 + @nudge)
}

test "measuring agrees with the model on any sweep" (
  start: Start,
  step: AnyStep,
  points: Count,
  values: [Current; 20],
  lost: u8,
  left: End,
  right: End,
) {
  currents = List.filled_by(points, index => if index == lost { none } else { some(values[index]) })
  sweep = Sweep { start, step, points }
  expect_agreement(sweep, currents, start + left.inset(step), sweep.end() - right.inset(step))
}

test "measuring agrees with the model on every small scan with a fractional step" {
  sweep = Sweep { start: -1.001, step: each(0.001, 0.333, 2.441), points: 5 }
  for code in 0..4.pow(5) {
    currents =
      List.filled_by(5, index => some(Current(Nanoamps.units(code / 4.pow(index) % 4 - 1))))
    expect_agreement(sweep, currents, sweep.start, sweep.end())
  }
}

// A scan from -1300 to 100 mV in steps of 2 mV.
fn scan_by(current_at: fn(F64) -> F64) -> Scan {
  sweep = Sweep { start: -1300, step: 2, points: 701 }
  readings = List.filled_by(sweep.points, index => {
    current = Nanoamps.from_float(current_at(F64(sweep.potential(index))), :half_even)
    Reading.fetched(current else panic("the curve is finite"))
  })

  Scan { sweep, readings }
}

// A bell curve of height 1, with σ = 20 mV.
fn bell(mv: F64, top_mv: Int) -> F64 { (-((mv - F64(top_mv)) / 20.0).powi(2) / 2.0).exp() }

const lead_window = Window { metal: :lead, low: -555, high: -320 }

test "a peak that has drifted over its window's edge isn't measured" {
  top_mv = each(-520, -550, -558)
  expect measure(scan_by(mv => 120.0 * bell(mv, top_mv)), lead_window, 3, none) is :not_measured(_)
}

test "a peak on a curved background isn't measured" {
  scan = scan_by(mv => 20.0 * bell(mv, -1050) + 16.0 * ((mv + 1050.0) / 150.0).powi(2))
  expect measure(scan, Window { metal: :zinc, low: -1200, high: -900 }, 3, none) is :not_measured(_)
}

// This is about the harm, and knows nothing of dips.
test "wherever a tall peak lies in its window, it reads nearly right or isn't measured" {
  (height, slope) = (each(60.0, 120.0, 5000.0), each(-0.3, 0.0, 0.1))
  for top_mv in -555..=-320 {
    match measure(scan_by(mv => height * bell(mv, top_mv) + slope * mv), lead_window, 3, none) {
      :peak(peak) => { expect 0.9 * height <= F64(peak.height) <= height + 0.001 }
      outcome => {
        expect outcome is :not_measured(_) and not (-500 <= top_mv <= -375)
      }
    }
  }
}
