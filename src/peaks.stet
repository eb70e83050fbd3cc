// Measures a metal's peak in its window of a scan.
import ./scans { Scan, Sweep, position }
import ./units { Area, Current, Nanoamps, Potential }
import ./windows { Window }

// The peak's top is at `potential`, and its feet are at `low` and `high`.
pub data Peak {
  potential: Potential,
  height: Nanoamps,
  area: Area,
  low: Potential,
  high: Potential,
}

pub type Outcome = peak(Peak) | no_peak | not_measured(Obstacle)
pub type Obstacle = outside_scan | gap | too_few_readings

// A baseline takes a reading at each end, and a peak needs one between them.
const min_readings = 3

pub fn measure(scan: Scan, window: Window) -> Outcome {
  // A peak is made only of data that was fetched.
  claim if result is :peak(peak) {
    is_scanned(scan.sweep, peak.low, peak.high) and not has_gap(scan, peak.low, peak.high)
  }

  // It lies inside its window, and rises above the baseline.
  claim if result is :peak(peak) {
    window.low <= peak.low < peak.potential < peak.high <= window.high
  }

  claim if result is :peak(peak) { peak.height > 0 and peak.area > 0 }

  // These two obstacles are reported exactly when they're there.
  spec is_covered = is_scanned(scan.sweep, window.low, window.high)
  claim (result is :not_measured(:outside_scan)) == not is_covered
  claim (result is :not_measured(:gap)) == (is_covered and has_gap(scan, window.low, window.high))

  sweep = scan.sweep
  if window.low < sweep.start or window.high > sweep.end() { return :not_measured(:outside_scan) }

  // A gap anywhere in the window could hide a taller peak, so all of its readings are needed.
  (first, end) = sweep.indexes_between(window.low, window.high)
  var currents = List<Current>()
  for index in first..end {
    :fetched(current) = scan.readings[index] else return :not_measured(:gap)
    currents.push(current)
  }

  if currents.size < min_readings { return :not_measured(:too_few_readings) }

  heights = subtract_baseline(currents)
  hump = tallest_hump(heights) else return :no_peak

  // This is the trapezoid rule, with both feet on the baseline.
  total = heights[hump.left + 1..hump.right].sum()
  :peak(Peak {
    potential: sweep.potential(first + hump.top),
    height: heights[hump.top],
    area: Area.units(total.units * sweep.step.units),
    low: sweep.potential(first + hump.left),
    high: sweep.potential(first + hump.right),
  })
}

spec fn is_scanned(sweep: Sweep, low: Potential, high: Potential) -> Bool {
  position(sweep, 0) <= low.units and high.units <= position(sweep, sweep.points - 1)
}

pub spec fn has_gap(scan: Scan, low: Potential, high: Potential) -> Bool {
  any index in 0..scan.readings.size {
    low.units <= position(scan.sweep, index) <= high.units and scan.readings[index] is :lost(_)
  }
}

// Returns each current's height above the straight line through the first and the last. The line is
// rounded to the nearest 0.001 nA.
fn subtract_baseline(currents: [Current]) -> List<Nanoamps> {
  require currents.size >= 2
  claim result.size == currents.size and result[0] == 0 and result[result.size - 1] == 0

  last = currents.size - 1
  rise: Nanoamps = currents[last] - currents[0]
  List.filled_by(currents.size, index => {
    risen =
      rise.mul_div(index, last, :half_up) else panic("a part of the rise is no larger than it")
    currents[index] - currents[0] - risen
  })
}

// The indexes of a peak's feet and its top.
data Hump { left: Size, top: Size, right: Size }

// Finds the greatest height, and the nearest reading on each side that isn't above the baseline.
fn tallest_hump(heights: [Nanoamps]) -> Hump? {
  require heights.size > 0 and heights[0] == 0 and heights[heights.size - 1] == 0
  claim (result is none) == heights.all(height => height <= 0)
  claim if result is some(hump) {
    hump.left < hump.top < hump.right < heights.size
      and heights.all(height => height <= heights[hump.top])
      and heights[hump.left] <= 0
      and heights[hump.right] <= 0
      and every index in hump.left + 1..hump.right { heights[index] > 0 }
  }

  var top = 0
  for index, height in heights {
    if height > heights[top] { top = index }
  }

  if heights[top] <= 0 { return none }

  var left = top, right = top
  while heights[left] > 0 { left -= 1 }
  while heights[right] > 0 { right += 1 }
  Hump { left, top, right }
}
