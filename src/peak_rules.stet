// README.md's rules for measuring a peak, as claims state them. They're in whole units, and share
// no code with peaks.stet, so that one slip can't change both.
import ./peaks { Peak }
import ./scans { Scan, Sweep, position }
import ./units { Potential }
import ./windows { Window }

pub spec fn is_scanned(sweep: Sweep, low: Potential, high: Potential) -> Bool {
  position(sweep, 0) <= low.units and high.units <= position(sweep, sweep.points - 1)
}

pub spec fn has_gap(scan: Scan, low: Potential, high: Potential) -> Bool {
  any index in 0..scan.readings.size {
    low.units <= position(scan.sweep, index) <= high.units and scan.readings[index] is :lost(_)
  }
}

pub spec fn first_inside(sweep: Sweep, window: Window) -> Int {
  claim position(sweep, result - 1) < window.low.units <= position(sweep, result)

  index_at(sweep, window.low.units - 1) + 1
}

pub spec fn last_inside(sweep: Sweep, window: Window) -> Int { index_at(sweep, window.high.units) }

// The index of the last step that's at or below a potential.
spec fn index_at(sweep: Sweep, potential: Int) -> Int {
  claim position(sweep, result) <= potential < position(sweep, result + 1)

  (potential - sweep.start.units).floor_div(sweep.step.units)
}

pub spec fn has_baseline(scan: Scan, window: Window) -> Bool {
  is_scanned(scan.sweep, window.low, window.high)
    and not has_gap(scan, window.low, window.high)
    and last_inside(scan.sweep, window) - first_inside(scan.sweep, window) + 1 >= 3
}

// The rules below only apply to a window that has a baseline, so none of them depends on this 0.
pub spec fn current_at(scan: Scan, index: Int) -> Int {
  if scan.readings.get(index) is some(:fetched(current)) { current.units } else { 0 }
}

// The whole number that's nearest to a fraction. A tie goes away from 0.
pub spec fn nearest(numerator: Int, denominator: Int) -> Int {
  claim if denominator > 0 { 2 * (result * denominator - numerator).abs() <= denominator }

  if denominator <= 0 { return 0 }
  size = (2 * numerator.abs() + denominator) / (2 * denominator)
  if numerator < 0 { -size } else { size }
}

// How far a reading is above the straight line through the window's first and last readings.
pub spec fn height_at(scan: Scan, window: Window, index: Int) -> Int {
  first = first_inside(scan.sweep, window)
  last = last_inside(scan.sweep, window)
  rise = current_at(scan, last) - current_at(scan, first)
  baseline = current_at(scan, first) + nearest(rise * (index - first), last - first)
  current_at(scan, index) - baseline
}

// Whether `dip` is how far the window's lowest reading lies below the baseline.
pub spec fn is_true_dip(scan: Scan, window: Window, dip: Int) -> Bool {
  first = first_inside(scan.sweep, window)
  last = last_inside(scan.sweep, window)
  (any index in first..=last { height_at(scan, window, index) == -dip })
    and every index in first..=last { height_at(scan, window, index) >= -dip }
}

// Whether a reading lies below the baseline by more than the limit, and by more than a twentieth of
// every height in the window.
pub spec fn dips_too_far(scan: Scan, window: Window, limit: Int) -> Bool {
  first = first_inside(scan.sweep, window)
  last = last_inside(scan.sweep, window)
  any sunken in first..=last {
    depth = -height_at(scan, window, sunken)
    depth > limit and every index in first..=last { 20 * depth > height_at(scan, window, index) }
  }
}

pub spec fn is_measurable(scan: Scan, window: Window, dip_limit: Int) -> Bool {
  has_baseline(scan, window) and not dips_too_far(scan, window, dip_limit)
}

pub spec fn has_peak(scan: Scan, window: Window) -> Bool {
  any index in first_inside(scan.sweep, window)..=last_inside(scan.sweep, window) {
    height_at(scan, window, index) > 0
  }
}

// The total of both upright sides of each trapezoid from `left` to `right`. A foot that's below the
// baseline is taken to be on it.
pub spec fn side_lengths(scan: Scan, window: Window, left: Int, right: Int) -> Int {
  decreases max(right - left, 0)

  if right <= left { return 0 }
  side_lengths(scan, window, left, right - 1)
    + max(height_at(scan, window, right - 1), 0)
    + max(height_at(scan, window, right), 0)
}

pub spec fn is_true_peak(scan: Scan, window: Window, peak: Peak) -> Bool {
  sweep = scan.sweep
  left = index_at(sweep, peak.low.units)
  top = index_at(sweep, peak.potential.units)
  right = index_at(sweep, peak.high.units)

  is_on_readings = position(sweep, left) == peak.low.units
    and position(sweep, top) == peak.potential.units
    and position(sweep, right) == peak.high.units

  // The top is the highest reading in the window, and the first if there's a tie.
  is_highest = every index in first_inside(sweep, window)..=last_inside(sweep, window) {
    height = height_at(scan, window, index)
    if index < top { height < peak.height.units } else { height <= peak.height.units }
  }

  has_nearest_feet = height_at(scan, window, left) <= 0
    and height_at(scan, window, right) <= 0
    and every index in left + 1..right { height_at(scan, window, index) > 0 }

  is_on_readings
    and window.low <= peak.low < peak.potential < peak.high <= window.high
    and peak.height.units == height_at(scan, window, top)
    and is_highest
    and has_nearest_feet
    and 2 * peak.area.units == side_lengths(scan, window, left, right) * sweep.step.units
}
