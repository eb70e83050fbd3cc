// Measures a metal's peak in its window of a scan.
import ./peak_rules {
  has_baseline, has_gap, has_peak, is_measurable, is_scanned, is_true_dip, is_true_peak,
}
import ./scans { Scan }
import ./spikes { SpikeLimit }
import ./units { Area, Current, Difference, Nanoamps, Potential, max_difference }
import ./windows { Window }

// The peak's top is at `potential`, and its feet are at `low` and `high`.
pub data Peak {
  potential: Potential,
  height: Nanoamps,
  area: Area,
  low: Potential,
  high: Potential,
}

pub type Outcome = peak(Peak) | no_peak | not_measured(Obstacle)

// Why a window can't be measured. If several apply, the first in this list is given.
pub type Obstacle = outside_scan | gap | too_few_readings | dip(Nanoamps) | doubtful_end

// A baseline takes a reading at each end, and a peak needs one between them.
const min_readings = 3

// How far the readings may dip below the baseline, whatever the peak's height. It allows for noise.
pub type DipLimit = Difference

// Every window gets its finding here. If there's a `spike_limit`, `scan` has had its spikes
// replaced.
pub fn measure(
  scan: Scan,
  window: Window,
  dip_limit: DipLimit,
  spike_limit: SpikeLimit?,
) -> Outcome {
  // A peak is made only of data that was fetched.
  claim if result is :peak(peak) {
    is_scanned(scan.sweep, peak.low, peak.high) and not has_gap(scan, peak.low, peak.high)
  }

  // It lies inside its window, and rises above the baseline.
  claim if result is :peak(peak) {
    window.low <= peak.low < peak.potential < peak.high <= window.high
  }

  claim if result is :peak(peak) { peak.height > 0 and peak.area > 0 }

  // These two obstacles are reported exactly when they're there.
  spec is_covered = is_scanned(scan.sweep, window.low, window.high)
  claim (result is :not_measured(:outside_scan)) == not is_covered
  claim (result is :not_measured(:gap)) == (is_covered and has_gap(scan, window.low, window.high))

  // The dip is only blamed if there's no other obstacle, and its size is the true one.
  claim (result is :not_measured(:dip(_)))
    == (has_baseline(scan, window) and peak_rules.dips_too_far(scan, window, dip_limit.units))
  claim if result is :not_measured(:dip(dip)) { is_true_dip(scan, window, dip.units) }

  // A doubtful end is the last obstacle of all.
  spec is_otherwise_fit = is_measurable(scan, window, dip_limit.units)
  spec is_doubtful = spike_limit is some(limit) and spikes.has_low_end(scan, window, limit)
  claim (result is :not_measured(:doubtful_end)) == (is_otherwise_fit and is_doubtful)

  // Any other window with enough readings is measured, by README.md's rules.
  claim (result is :not_measured(_)) == (not is_otherwise_fit or is_doubtful)
  claim if result is :no_peak { not has_peak(scan, window) }
  claim if result is :peak(peak) { is_true_peak(scan, window, peak) }

  // However it's worked out, the area is no less than a spike's, and fits in the box around the
  // peak.
  claim if result is :peak(peak) {
    peak.height.units * scan.sweep.step.units <= peak.area.units
      and peak.area.units <= peak.height.units * (peak.high.units - peak.low.units)
  }

  claim never panics

  sweep = scan.sweep
  if window.low < sweep.start or window.high > sweep.end() { return :not_measured(:outside_scan) }

  // A gap anywhere in the window could hide a taller peak, so all of its readings are needed.
  (first, end) = sweep.indexes_between(window.low, window.high)
  var currents = List<Current>()
  prove first == peak_rules.first_inside(sweep, window)
    and end == peak_rules.last_inside(sweep, window) + 1
  for index in first..end {
    invariant currents.size == index - first
    invariant every offset, current in currents {
      current.units == peak_rules.current_at(scan, first + offset)
    }

    :fetched(current) = scan.readings[index] else return :not_measured(:gap)
    currents.push(current)
  }

  if currents.size < min_readings { return :not_measured(:too_few_readings) }

  heights = subtract_baseline(currents)
  prove every offset, height in heights {
    height.units == peak_rules.height_at(scan, window, first + offset)
  }

  prove every index in first..end {
    heights[index - first].units == peak_rules.height_at(scan, window, index)
  }

  if excessive_dip(heights, dip_limit) is some(dip) { return :not_measured(:dip(dip)) }
  if spike_limit is some(limit) and spikes.may_end_on_spike(scan, window, limit) {
    return :not_measured(:doubtful_end)
  }

  hump = tallest_hump(heights) else return :no_peak

  // This is the trapezoid rule, with both feet on the baseline.
  spec inner = heights[hump.left + 1..hump.right]
  spec tallest = heights[hump.top].units
  prove tallest <= max_difference.units
  prove every height in inner { 0 < height.units <= tallest }
  proof sum_bounds(inner, height => height.units, 0, tallest)
  proof fits_box(
    inner.sum(height => height.units),
    tallest,
    hump.right - hump.left,
    sweep.step.units,
  )
  prove (hump.right - hump.left) * sweep.step.units <= 20_000_000
  total = heights[hump.left + 1..hump.right].sum()
  proof trapezoids(scan, window, heights, first, hump.left, hump.right)
  :peak(Peak {
    potential: sweep.potential(first + hump.top),
    height: heights[hump.top],
    area: Area.units(total.units * sweep.step.units),
    low: sweep.potential(first + hump.left),
    high: sweep.potential(first + hump.right),
  })
}

// Returns each current's height above the straight line through the first and the last. The line is
// rounded to the nearest 0.001 nA.
fn subtract_baseline(currents: [Current]) -> List<Nanoamps> {
  require currents.size >= 2
  claim result.size == currents.size and result[0] == 0 and result[result.size - 1] == 0
  claim every index, height in result {
    height.units
      == currents[index].units
        - currents[0].units
        - peak_rules.nearest(
          (currents[currents.size - 1].units - currents[0].units) * index,
          currents.size - 1,
        )
  }

  claim every height in result { -max_difference <= height <= max_difference }

  last = currents.size - 1
  rise: Nanoamps = currents[last] - currents[0]
  List.filled_by(currents.size, index => {
    risen =
      rise.mul_div(index, last, :half_up) else panic("a part of the rise is no larger than it")
    currents[index] - currents[0] - risen
  })
}

// Returns how far the lowest reading is below the baseline, if that's too far to trust the
// baseline. It's then likely to rest on a peak's flank, or to cut across a curved background.
fn excessive_dip(heights: [Nanoamps], limit: DipLimit) -> Nanoamps? {
  // The ends are on the baseline, so neither of these is below 0.
  dip = -(heights.min() else panic("a window has readings"))
  height = heights.max() else panic("a window has readings")
  if dip > limit and dip * 20 > height { dip } else { none }
}

// The indexes of a peak's feet and its top.
data Hump { left: Size, top: Size, right: Size }

// Finds the greatest height, and the nearest reading on each side that isn't above the baseline.
fn tallest_hump(heights: [Nanoamps]) -> Hump? {
  require heights.size > 0 and heights[0] == 0 and heights[heights.size - 1] == 0
  claim (result is none) == heights.all(height => height <= 0)
  claim if result is some(hump) {
    hump.left < hump.top < hump.right < heights.size
      and heights.all(height => height <= heights[hump.top])
      and heights[..hump.top].all(height => height < heights[hump.top])
      and heights[hump.left] <= 0
      and heights[hump.right] <= 0
      and every index in hump.left + 1..hump.right { heights[index] > 0 }
  }

  var top = 0
  for index, height in heights {
    if height > heights[top] { top = index }
  }

  if heights[top] <= 0 { return none }

  var left = top, right = top
  while heights[left] > 0 { left -= 1 }
  while heights[right] > 0 { right += 1 }
  Hump { left, top, right }
}

// Each height between two feet is a side of two trapezoids.
proof fn trapezoids(
  scan: Scan,
  window: Window,
  heights: [Nanoamps],
  first: Int,
  left: Int,
  right: Int,
) {
  require 0 <= left < right < heights.size and heights[left] <= 0
  require every index in left + 1..right { heights[index] > 0 }
  require every offset, height in heights {
    height.units == peak_rules.height_at(scan, window, first + offset)
  }

  claim peak_rules.side_lengths(scan, window, first + left, first + right)
    == 2 * heights[left + 1..right].sum(height => height.units) + max(heights[right].units, 0)

  if right > left + 1 { trapezoids(scan, window, heights, first, left, right - 1) }
}

proof fn fits_box(total: Int, height: Int, steps: Int, step: Int) {
  require 0 <= total <= height * steps and step > 0 and steps > 0 and height > 0
  claim total * step <= height * (steps * step)
  claim if height <= max_difference.units and steps * step <= 20_000_000 {
    total <= total * step <= 4_000_000_000_000_000_000
  }
}
