// Replaces the single readings that a bubble or a mains click has thrown far off.
import ./peak_rules { first_inside, last_inside }
import ./scans { Reading, Scan }
import ./units { Current, Difference }
import ./windows { Window }

// How far a reading may lie above both of its neighbors, or below both, without being a spike.
pub type SpikeLimit = Difference

// Returns the scan with each spike replaced. It's a copy, so that one replacement can't affect the
// next.
pub fn replaced(scan: Scan, limit: SpikeLimit) -> Scan {
  // Every spike takes its nearer neighbor's current, and nothing else changes.
  claim result.sweep == scan.sweep
  claim every index, reading in result.readings {
    if is_spike(scan, index, limit) {
      reading is :fetched(current) and is_nearer_neighbor(scan, index, current)
    } else {
      reading == scan.readings[index]
    }
  }

  // Whatever counts as a spike, no gap is filled or made, and no current is made up or carried
  // over a gap.
  claim every index, reading in result.readings {
    (reading is :lost(_)) == (scan.readings[index] is :lost(_))
      and any source in index - 1..=index + 1 { scan.readings.get(source) == some(reading) }
  }

  claim never panics

  readings = List.filled_by(scan.readings.size, index => {
    current = replacement(scan, index, limit) else return scan.readings[index]
    Reading.fetched(current)
  })

  Scan { sweep: scan.sweep, readings }
}

// `scan` is as it was fetched, with its spikes still in it.
pub fn count_in(scan: Scan, window: Window, limit: SpikeLimit) -> Size {
  require scan.sweep.start <= window.low and window.high <= scan.sweep.end()
  claim result == true_count(scan, window, limit)
  claim never panics

  (first, end) = scan.sweep.indexes_between(window.low, window.high)
  var count = 0
  for index in first..end {
    if replacement(scan, index, limit) is not none { count += 1 }
  }

  count
}

// Returns the current that takes a reading's place, or none if it isn't a spike. One that's at an
// end of the scan or beside a gap lacks a neighbor to be compared with, so it never is.
fn replacement(scan: Scan, index: Int, limit: SpikeLimit) -> Current? {
  require 0 <= index < scan.readings.size

  before = try fetched_at(scan, index - 1)
  current = try fetched_at(scan, index)
  after = try fetched_at(scan, index + 1)

  (lower, higher) = (min(before, after), max(before, after))
  if current - higher > limit { higher } else if lower - current > limit { lower } else { none }
}

// Whether the window starts or ends on a low reading that can't be told from a spike. The baseline
// would rest on it, and lift the other readings into a peak. `scan` has had its spikes replaced.
pub fn may_end_on_spike(scan: Scan, window: Window, limit: SpikeLimit) -> Bool {
  require scan.sweep.start <= window.low and window.high <= scan.sweep.end()
  claim if peak_rules.has_baseline(scan, window) { result == has_low_end(scan, window, limit) }
  claim never panics

  (first, end) = scan.sweep.indexes_between(window.low, window.high)
  is_below_only_neighbor(scan, first, limit) or is_below_only_neighbor(scan, end - 1, limit)
}

fn is_below_only_neighbor(scan: Scan, index: Int, limit: SpikeLimit) -> Bool {
  current = fetched_at(scan, index) else return false
  match (fetched_at(scan, index - 1), fetched_at(scan, index + 1)) {
    (some(neighbor), none) | (none, some(neighbor)) => neighbor - current > limit
    else => false
  }
}

// It's none for a reading that was lost, or that's beyond the scan's ends.
fn fetched_at(scan: Scan, index: Int) -> Current? {
  :fetched(current) = try scan.readings.get(index) else return none
  current
}

// The rest restates README.md's rules for the claims, and shares no code with the functions above.
spec fn is_spike(scan: Scan, index: Int, limit: SpikeLimit) -> Bool {
  0 < index < scan.readings.size - 1
    and scan.readings[index - 1] is :fetched(before)
    and scan.readings[index] is :fetched(own)
    and scan.readings[index + 1] is :fetched(after)
    and ((own.units - before.units > limit.units and own.units - after.units > limit.units)
      or (before.units - own.units > limit.units and after.units - own.units > limit.units))
}

spec fn is_nearer_neighbor(scan: Scan, index: Int, current: Current) -> Bool {
  own = peak_rules.current_at(scan, index)
  before = peak_rules.current_at(scan, index - 1)
  after = peak_rules.current_at(scan, index + 1)
  current.units == if (before - own).abs() <= (after - own).abs() { before } else { after }
}

pub spec fn true_count(scan: Scan, window: Window, limit: SpikeLimit) -> Int {
  range_list(first_inside(scan.sweep, window), last_inside(scan.sweep, window) + 1)
    .count(index => is_spike(scan, index, limit))
}

// This only applies to a window that has a baseline, so the readings inside it were all fetched.
pub spec fn has_low_end(scan: Scan, window: Window, limit: SpikeLimit) -> Bool {
  first = first_inside(scan.sweep, window)
  last = last_inside(scan.sweep, window)
  (is_absent(scan, first - 1) and rise(scan, first, first + 1) > limit.units)
    or (is_absent(scan, last + 1) and rise(scan, last, last - 1) > limit.units)
}

spec fn is_absent(scan: Scan, index: Int) -> Bool {
  index < 0 or index >= scan.readings.size or scan.readings[index] is :lost(_)
}

spec fn rise(scan: Scan, from: Int, to: Int) -> Int {
  peak_rules.current_at(scan, to) - peak_rules.current_at(scan, from)
}
