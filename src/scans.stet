// A scan as it was fetched: a reading for each step of its sweep, or the reason that there's none.
import json { Json }
import ./units { Current, Millivolts, Potential }

// The server chooses an id and the report prints it, so it mustn't hold a formula or an escape
// code.
pub type ScanId = Text where is_scan_id(it), "must be a letter or digit, then those or . _ : -"

fn is_scan_id(text: Str) -> Bool {
  first = text.get(0) else return false
  (first.is_letter() or first.is_digit())
    and text.bytes.all(byte => byte.is_letter() or byte.is_digit() or "._:-".has(byte))
}

// The potentials at which a scan was read, which rise from `start` in equal steps.
pub data Sweep { start: Potential, step: Step, points: Points }
  where start.units + step.units * (points - 1) <= 10_000_000, "the sweep goes past 10,000 mV"

pub Sweep is Json { start as "start_mv", step as "step_mv" }

pub type Step = Millivolts where 0 < it <= 20_000

// The upper limit is the whole range of Potential, in the smallest steps.
pub type Points = Int where 1 <= it <= 20_000_001

// A reading's potential, in a Potential's units.
pub spec fn position(sweep: Sweep, index: Int) -> Int {
  sweep.start.units + sweep.step.units * index
}

pub fn Sweep.potential(self, index: Int) -> Potential {
  require 0 <= index < @points
  claim result.units == @start.units + @step.units * index

  @start + @step * index
}

pub fn Sweep.end(self) -> Potential { @potential(@points - 1) }

// Returns the first index whose potential is from `low` to `high`, and the one after the last.
pub fn Sweep.indexes_between(self, low: Potential, high: Potential) -> (Int, Int) {
  require @start <= low <= high <= @end()
  claim 0 <= result.0 <= result.1 <= @points
  claim every index in 0..@points {
    (result.0 <= index < result.1)
      == (low.units <= @start.units + @step.units * index <= high.units)
  }

  first = (low.units - @start.units).ceil_div(@step.units)
  last = (high.units - @start.units).floor_div(@step.units)
  (first, last + 1)
}

// Why something wasn't fetched.
pub type Loss = missing | throttled | status(u16) | no_answer | malformed | too_large | not_sendable

pub type Reading = fetched(Current) | lost(Loss)

pub data Scan { sweep: Sweep, readings: List<Reading> } where readings.size == sweep.points

// The readings from index `first` to index `last` were all lost for the same reason.
pub data Gap { first: Size, last: Size, loss: Loss }

pub fn Scan.gaps(self) -> List<Gap> {
  // Every lost reading is in a gap, and a gap holds only readings that were lost for its reason.
  claim every index, reading in @readings {
    if reading is :lost(_) {
      any gap in result { gap.first <= index <= gap.last }
    }
  }

  claim every gap in result { is_true_gap(@readings, gap) }

  // They're in order, so no reading is in two.
  claim every i in 0..result.size {
    every j in 0..i { result[j].last < result[i].first }
  }

  var gaps = List<Gap>()
  for index, reading in @readings {
    :lost(loss) = reading else continue
    if edit gaps.last() is some(gap) and gap.last == index - 1 and gap.loss == loss {
      gap.last = index
    } else {
      gaps.push(Gap { first: index, last: index, loss })
    }
  }

  gaps
}

spec fn is_true_gap(readings: [Reading], gap: Gap) -> Bool {
  gap.first <= gap.last < readings.size
    and every index in gap.first..=gap.last { readings[index] == :lost(gap.loss) }
}
