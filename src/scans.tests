// A none is a reading that was lost. The tests of other modules build their scans with this too.
pub fn scan_of(currents: [Current?], start: Potential = -500, step: Step = 10) -> Scan {
  Scan {
    sweep: Sweep { start, step, points: currents.size },
    readings: currents.map(current => {
      if current is some(value) { Reading.fetched(value) } else { Reading.lost(:missing) }
    }),
  }
}

fn gaps_of(readings: [Reading]) -> List<Gap> {
  sweep = Sweep { start: 0, step: 1, points: readings.size }
  Scan { sweep, readings: copy readings }.gaps()
}

test "a sweep's potentials are exact" {
  sweep = Sweep { start: -1300, step: 2.441, points: 600 }
  expect sweep.potential(0) == -1300 and sweep.potential(1) == -1297.559
  expect sweep.end() == 162.159
}

test "a whole scan has no gaps" { expect gaps_of([:fetched(1), :fetched(0)]).is_empty() }

test "neighbors that were lost for the same reason make one gap" {
  readings: List<Reading> = [
    :lost(:missing),
    :lost(:missing),
    :lost(:throttled),
    :fetched(1),
    :lost(:throttled),
  ]
  expect gaps_of(readings) == [
    Gap { first: 0, last: 1, loss: :missing },
    Gap { first: 2, last: 2, loss: :throttled },
    Gap { first: 4, last: 4, loss: :throttled },
  ]
}
