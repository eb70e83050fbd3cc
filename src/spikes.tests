import ./scans { scan_of }
import ./units { Potential }

fn becomes(fetched: [Current?], expected: [Current?], limit: SpikeLimit = 5) -> Bool {
  replaced(scan_of(fetched), limit) == scan_of(expected)
}

fn is_kept(fetched: [Current?], limit: SpikeLimit = 5) -> Bool { becomes(fetched, fetched, limit) }

fn counted(currents: [Current?], low: Potential, high: Potential, limit: SpikeLimit = 5) -> Int {
  count_in(scan_of(currents), Window { metal: :lead, low, high }, limit)
}

test "a spike, up or down, takes the nearer neighbor's current" {
  expect becomes([1, 40, 2], [1, 2, 2]) and becomes([2, 40, 1], [2, 2, 1])
  expect becomes([1, -40, 2], [1, 1, 2]) and becomes([2, -40, 1], [2, 1, 1])
}

test "a spike is more than the limit from both neighbors, on the same side" {
  expect is_kept([0, 5, 0]) and becomes([0, 5.001, 0], [0, 0, 0])
  expect is_kept([0, -5, 0]) and becomes([0, -5.001, 0], [0, 0, 0])
  expect is_kept([0, 40, 35]) and is_kept([-35, -40, 0]) and is_kept([0, 40, 80])
  expect is_kept([0, 0, 0], limit: 0) and becomes([0, 0.001, 0], [0, 0, 0], limit: 0)
}

test "a scan's first and last readings are never spikes" {
  expect is_kept([40]) and is_kept([40, 0]) and is_kept([40, 0, 0, -40])
}

test "a gap is never filled, and a reading beside one is never a spike" {
  expect is_kept([0, none, 0]) and is_kept([0, none, 40, 0, 0]) and is_kept([0, 0, 40, none, 0])
  expect becomes([none, 0, 40, 0, none], [none, 0, 0, 0, none])
}

test "spikes are judged and replaced once, by the currents as they were fetched" {
  expect becomes([0, 40, 0, 8, 10, 8, 0, 0, 0], [0, 0, 8, 8, 10, 8, 0, 0, 0])
  expect becomes([0, 40, 0, 40, 0], [0, 0, 40, 0, 0])
  expect is_kept([0, 0, 40, 40, 0, 0, 0])
}

test "the largest spike doesn't overflow" {
  currents: List<Current?> = [-100_000_000, 100_000_000, -100_000_000, 100_000_000]
  expect is_kept(currents, limit: 200_000_000)
  expect becomes(
    currents,
    [-100_000_000, -100_000_000, 100_000_000, 100_000_000],
    limit: 199_999_999.999,
  )
}

test "a window's count includes both its ends, and nothing beyond them" {
  currents: List<Current?> = [0, 40, 0, 0, -40, 0]
  expect counted(currents, -490, -460) == 2
  expect counted(currents, -489.999, -460) == 1 and counted(currents, -490, -460.001) == 1
  expect counted(currents, -480, -470) == 0 and counted(currents, -489, -481) == 0
}

fn is_doubted(
  currents: [Current?],
  low: Potential,
  high: Potential,
  limit: SpikeLimit = 5,
) -> Bool {
  may_end_on_spike(scan_of(currents), Window { metal: :lead, low, high }, limit)
}

test "a low reading is only doubted if it's at the window's end, and has one neighbor" {
  expect is_doubted([-40, 0, 0, 0], -500, -470) and not is_doubted([-40, 0, 0, 0], -499.999, -470)
  expect is_doubted([0, 0, 0, -40], -500, -470) and not is_doubted([0, 0, 0, -40], -500, -470.001)
  expect is_doubted([none, -40, 0, 0], -495, -470) and not is_doubted([-40, -40, 0, 0], -495, -470)
  expect is_doubted([0, 0, -40, none], -500, -475) and not is_doubted([0, 0, -40, -40], -500, -475)
  expect not is_doubted([40, 0, 0, 40], -500, -470)
}

test "every small scan agrees with a median of three, and its changes are counted" {
  limit = SpikeLimit(each(0, 1, 2))
  levels: List<Current?> = [none, -1, 0, 1, 3]
  for code in 0..5.pow(5) {
    fetched = List.filled_by(5, index => levels[code / 5.pow(index) % 5])
    var expected = copy fetched, changes = 0
    for index in 1..4 {
      [_, median, _] =
        fetched[index - 1..index + 2].filter_map(level => level).sorted() else continue
      if fetched[index] is some(own) and (own - median).abs() > limit {
        expected[index] = median
        changes += 1
      }
    }

    expect becomes(fetched, expected, limit) and counted(fetched, -500, -460, limit) == changes
  }
}
