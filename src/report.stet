// The report, which is CSV with a row for each gap and for each metal in each scan.
import csv
import ./method { Assessment, Method }
import ./peak_rules
import ./peaks { DipLimit, Obstacle, Peak }
import ./scans { Loss, Scan, ScanId, position }
import ./spikes
import ./units { Area, Nanoamps, Potential }
import ./windows { Metal, Window, Windows }

pub type Finding = peak | no_peak | not_measured | gap

// `from_mv` and `to_mv` are a peak's feet, a gap's first and last steps, or else the window's ends.
pub data Row is csv.Csv {
  sample: Text,
  scan: ScanId? = none,
  metal: Metal? = none,
  finding: Finding,
  potential_mv: Potential? = none,
  height_na: Nanoamps? = none,
  area_na_mv: Area? = none,
  from_mv: Potential,
  to_mv: Potential,
  reason: Text? = none,
}

pub fn Row.is_shortfall(self) -> Bool {
  claim result == (@finding is :gap | :not_measured)

  match @finding {
    :peak | :no_peak => false
    :not_measured | :gap => true
  }
}

pub fn scan_rows(sample: Str, scan_id: ScanId, scan: Scan, method: Method) -> List<Row> {
  claim every row in result { row.sample == sample and row.scan == scan_id }

  // The rows end with one for each window, in order, and all the others are for gaps.
  spec gap_count = result.size - method.windows.all.size
  claim gap_count >= 0
  claim every index, window in method.windows.all {
    is_true_window_row(result[gap_count + index], scan, window, method)
  }

  // The rules about a peak hold of the row that reports it, and no other row has a measurement.
  claim every index, window in method.windows.all {
    row = result[gap_count + index]
    row.metal == window.metal
      and if row.finding == :peak {
        row.potential_mv is some(top)
          and window.low <= row.from_mv < top < row.to_mv <= window.high
          and row.area_na_mv is some(area)
          and area > 0
      } else {
        has_no_measurement(row)
      }
  }

  // No peak spans a gap in what was fetched, even if spikes were replaced.
  claim every row in result {
    if row.finding == :peak { not peak_rules.has_gap(scan, row.from_mv, row.to_mv) }
  }

  claim every index in 0..gap_count { is_true_gap_row(result[index], scan) }

  // Every lost reading is in a gap's row, and no reading is in two.
  claim every point, reading in scan.readings {
    if reading is :lost(_) {
      any row in result {
        row.finding == :gap and spans(row, position(scan.sweep, point))
      }
    }
  }

  claim every i in 0..gap_count {
    every j in 0..i { result[j].to_mv < result[i].from_mv }
  }

  // No metal is left out, or has two rows.
  claim every window in method.windows.all { result.count(row => row.metal == window.metal) == 1 }

  // A scan that lost anything can't pass for a complete one.
  claim if scan.readings.any(reading => reading is :lost(_)) {
    result.any(row => row.is_shortfall())
  }

  gaps = scan.gaps()
  gap_rows = gaps.map(gap => Row {
    sample,
    scan: scan_id,
    finding: :gap,
    from_mv: scan.sweep.potential(gap.first),
    to_mv: scan.sweep.potential(gap.last),
    reason: explain_loss(gap.loss),
  })

  prove every index, gap in gaps {
    position(scan.sweep, gap.first) == gap_rows[index].from_mv.units
      and position(scan.sweep, gap.last) == gap_rows[index].to_mv.units
  }

  gap_rows + method.assess(scan).map(assessment => metal_row(sample, scan_id, scan, assessment))
}

fn metal_row(sample: Str, scan_id: ScanId, scan: Scan, assessment: Assessment) -> Row {
  row = Row { ..window_row(sample, assessment.window), scan: scan_id }
  match assessment.outcome {
    :peak(peak) => Row {
      ..row,
      finding: :peak,
      potential_mv: peak.potential,
      height_na: peak.height,
      area_na_mv: peak.area,
      from_mv: peak.low,
      to_mv: peak.high,
      reason: explain_spikes(assessment.spikes_replaced),
    }
    :no_peak => Row { ..row, finding: :no_peak, reason: explain_spikes(assessment.spikes_replaced) }
    :not_measured(obstacle) => Row { ..row, reason: explain_obstacle(obstacle, scan) }
  }
}

// The rows for a sample with no scan to measure. `loss` is none if the server listed no scans.
pub fn unscanned_rows(sample: Str, loss: Loss?, windows: Windows) -> List<Row> {
  claim result.size == windows.all.size
  claim every index, row in result {
    row.sample == sample
      and row.scan is none
      and row.finding == :not_measured
      and row.reason is not none
      and is_bare_row_for(row, windows.all[index])
  }

  reason = if loss is some(cause) {
    "no list of scans: {explain_loss(cause)}"
  } else {
    "the sample has no scans"
  }

  windows.all.map(window => Row { ..window_row(sample, window), reason })
}

fn window_row(sample: Str, window: Window) -> Row {
  Row {
    sample,
    metal: window.metal,
    finding: :not_measured,
    from_mv: window.low,
    to_mv: window.high,
  }
}

fn explain_obstacle(obstacle: Obstacle, scan: Scan) -> Text {
  match obstacle {
    :gap => "the window has a gap"
    :outside_scan => "the scan only covers {scan.sweep.start} to {scan.sweep.end()} mV"
    :too_few_readings => "the window has too few readings"
    :dip(dip) => "the readings dip {dip} nA below the baseline"
    :doubtful_end => "the window may end on a spike"
  }
}

fn explain_spikes(count: Size) -> Text? {
  claim (result is none) == (count == 0)

  if count == 0 { none } else { "spikes replaced: {count}" }
}

fn explain_loss(loss: Loss) -> Text {
  match loss {
    :missing => "missing on the server"
    :throttled => "still throttled at the last attempt"
    :status(status) => "the server answered with status {status}"
    :no_answer => "no answer from the server"
    :malformed => "the server's answer was malformed"
    :too_large => "the server's answer was too large"
    :not_sendable => "the request couldn't be sent as written"
  }
}

pub fn header() -> Text { "{csv.column_names<Row>().join(",")}\n" }

pub fn encode(rows: [Row]) -> Text {
  // The server's only text here is a ScanId, which a spreadsheet can't run as a formula.
  var writer = csv.Writer.for_programs(',', line_ending: :lf)
  writer.use_header(csv.column_names<Row>())
  for row in rows {
    writer.write_record(row) catch _ { panic("every field of a Row fits a cell") }
  }

  writer.take_text()
}

spec fn spans(row: Row, potential: Int) -> Bool {
  row.from_mv.units <= potential <= row.to_mv.units
}

spec fn has_no_measurement(row: Row) -> Bool {
  row.potential_mv is none and row.height_na is none and row.area_na_mv is none
}

// It runs from one reading to another, and all that it spans were lost for the reason that it
// gives.
spec fn is_true_gap_row(row: Row, scan: Scan) -> Bool {
  row.finding == :gap
    and row.metal is none
    and has_no_measurement(row)
    and row.from_mv <= row.to_mv
    and (any first in 0..scan.readings.size { position(scan.sweep, first) == row.from_mv.units })
    and (any last in 0..scan.readings.size { position(scan.sweep, last) == row.to_mv.units })
    and every point, reading in scan.readings {
      if spans(row, position(scan.sweep, point)) {
        reading is :lost(loss) and row.reason == explain_loss(loss)
      }
    }
}

spec fn is_bare_row_for(row: Row, window: Window) -> Bool {
  row.metal == window.metal
    and row.from_mv == window.low
    and row.to_mv == window.high
    and has_no_measurement(row)
}

// `scan` is as it was fetched.
spec fn is_true_window_row(row: Row, scan: Scan, window: Window, method: Method) -> Bool {
  limit = method.spike_limit
    else return is_true_metal_row(row, scan, window, method.dip_limit) and tells_of_spikes(row, 0)

  cleaned = spikes.replaced(scan, limit)
  if peak_rules.is_measurable(cleaned, window, method.dip_limit.units)
      and spikes.has_low_end(cleaned, window, limit) {
    row.finding == :not_measured
      and is_bare_row_for(row, window)
      and row.reason == "the window may end on a spike"
  } else {
    is_true_metal_row(row, cleaned, window, method.dip_limit)
      and tells_of_spikes(row, spikes.true_count(scan, window, limit))
  }
}

spec fn tells_of_spikes(row: Row, count: Int) -> Bool {
  if row.finding is :peak | :no_peak {
    Size.of(count) is some(size) and row.reason == explain_spikes(size)
  }
}

spec fn is_true_metal_row(row: Row, scan: Scan, window: Window, dip_limit: DipLimit) -> Bool {
  is_measurable = peak_rules.is_measurable(scan, window, dip_limit.units)
  match row.finding {
    :peak => is_measurable
      and row.metal == window.metal
      and row.potential_mv is some(potential)
      and row.height_na is some(height)
      and row.area_na_mv is some(area)
      and area > 0
      and peak_rules.is_true_peak(scan, window, Peak {
        potential,
        height,
        area,
        low: row.from_mv,
        high: row.to_mv,
      })
    :no_peak =>
      is_measurable and not peak_rules.has_peak(scan, window) and is_bare_row_for(row, window)
    :not_measured => not is_measurable and is_bare_row_for(row, window) and row.reason is not none
    :gap => false
  }
}
