// The heights in saved reports, with each scan counted once.
import csv
import ./report { Finding, Row }
import ./tables { NumberOrText }
import ./units { Difference, Nanoamps }
import ./windows { Metal }

pub type Height = Difference

// What a report's row says of a metal in a scan. `height` is none if it wasn't measured.
pub data Measurement { sample: Text, metal: Metal, scan: Text, height: Height? }

// For each sample and metal, the height of each scan, or none if no row measured it.
pub type Heights { by_sample: Map<(Text, Metal), Map<Text, Height?>> }

// A scan that's repeated counts by the last row that measured it.
pub fn Heights.new(measurements: [Measurement]) -> Heights {
  // Every scan that has a row is there, and no other. Only a row that measured it gives its height.
  claim every sample: Text, metal: Metal, scan: Text {
    result.scans(sample, metal).get(scan) == latest(measurements, sample, metal, scan)
  }

  var by_sample = Map<(Text, Metal), Map<Text, Height?>>()
  for at, row in measurements {
    invariant every sample: Text, metal: Metal, scan: Text {
      Heights { by_sample }.scans(sample, metal).get(scan)
        == latest(measurements[..at], sample, metal, scan)
    }

    edit scans = by_sample.get_or_insert((row.sample, row.metal), Map())
    if row.height is not none or not scans.has(row.scan) { scans[row.scan] = row.height }
  }

  Heights { by_sample }
}

// Returns an item for each of the sample's scans, which is none for one that's left out.
pub fn Heights.of_sample(self, sample: Str, metal: Metal) -> List<Height?> {
  claim result == @scans(sample, metal).values()

  scans = @by_sample.get((sample, metal)) else return []
  scans.values()
}

pub spec fn Heights.scans(self, sample: Str, metal: Metal) -> Map<Text, Height?> {
  @by_sample.get((sample, metal)) else Map()
}

// What the rows say of a scan, which is none if it has no row.
spec fn latest(rows: [Measurement], sample: Str, metal: Metal, scan: Str) -> (Height?)? {
  own = rows.filter(row => row.sample == sample and row.metal == metal and row.scan == scan)
  if own.is_empty() { return none }
  some(own.filter_map(row => row.height).last())
}

// The cells of a report's row that matter here.
data Cells is csv.Csv {
  sample: Text,
  scan: Text,
  metal: Text,
  finding: Finding,
  height_na: NumberOrText<Nanoamps>,
}
  where finding is not :peak or (height_na is :number(n) and n > 0 and Height.of(n) is not none),
    "height_na: must be above 0 and up to 200000000, with at most three decimals"

// Reads a saved report, without its rows for gaps, for no scan or for a metal that no plan can
// name.
pub fn parse(contents: [u8]) -> List<Measurement> {
  options = csv.RecordOptions { trim_cells: false }
  var measurements = List<Measurement>()
  tables.each_strict_row<Cells>(contents, csv.column_names<Row>(), options, (cells, _) => {
    height: Height? = match cells.finding {
      :peak => {
        :number(value) = cells.height_na else panic("Cells requires a peak to have a height")
        value
      }
      :no_peak => 0
      :not_measured => none
      :gap => return
    }

    if not cells.scan.is_empty() and Metal.from_name(cells.metal) is some(metal) {
      measurements.push(Measurement { sample: cells.sample, metal, scan: cells.scan, height })
    }
  })

  measurements
}
