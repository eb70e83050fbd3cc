// The heights in saved reports, with each scan counted once.
import csv
import ./report { Finding, Row }
import ./tables { BadLine }
import ./units { Nanoamps }
import ./windows { Metal }

pub type Height = Nanoamps where 0 <= it <= 200_000_000

// What a report's row says of a metal in a scan. `height` is none if it wasn't measured.
pub data Measurement { sample: Text, metal: Metal, scan: Text, height: Height? }

// For each sample and metal, the height of each scan, or none if no row measured it.
pub type Heights { by_sample: Map<(Text, Metal), Map<Text, Height?>> }

// A scan that's repeated counts by the last row that measured it.
pub fn Heights.new(measurements: [Measurement]) -> Heights {
  var by_sample = Map<(Text, Metal), Map<Text, Height?>>()
  for row in measurements {
    edit scans = by_sample.get_or_insert((row.sample, row.metal), Map())
    if row.height is not none or not scans.has(row.scan) { scans[row.scan] = row.height }
  }

  Heights { by_sample }
}

// Returns an item for each of the sample's scans, which is none for one that's left out.
pub fn Heights.of_sample(self, sample: Str, metal: Metal) -> List<Height?> {
  scans = @by_sample.get((sample, metal)) else return []
  scans.values()
}

// The cells of a report's row that matter here.
data Cells is csv.Csv { sample: Text, scan: Text, metal: Text, finding: Finding, height_na: Text }

// Reads a saved report, without its rows for gaps, for no scan or for a metal that no plan can
// name.
pub fn parse(contents: [u8]) -> List<Measurement> {
  var measurements = List<Measurement>()
  tables.each_row<Cells>(contents, csv.column_names<Row>(), csv.RecordOptions {}, (cells, line) => {
    height: Height? = match cells.finding {
      :peak => parse_peak_height(cells.height_na) else fail BadLine {
        line,
        problem: "height_na: must be above 0 and up to 200000000, with at most three decimals",
      }
      :no_peak => 0
      :not_measured => none
      :gap => return
    }

    if not cells.scan.is_empty() and Metal.from_name(cells.metal) is some(metal) {
      measurements.push(Measurement { sample: cells.sample, metal, scan: cells.scan, height })
    }
  })

  measurements
}

fn parse_peak_height(cell: Str) -> Height? {
  height = try Height.of(try Nanoamps.read(cell))
  if height > 0 { height } else { none }
}
